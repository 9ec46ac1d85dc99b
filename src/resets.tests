import json
import server/scenarios {
  anonymous, checkpoint, count_files_containing, main_host, move_clock, Reply, TestClient,
}
import ./scenes { Class, open_course, sign_up, with_server }

with scenarios

// The course cs1, with two instructors and two students.
data School { class: Class, prof: TestClient, tutor: TestClient, ann: TestClient, bob: TestClient }

fn with_school(scene: fn(School)) {
  with_server(() => {
    class = open_course("cs1")
    (tutor, ann, bob) = (class.add("tutor", "instructor"), class.add("ann"), class.add("bob"))
    scene(School { class, prof: class.instructor, tutor, ann, bob })
  })
}

fn ask(by: TestClient, name: Str, course: Str = "cs1") -> Reply {
  by.post("/courses/{course}/people/{name.percent_encode()}/reset", "")
}

fn get_code(by: TestClient, name: Str, course: Str = "cs1") -> Text {
  reply = ask(by, name, course)
  expect reply.status() == 201
  reply.text_at("code")
}

fn try_log_in(name: Str, password: Str) -> Reply {
  anonymous().post("/login", json.object().put("name", name).put("password", password).finish())
}

fn logs_in(name: Str, password: Str) -> Bool {
  status = try_log_in(name, password).status()
  expect status is 200 | 401
  status == 200
}

fn is_signed_in(client: TestClient) -> Bool {
  status = client.get("/courses").status()
  expect status is 200 | 401
  status == 200
}

// A time in the month that every scene starts, such as "02T12:00:00".
fn at(day_and_time: Str) -> Moment { json.decode<Moment>("\"2027-03-{day_and_time}Z\"") }

// The server's clock then stands still, partway through that millisecond.
fn set_clock(day_and_time: Str) {
  main_host().set_clock_speed(0)
  move_clock(at(day_and_time) - main_host().run_function(() => Clock.now()).round_down(1ms))
}

// ## Getting a code

test "only an instructor gets a code, and only for a student of the course" {
  with_school(school => {
    stranger = sign_up("cy")
    for name in ["bob", "ann", "nobody"] {
      refused = ask(school.ann, name)
      expect refused.status() == 403 and refused.body == school.ann.get("/courses/cs1/people").body
    }

    expect ask(anonymous(), "ann").status() == 401 and ask(stranger, "ann").status() == 404
    for name in ["tutor", "cs1-prof", "cy", "nobody"] {
      expect ask(school.prof, name).status() == 404
    }
  })
}

test "a code is for 24 hours, and making one leaves the password and sessions alone" {
  with_school(school => {
    set_clock("01T12:00:00")
    expect ask(school.prof, "ann").json_at("expires_at") == json.encode(at("02T12:00:00"))
    expect is_signed_in(school.ann) and logs_in("ann", "ann password")
  })
}

test "a code is only shown in the reply that makes it" {
  with_school(school => {
    since = checkpoint()
    repeating = school.prof.with_header("idempotency-key", "k")
    code = get_code(repeating, "ann")
    expect code.size == 32 and code != get_code(school.prof, "bob")

    repeat = ask(repeating, "ann")
    expect repeat.status() == 409 and not repeat.contains(code)
    expect count_files_containing(code) == 0 and not since.was_logged(code)
  })
}
