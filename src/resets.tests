import json
import tasks
import server/scenarios {
  anonymous, as_user, power_loss, start, checkpoint, count_files_containing, main_host, Reply,
  TestClient,
}
import ./scenes {
  at, Class, hand_in, open_course, outcome, restart_after_power_loss, set_clock, sign_up,
  with_server,
}

with scenarios

// The course cs1, with two instructors and two students.
data School { class: Class, prof: TestClient, tutor: TestClient, ann: TestClient, bob: TestClient }

fn with_school(scene: fn(School)) {
  with_server(() => {
    class = open_course("cs1")
    (tutor, ann, bob) = (class.add("tutor", "instructor"), class.add("ann"), class.add("bob"))
    scene(School { class, prof: class.instructor, tutor, ann, bob })
  })
}

fn ask(by: TestClient, name: Str, course: Str = "cs1") -> Reply {
  by.post("/courses/{course}/people/{name.percent_encode()}/reset", "")
}

fn get_code(by: TestClient, name: Str, course: Str = "cs1") -> Text {
  reply = ask(by, name, course)
  expect reply.status() == 201
  reply.text_at("code")
}

fn try_log_in(name: Str, password: Str) -> Reply {
  anonymous().post("/login", json.object().put("name", name).put("password", password).finish())
}

fn logs_in(name: Str, password: Str) -> Bool {
  status = try_log_in(name, password).status()
  expect status is 200 | 401
  status == 200
}

fn is_signed_in(client: TestClient) -> Bool {
  status = client.get("/courses").status()
  expect status is 200 | 401
  status == 200
}

// ## Getting a code

test "only an instructor gets a code, and only for a student of the course" {
  with_school(school => {
    stranger = sign_up("cy")
    for name in ["bob", "ann", "nobody"] {
      refused = ask(school.ann, name)
      expect refused.status() == 403 and refused.body == school.ann.get("/courses/cs1/people").body
    }

    expect ask(anonymous(), "ann").status() == 401 and ask(stranger, "ann").status() == 404
    for name in ["tutor", "cs1-prof", "cy", "nobody"] {
      expect ask(school.prof, name).status() == 404
    }
  })
}

test "a code is for 24 hours, and making one leaves the password and sessions alone" {
  with_school(school => {
    set_clock("12:00:00")
    expect ask(school.prof, "ann").json_at("expires_at") == json.encode(at("12:00:00", day: 2))
    expect is_signed_in(school.ann) and logs_in("ann", "ann password")
  })
}

test "a code is only shown in the reply that makes it" {
  with_school(school => {
    since = checkpoint()
    repeating = school.prof.with_header("idempotency-key", "k")
    code = get_code(repeating, "ann")
    expect code.size == 32 and code != get_code(school.prof, "bob")

    repeat = ask(repeating, "ann")
    expect repeat.status() == 409 and not repeat.contains(code)
    expect count_files_containing(code) == 0 and not since.was_logged(code)
  })
}

// ## Using it

const newer = "a newer password"

fn send_reset(name: Str, code: Str, password: Str = newer) -> Reply {
  body = json.object().put("name", name).put("code", code).put("password", password)
  anonymous().post("/reset", body.finish())
}

fn try_reset(name: Str, code: Str, password: Str = newer) -> Text {
  outcome(send_reset(name, code, password))
}

test "a reset ends the old password and sessions, and keeps the student's work" {
  with_school(school => {
    homework = school.class.assign()
    first = hand_in(school.ann, homework)
    longer = `{"deadline":"2027-03-02T10:00:00Z"}`
    expect school.prof.put("{homework}/extensions/ann", longer).status() == 200
    (own_deadline, marks) =
      (school.ann.get(homework).text_at("my_deadline"), school.prof.get("{homework}/marks").body)

    code = get_code(school.prof, "ann")
    other_session = scenes.log_in("ann")
    expect is_signed_in(school.ann) and is_signed_in(other_session)
    expect try_reset("ann", code) == "204"
    if each(false, true) { restart_after_power_loss() }

    expect not is_signed_in(school.ann) and not is_signed_in(other_session)
    expect not logs_in("ann", "ann password")
    ann = as_user("ann").with_login(try_log_in("ann", newer))
    expect ann.get("{first}/source").contains("by ann")
    expect ann.get(homework).text_at("my_deadline") == own_deadline
    expect school.prof.get("{homework}/marks").body == marks
    expect hand_in(ann, homework).ends_with("/ann/2")
    expect is_signed_in(school.bob) and logs_in("bob", "bob password")
  })
}

test "a reset ends earlier sessions even if the password is the same, and a stale one can't stop it" {
  with_school(school => {
    expect try_reset("ann", get_code(school.prof, "ann"), "ann password") == "204"
    expect not is_signed_in(school.ann) and logs_in("ann", "ann password")

    body = json.object().put("name", "ann").put("code", get_code(school.prof, "ann"))
    expect school.ann.post("/reset", body.put("password", newer).finish()).status() == 204
  })
}

test "a code works once, for its own student, and a refusal changes nothing" {
  with_school(school => {
    (code, _) = (get_code(school.prof, "ann"), get_code(school.prof, "bob"))
    refused = send_reset("bob", code)
    expect outcome(refused) == "403 bad_code"
    for name in ["tutor", "nobody", "", "ann\u{0}"] {
      expect send_reset(name, code).body == refused.body
    }

    for wrong in ["", code[1..], "{code}0", "{code}\u{0}"] {
      expect send_reset("ann", wrong).body == refused.body
      expect send_reset("ann", wrong, "short").body == refused.body
    }

    expect try_reset("ann", code, "short") == "400 bad_password"
    for client in [school.ann, school.bob] {
      expect is_signed_in(client) and logs_in(client.name, "{client.name} password")
    }

    expect try_reset("ann", code) == "204"
    expect send_reset("ann", code, "a third password").body == refused.body
    expect logs_in("ann", newer)
  })
}

test "a password is refused just as signing up refuses it, and the code still works" {
  with_school(school => {
    name = "Zoë-Straße"
    not_text = ["null", "123456789", `["a long password"]`]
    texts: List<Text> = [
      "",
      "short",
      "password1",
      "a".repeat(4_097),
      "é".repeat(2_049),
      name,
      " zoë-STRASSE ",
      "Zoe\u{308}-Straße",
    ]
    fields = not_text.map(value => ",\"password\":{value}")
      + texts.map(text => ",\"password\":{json.quote(text)}")
      + [""]
    refusals = fields.map(field => anonymous().post("/join", "\{\"name\":\"{name}\"{field}}"))

    odd = "with\u{0} a NUL, \"quotes\" and e\u{301} "
    account = json.object().put("name", name).put("password", odd).finish()
    expect anonymous().post("/join", account).status() == 200
    school.class.enroll(name, "student")
    code = get_code(school.prof, name)
    for index, field in fields {
      refused = anonymous().post("/reset", "\{\"name\":\"{name}\",\"code\":\"{code}\"{field}}")
      expect outcome(refused) == "400 bad_password" and refused.body == refusals[index].body
    }

    // A name is found whatever its case, as it is for logging in.
    expect try_reset("ZOË-Straße", code, "{odd}2") == "204"
    expect logs_in(name, "{odd}2") and not logs_in(name, odd)
  })
}

test "a code survives a restart, and expires after 24 hours" {
  with_school(school => {
    set_clock("12:00:00")
    (for_ann, for_bob) = (ask(school.prof, "ann"), ask(school.prof, "bob"))
    for reply in [for_ann, for_bob] {
      expect reply.json_at("expires_at") == json.encode(at("12:00:00", day: 2))
    }

    main_host().set_clock_speed(100)
    restart_after_power_loss()
    set_clock(each("11:59:59", "11:59:59.999"), day: 2)
    expect try_reset("ann", for_ann.text_at("code")) == "204"
    set_clock(each("12:00:00", "12:00:01"), day: 2)
    expect try_reset("bob", for_bob.text_at("code")) == "403 bad_code"
  })
}

test "a newer code ends the last, but a refused request for one doesn't" {
  with_school(school => {
    (first, second) = (get_code(school.prof, "ann"), get_code(school.tutor, "ann"))
    expect ask(school.bob, "ann").status() == 403
    expect try_reset("ann", first) == "403 bad_code" and try_reset("ann", second) == "204"
  })
}

// ## Changes to the roster

test "a code ends for good when its student or its maker loses their role" {
  with_school(school => {
    _ = school.class.add("cy")
    (for_ann, for_bob) = (get_code(school.prof, "ann"), get_code(school.tutor, "bob"))
    for_cy = get_code(school.prof, "cy")
    class = school.class
    if each(true, false) { class.remove("ann") } else { class.enroll("ann", "instructor") }
    class.enroll("ann", "student")
    if each(true, false) { class.remove("tutor") } else { class.enroll("tutor", "student") }
    class.enroll("tutor", "instructor")

    expect try_reset("ann", for_ann) == "403 bad_code" and logs_in("ann", "ann password")
    expect try_reset("bob", for_bob) == "403 bad_code" and logs_in("bob", "bob password")
    expect try_reset("cy", for_cy) == "204"
  })
}

test "a code outlasts being given the same role, a refused removal and changes in another course" {
  with_school(school => {
    code = get_code(school.prof, "ann")
    school.class.enroll("ann", "student")
    school.class.enroll("cs1-prof", "instructor")
    school.class.remove("tutor")
    expect school.prof.delete("/courses/cs1/people/cs1-prof").status() == 409

    other = open_course("cs2")
    for name in ["ann", "cs1-prof"] {
      for role in ["student", "instructor"] { other.enroll(name, role) }
      other.remove(name)
    }

    expect try_reset("ann", code) == "204"
  })
}

// ## Accounts that are used in other courses

test "enrolling the admin or another course's instructor doesn't hand over their account" {
  with_school(school => {
    _ = open_course("cs2")
    for name in ["root", "cs2-prof"] {
      school.class.enroll(name, "student")
      expect outcome(ask(school.prof, name)) == "403 used_elsewhere"
    }
  })
}

test "enrolling another course's student doesn't hand over their account" {
  with_school(school => {
    (for_bob, art) = (get_code(school.prof, "bob"), open_course("art"))
    for name in ["ann", "bob"] { art.enroll(name, "student") }
    for outsider in [art.instructor, art.add("eve2", "instructor")] {
      expect outcome(ask(outsider, "ann", "art")) == "403 used_elsewhere"
    }

    expect outcome(ask(school.prof, "ann")) == "403 used_elsewhere"
    expect try_reset("bob", for_bob) == "403 bad_code"
    for client in [school.ann, school.bob] {
      expect is_signed_in(client) and logs_in(client.name, "{client.name} password")
    }

    art.remove("ann")
    expect outcome(ask(school.prof, "ann")) == "201"
  })
}

test "a code never opens another course to its maker, even if it was made first" {
  with_school(school => {
    other = open_course("cs2")
    homework = other.assign()
    code = get_code(school.prof, "ann")
    other.enroll("ann", "student")
    match each("submits", "submits and leaves", "teaches", "is a classmate") {
      "teaches" => other.enroll("ann", "instructor")
      "is a classmate" => other.enroll("cs1-prof", "student")
      "submits" => _ = hand_in(school.ann, homework)
      else => {
        _ = hand_in(school.ann, homework)
        other.remove("ann")
      }
    }

    expect outcome(ask(school.prof, "ann")) == "403 used_elsewhere"
    expect try_reset("ann", code) == "403 bad_code"
    expect is_signed_in(school.ann) and logs_in("ann", "ann password")

    // There's nothing to keep from someone who instructs both.
    other.enroll("tutor", "instructor")
    expect try_reset("ann", get_code(school.tutor, "ann")) == "204"
  })
}

test "someone who instructs both of a student's courses gets a code in either, and the newer works" {
  with_school(school => {
    other = open_course("cs2")
    other.enroll("ann", "student")
    other.enroll("cs1-prof", "instructor")
    (first, second) = (get_code(school.prof, "ann"), get_code(school.prof, "ann", "cs2"))
    expect try_reset("ann", first) == "403 bad_code"
    school.class.remove("ann")
    expect try_reset("ann", second) == "204"
  })
}

// ## The admin's codes

fn ask_as_admin(name: Str) -> Reply { scenes.log_in("root").post("/people/{name}/reset", "") }

fn get_admins_code(name: Str) -> Text {
  reply = ask_as_admin(name)
  expect reply.status() == 201
  reply.text_at("code")
}

test "only the admin gets a code outside a course, and for any account but an admin's" {
  with_school(school => {
    for (caller, status) in [(school.prof, 403), (school.ann, 403), (anonymous(), 401)] {
      for name in ["ann", "nobody"] {
        refused = caller.post("/people/{name}/reset", "")
        expect refused.status() == status and refused.body == caller.post("/courses", "").body
      }
    }

    power_loss()
    start(["ADMIN_NAME=root2"])
    for name in ["root", "root2"] { expect outcome(ask_as_admin(name)) == "403 used_elsewhere" }
    expect ask_as_admin("nobody").status() == 404
    for name in ["ann", "tutor", sign_up("cy").name] {
      expect try_reset(name, get_admins_code(name)) == "204"
    }
  })
}

test "the admin gives back an account that has work in two courses, whatever the rosters say" {
  with_school(school => {
    (dan, art) = (school.class.add("dan"), open_course("art"))
    art.enroll("dan", "student")
    (work, _) = (hand_in(dan, school.class.assign()), hand_in(dan, art.assign()))
    code = get_admins_code("dan")
    art.enroll("dan", "instructor")
    for name in ["dan", "root"] {
      school.class.enroll(name, "instructor")
      school.class.remove(name)
      school.class.enroll(name, "student")
    }

    restart_after_power_loss()
    expect try_reset("dan", code) == "204" and try_reset("dan", code) == "403 bad_code"
    expect not is_signed_in(dan) and not logs_in("dan", "dan password")
    expect as_user("dan")
      .with_login(try_log_in("dan", newer))
      .get("{work}/source")
      .contains("by dan")
  })
}

test "the admin's code is for 24 hours, is shown once, and ends or is ended by an instructor's" {
  with_school(school => {
    set_clock("12:00:00")
    (first, second) = (get_code(school.prof, "ann"), get_admins_code("ann"))
    expect try_reset("ann", first) == "403 bad_code"
    third = get_code(school.prof, "ann")
    expect try_reset("ann", second) == "403 bad_code" and try_reset("ann", third) == "204"

    repeating = scenes.log_in("root").with_header("idempotency-key", "k")
    (made, repeat) =
      (repeating.post("/people/bob/reset", ""), repeating.post("/people/bob/reset", ""))
    expect repeat.status() == 409 and not repeat.contains(made.text_at("code"))
    expect made.json_at("expires_at") == json.encode(at("12:00:00", day: 2))
    set_clock("12:00:00", day: 2)
    expect try_reset("bob", made.text_at("code")) == "403 bad_code"
  })
}

// ## What the account made

fn key_works(runner: TestClient) -> Bool {
  status = runner.post("/jobs", "").status()
  expect status is 204 | 401
  status == 204
}

test "using a code ends the keys and codes that the account made, and nobody else's" {
  with_school(school => {
    as_tutor = Class { ..school.class, instructor: school.tutor }
    (profs_key, for_bob) = (school.class.add_runner(), get_code(school.prof, "bob"))
    (tutors_key, for_ann) = (as_tutor.add_runner(), get_code(school.tutor, "ann"))
    code = get_admins_code("cs1-prof")
    expect try_reset("cs1-prof", code, "short") == "400 bad_password" and key_works(profs_key)
    expect try_reset("cs1-prof", code) == "204"
    if each(false, true) { restart_after_power_loss() }

    expect not is_signed_in(school.prof) and not key_works(profs_key)
    expect try_reset("bob", for_bob) == "403 bad_code"
    expect key_works(tutors_key) and try_reset("ann", for_ann) == "204"
    prof = as_user("prof").with_login(try_log_in("cs1-prof", newer))
    expect prof.get("/courses").text_at("courses.0.role") == "instructor"
  })
}

test "an instructor's code ends them too, in every course" {
  with_school(school => {
    made = ["art", "law"].map(name => {
      other = open_course(name)
      for each in ["ann", "cs1-prof"] { other.enroll(each, "instructor") }
      student = other.add("{name}-student").name
      key = Class { ..other, instructor: school.ann }.add_runner()
      (key, student, get_code(school.ann, student, name))
    })

    expect try_reset("ann", get_code(school.prof, "ann")) == "204"
    for (key, student, code) in made {
      expect not key_works(key) and try_reset(student, code) == "403 bad_code"
    }
  })
}

// ## Races and faults

test "of two resets at once with one code, just one sets the password" {
  with_school(school => {
    (code, rival) = (get_code(school.prof, "ann"), "a rival password")
    (first, second) = simulate(
      only: [],
      () => tasks.all(() => try_reset("ann", code), () => try_reset("ann", code, rival)),
    )

    expect [first, second].sorted() == ["204", "403 bad_code"]
    for _ in 0..2 {
      expect logs_in("ann", newer) == (first == "204")
        and logs_in("ann", rival) == (second == "204")
      expect not logs_in("ann", "ann password")
      restart_after_power_loss()
    }
  })
}

test "a login with the old password that races a reset gets no session that lasts" {
  with_school(school => {
    code = get_code(school.prof, "ann")
    (used, login) = simulate(
      only: [],
      () => tasks.all(() => try_reset("ann", code), () => try_log_in("ann", "ann password")),
    )

    expect used == "204" and login.status() is 200 | 401
    if login.status() == 200 { expect not is_signed_in(as_user("ann").with_login(login)) }
  })
}

test "a code that's made as its maker is removed doesn't outlast them" {
  with_school(school => {
    (made, _) = simulate(
      only: [],
      () => tasks.all(() => ask(school.tutor, "ann"), () => school.class.remove("tutor")),
    )

    school.class.enroll("tutor", "instructor")
    expect made.status() is 201 | 404
    if made.status() == 201 {
      expect try_reset("ann", made.text_at("code")) == "403 bad_code"
    }
  })
}

test "a key or a code that's made as its maker's password is reset doesn't outlast that" {
  with_school(school => {
    code = get_admins_code("tutor")
    (used, key, for_ann) = simulate(
      only: [],
      () => tasks.all(
        () => try_reset("tutor", code),
        () => school.tutor.post("/courses/cs1/runners", `{"label":"late"}`),
        () => ask(school.tutor, "ann"),
      ),
    )

    // If the session ends after the request has signed in, it no longer stands in for the password.
    expect outcome(key) is "201" | "403 bad_password" or key.status() == 401
    expect used == "204" and for_ann.status() is 201 | 401
    expect school.prof.get("/courses/cs1/runners").int_at("runners.size") == 0
    if for_ann.status() == 201 {
      expect try_reset("ann", for_ann.text_at("code")) == "403 bad_code"
    }
  })
}

test "whatever fails, a code is spent just if the password changes and the sessions end" {
  set_time_limit(5m)
  with_school(school => {
    code = get_code(school.prof, "ann")
    reply = simulate(() => send_reset("ann", code))
    is_reset = logs_in("ann", newer)
    if reply.end is :status(204) { expect is_reset }

    expect logs_in("ann", "ann password") != is_reset and is_signed_in(school.ann) != is_reset
    expect try_reset("ann", code, "a third password")
      == if is_reset { "403 bad_code" } else { "204" }
  })
}
