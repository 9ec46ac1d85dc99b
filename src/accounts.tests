import json
import random
import server/scenarios { anonymous, as_user, Reply }
import ./scenes { open_course, restart_after_kill, with_server }

with scenarios

fn try_join(name: Str) -> Reply {
  body = json.object().put("name", name).put("password", "a long password").finish()
  anonymous().post("/join", body)
}

test "an email address is refused as a name, since nobody could enroll it" {
  with_server(() => {
    refused = try_join("ann@uni.edu")
    expect refused.status() == 400 and refused.text_at("error") == "bad_name"
    login = `{"name":"ann@uni.edu","password":"a long password"}`
    expect anonymous().post("/login", login).status() == 401

    joined = try_join("ann")
    expect joined.status() == 200 and joined.text_at("name") == "ann"
  })
}

test "logging out ends that session alone, also after a restart" {
  with_server(() => {
    first = open_course("cs1").add("ann")
    second = scenes.log_in("ann")
    expect first.post("/logout", "").status() == 204
    expect first.get("/courses").status() == 401 and second.get("/courses").status() == 200

    restart_after_kill()
    expect first.get("/courses").status() == 401 and second.get("/courses").status() == 200
  })
}

// Pieces of what people call themselves, and characters that mean something in a path.
const pieces: List<Text> = [
  "ann", "Lee", "zoë", "李", "7", "@", "@uni.edu", ".", "-", "_", " ", "'", "+", "%", "?", "/", ":",
]

test "whoever can sign up can be enrolled, read their work and be given a course" (seed: u64) {
  set_time_limit(2m)
  var rng = random.new(seed)
  names = List.filled_by(12, _ => {
    List.filled_by(1 + rng.below(4), _ => pieces[rng.below(pieces.size)]).join("")
  })

  with_server(() => {
    class = open_course("cs1")
    (admin, homework) = (scenes.log_in("root"), class.assign())
    for at, name in names {
      joined = try_join(name)
      if joined.status() != 200 {
        expect joined.text_at("error") == "bad_name" or joined.status() == 409
        continue
      }

      (person, in_path) = (as_user("person{at}").with_login(joined), name.percent_encode())
      class.enroll(name)
      expect person.post("{homework}/submissions", `{"source":""}`).status() == 201
      expect person.get("{homework}/submissions/{in_path}/1").status() == 200

      course = json.object().put("name", "own{at}").put("title", "Own").put("instructor", name)
      expect admin.post("/courses", course.finish()).status() == 201
    }
  })
}
