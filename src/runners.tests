import server/scenarios { wait }
import ./scenes { claim_job, hand_in, open_course, with_server }

with scenarios

test "only an instructor issues, lists and revokes runners' keys" {
  with_server(() => {
    class = open_course("cs1")
    (ann, path) = (class.add("ann"), "{class.path}/runners")
    expect ann.post(path, `{"label":"mine"}`).status() == 403 and ann.get(path).status() == 403

    made = class.instructor.post(path, `{"label":"lab"}`)
    listed = class.instructor.get(path)
    expect listed.text_at("runners.0.label") == "lab" and not listed.contains(made.text_at("key"))
    expect ann.delete("{path}/{made.text_at("id")}").status() == 403
    expect class.instructor.delete("{path}/{made.text_at("id")}").status() == 204
    expect class.instructor.get(path).int_at("runners.size") == 0
  })
}

test "an old session needs the password to issue a key" {
  with_server(() => {
    class = open_course("cs1")
    path = "{class.path}/runners"
    wait(11m, jumps: 2)
    expect class.instructor.post(path, `{"label":"lab"}`).status() == 403
    expect class.instructor.post(path, `{"label":"lab","password":"cs1-prof password"}`).status()
      == 201
  })
}

test "an instructor's keys end when they're removed or made a student" {
  with_server(() => {
    class = open_course("cs1")
    (assistant, path) = (class.add("ta", "instructor"), "{class.path}/runners")
    expect assistant.post(path, `{"label":"laptop"}`).status() == 201
    expect class.instructor.post(path, `{"label":"lab"}`).status() == 201

    if each(true, false) { class.remove("ta") } else { class.enroll("ta", "student") }
    left = class.instructor.get(path)
    expect left.int_at("runners.size") == 1 and left.text_at("runners.0.label") == "lab"
  })
}

test "a revoked runner can't report on the job that it holds" {
  with_server(() => {
    class = open_course("cs1")
    (runner, path) = (class.add_runner(), "{class.path}/runners")
    _ = hand_in(class.add("ann"), class.assign())
    job = claim_job(runner)
    id = class.instructor.get(path).text_at("runners.0.id")
    expect class.instructor.delete("{path}/{id}").status() == 204
    expect runner.get(job.path).status() == 401 and job.report(runner) == 401
  })
}
