// Tests of the whole server: who may send each request, what gives a hidden result away, and what
// survives a fault. The first two find each route by themselves.
import json
import tasks
import server/access_test { Customer }
import server/request_search
import server/scenarios { anonymous, Reply, TestClient, wait }
import ./scenes { claim_job, Class, hand_in, log_in, open_course, run_all, sign_up, with_server }

with scenarios

// A course that has been through grading, corrections, a breakdown, an extension, a reset and a
// release.
fn set_up_course(name: Str) -> Customer {
  class = open_course(name)
  (student, runner) = (class.add("{name}-student"), class.add_runner("{name}-runner"))
  (assistant, homework) = (class.add("{name}-ta", "instructor"), class.assign("{name}-hw"))
  _ = hand_in(student, homework)
  _ = run_all(runner)
  _ = class.rewrite(homework, "0.25", "1")
  _ = class.fix(homework, "adds", "{name} script")
  _ = hand_in(student, homework)
  longer = `{"deadline":"2027-03-02T10:00:00Z"}`
  expect class.instructor.put("{homework}/extensions/{student.name}", longer).status() == 200

  forgetful = class.add("{name}-forgetful")
  code = assistant.post("{class.path}/people/{forgetful.name}/reset", "").text_at("code")
  reset = json.object().put("name", forgetful.name).put("code", code).put("password", "a new one")
  expect anonymous().post("/reset", reset.finish()).status() == 204

  finished = class.assign("{name}-old")
  expect class.instructor.put("{finished}/deadline", `{"deadline":"2027-01-01T00:00:00Z"}`).status()
    == 200
  expect class.instructor.post("{finished}/release", "").status() == 200

  (admin, visible, hidden) = (log_in("root"), claim_job(runner), claim_job(runner))
  expect admin.post("/people/{forgetful.name}/reset", "").status() == 201
  expect runner.post("{hidden.path}/renew", "").status() == 200
  mixed = `{"results":{"adds":{"verdict":"failed"},"lint":{"verdict":"runner_error"}}}`
  expect runner.post("{visible.path}/report", mixed).status() == 204

  one = "/courses/:course/assignments/:assignment"
  Customer {
    people: [class.instructor, student, runner],
    staff: [admin],
    staff_only: ["POST /people/:person/reset"],
    refused: [
      (student, "/courses/:course/* except {one} {one}/submissions/* /courses/:course/assignments"),
      (student, "POST /courses/:course/assignments"),
      (student, "/jobs/*"),
      (runner, "/courses/*"),
    ],
    leavers: [
      (assistant, class.instructor.new_request("DELETE", "{class.path}/people/{name}-ta", "")),
    ],
  }
}

test "each route keeps courses apart" {
  set_time_limit(10m)

  // Accounts don't belong to a course, so an instructor may enroll any of them.
  access_test.run(with_server, set_up_course, [
    :shared_input("PUT /courses/:course/people/:person", "person"),
  ])
}

test "no sequence of requests breaks a rule" (seed: request_search.Seed) {
  set_time_limit(5m)
  request_search.run(with_server, seed, set_up_course)
}

// Everything that a student is sent about their submission, apart from the time when they sent it.
fn student_view(student: TestClient, class: Class) -> Text {
  homework = "{class.path}/assignments/hw"
  results = "{homework}/submissions/ann/1"
  paths = [
    "{class.path}/assignments",
    homework,
    "{homework}/submissions/ann",
    results,
    "{homework}/marks",
    "{homework}/breakdowns",
    "{homework}/corrections/2",
  ]
  paths
    .map(path => student.get(path).body)
    .join("\n")
    .replace(student.get(results).text_at("sent_at"), "")
}

// Ann takes two courses that are alike, but for what happens to a hidden test in a prerequisite.
// server/two_worlds can't do this, since paths with four parameters give it too many to try.
test "before release, a student can't tell what happened to a hidden test" {
  other_verdict = each("failed", "runner_error")
  with_server(() => {
    ann = sign_up("ann")
    seen = [("cs1", "passed"), ("cs2", other_verdict)].map(((name, verdict)) => {
      class = open_course(name)
      class.enroll("ann")
      (runner, other_runner, homework) =
        (class.add_runner(), class.add_runner("other"), class.assign())
      _ = hand_in(ann, homework)
      (visible, hidden) = (claim_job(runner), claim_job(other_runner))
      body = `{"results":{"secret-edge":{"verdict":"V","output":"V"}}}`.replace("V", verdict)
      expect other_runner.post("{hidden.path}/report", body).status() == 204

      var views: List<Text> = [student_view(ann, class)]
      expect visible.report(runner) == 204
      views.push(student_view(ann, class))
      _ = run_all(runner)
      views.push(student_view(ann, class))
      mark = class.instructor.get("{homework}/marks").json_at("marks.0.mark")

      // This test has only been run where its prerequisite passed.
      _ = class.rewrite(homework, `run large","hidden":true`, `run large","hidden":false`)
      views.push(student_view(ann, class))
      _ = run_all(runner)
      views.push(student_view(ann, class))
      (views, mark)
    })

    expect seen[0].0 == seen[1].0 and seen[0].1 != seen[1].1
  })
}

fn submit_once(student: TestClient, homework: Str) -> Reply {
  student.with_header("idempotency-key", "k").post("{homework}/submissions", `{"source":"x"}`)
}

test "whatever fails, accepted work is kept, nothing is saved twice and the mark is right" {
  set_time_limit(5m)
  with_server(() => {
    class = open_course("cs1")
    (ann, bo) = (class.add("ann"), class.add("bo"))
    (runner, homework) = (class.add_runner(), class.assign())
    _ = hand_in(bo, homework)
    job = claim_job(runner)
    verdicts = `{"results":{"adds":{"verdict":"passed"},"lint":{"verdict":"passed"}}}`
    (sent, reported, fixed, _) = simulate(
      () => tasks.all(
        () => submit_once(ann, homework),
        () => runner.post("{job.path}/report", verdicts),
        () => class.instructor.put("{homework}/tests/lint", `{"script":"fixed"}`),
        () => runner.post("/jobs", ""),
      )
    )

    if sent.end is :status(201) {
      expect ann.get("{homework}/submissions/ann/1/source").status() == 200
    }

    if reported.end is :status(204) {
      expect bo.get("{homework}/submissions/bo/1").text_at("groups.0.outcome") == "passed"
    }

    if fixed.end is :status(200) { expect ann.get(homework).int_at("revision") == 2 }
    expect submit_once(ann, homework).int_at("number") == 1

    // Any job that was cut off expires, and is run again.
    wait(6m, jumps: 2)
    wait(10s)
    _ = run_all(runner)
    marks = class.instructor.get("{homework}/marks")
    expect marks.json_at("marks.0.mark") == "30.75" and marks.json_at("marks.1.mark") == "30.75"
  })
}
