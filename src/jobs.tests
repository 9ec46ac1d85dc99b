import tasks
import server/scenarios { TestClient }
import ./scenes {
  claim_job, Claimed, hand_in, open_course, run_all, try_claim, two_groups, with_server,
}

with scenarios

// Claims every job that's waiting.
fn claim_all(runner: TestClient) -> List<Text> {
  var claimed = List<Text>()
  while try_claim(runner) is some(job) { claimed.push(job.summary()) }
  claimed
}

test "students take turns, and hidden tests run last and only for what counts" {
  with_server(() => {
    class = open_course("cs1")
    (ann, bo, homework) = (class.add("ann"), class.add("bo"), class.assign())
    for student in [ann, ann, bo] { _ = hand_in(student, homework) }
    expect claim_all(class.add_runner()) == [
      "by ann: adds lint",
      "by bo: adds lint",
      "by ann: adds lint",
      "by ann: secret-edge",
      "by bo: secret-edge",
    ]
  })
}

test "only a student's five newest submissions wait for feedback" {
  with_server(() => {
    class = open_course("cs1")
    (ann, homework) = (class.add("ann"), class.assign())
    paths = List.filled_by(7, _ => hand_in(ann, homework))
    expect ann.get(paths[1]).text_at("progress") == "replaced"
    expect ann.get(paths[2]).text_at("progress") == "grading"
    expect claim_all(class.add_runner()).count(job => job.contains("adds")) == 5
  })
}

test "a job is only for the runner that claimed it, and a runner's key is only for jobs" {
  with_server(() => {
    class = open_course("cs1")
    (ann, homework) = (class.add("ann"), class.assign())
    (runner, results) = (class.add_runner(), hand_in(ann, homework))
    expect try_claim(open_course("cs2").add_runner()) is none
    expect ann.post("/jobs", "").status() == 401

    job = claim_job(runner)
    expect runner.get(job.path).text_at("tests.0.script") == "run adds"
    expect class.add_runner("other").get(job.path).status() == 404
    expect ann.get(job.path).status() == 401 and runner.get(results).status() == 401
  })
}

test "runners that claim at the same time get different jobs" {
  with_server(() => {
    class = open_course("cs1")
    _ = hand_in(class.add("ann"), class.assign())
    runners = List.filled_by(3, i => class.add_runner("runner{i}"))
    claimed = simulate(only: [], () => tasks.map_index(3, i => try_claim(runners[i])?.summary()))
    expect claimed.filter_map(job => job).sorted() == ["by ann: adds lint", "by ann: secret-edge"]
  })
}

test "a group is run once its prerequisites pass, and the mark is the sum of the groups" {
  with_server(() => {
    class = open_course("cs1")
    ann = class.add("ann")
    results = hand_in(ann, class.assign())
    expect run_all(class.add_runner(), failing: ["lint"])
      == ["by ann: adds lint", "by ann: small", "by ann: secret-edge", "by ann: secret-large"]
    expect class.instructor.get(results).json_at("mark") == "30.50"

    seen = ann.get(results)
    expect seen.text_at("progress") == "done"
      and seen.text_at("groups.2.tests.0.output") == "lint failed"
    expect not seen.contains("secret") and not seen.body.contains("mark")
  })
}

test "a group whose prerequisite failed is skipped" {
  with_server(() => {
    class = open_course("cs1")
    ann = class.add("ann")
    results = hand_in(ann, class.assign())
    expect run_all(class.add_runner(), failing: ["adds"])
      == ["by ann: adds lint", "by ann: secret-edge"]
    expect ann.get(results).text_at("groups.1.outcome") == "skipped"
    expect class.instructor.get(results).json_at("mark") == "0.25"
  })
}

test "a job is reported once, by its runner, and only for its own tests" {
  with_server(() => {
    class = open_course("cs1")
    (ann, runner) = (class.add("ann"), class.add_runner())
    results = hand_in(ann, class.assign())
    job = claim_job(runner)
    expect job.report(class.add_runner("other")) == 404 and job.report(ann) == 401
    expect Claimed { ..job, tests: ["adds", "small"] }.report(runner) == 400
    expect job.report(runner) == 204
    expect job.report(runner, failing: ["adds"]) == 404
    expect ann.get(results).text_at("groups.0.outcome") == "passed"
  })
}

test "a report with an unknown verdict is refused, and leaves the job open" {
  with_server(() => {
    class = open_course("cs1")
    (runner, homework) = (class.add_runner(), class.assign(groups: two_groups))
    _ = hand_in(class.add("ann"), homework)
    job = claim_job(runner)
    skipped = `{"results":{"adds":{"verdict":"skipped"}}}`
    expect runner.post("{job.path}/report", skipped).status() == 400
    expect class.instructor.get("{homework}/breakdowns").json_at("breakdowns") == "[]"
    expect job.report(runner) == 204
  })
}

test "a long output is cut short, and doesn't lose its verdict" {
  with_server(() => {
    class = open_course("cs1")
    (ann, runner) = (class.add("ann"), class.add_runner())
    results = hand_in(ann, class.assign())
    body = `{"results":{"adds":{"verdict":"passed","output":"LONG"}}}`.replace(
      "LONG",
      "€".repeat(30_000),
    )
    expect runner.post("{claim_job(runner).path}/report", body).status() == 204
    expect ann.get(results).text_at("groups.0.tests.0.output") == "€".repeat(1_365)
  })
}
