// Runners that break down.
import json
import tasks
import server/scenarios { TestClient, consistently, wait }
import ./drafts
import ./scenes {
  claim_job, Claimed, Class, hand_in, one_test, open_course, restart_after_kill, run_all, try_claim,
  two_groups, with_server,
}
import ./state { Assignment }
import ./submissions { add_submission }
import ./suite { Suite }

with scenarios

const broke_down = `{"results":{"t":{"verdict":"runner_error","output":"no disk"}}}`

test "a silent runner's job goes to another, even after a restart, and its late report is refused" {
  with_server(() => {
    class = open_course("cs1")
    (ann, silent, good) = (class.add("ann"), class.add_runner("silent"), class.add_runner("good"))
    results = hand_in(ann, class.assign(groups: one_test))
    lost = claim_job(silent)
    restart_after_kill()
    wait(290s)
    expect try_claim(good) is none

    wait(20s)
    expect lost.report(silent, failing: ["t"]) == 404
    expect ann.get(results).text_at("groups.0.outcome") == "pending"
    expect run_all(good) == ["by ann: t"]
    expect class.instructor.get(results).json_at("mark") == "3.00"
  })
}

test "however often runners break down, the student has no failure and the test is tried again" {
  with_server(() => {
    class = open_course("cs1")
    (ann, runner, homework) = (class.add("ann"), class.add_runner(), class.assign(groups: one_test))
    results = hand_in(ann, homework)
    for _ in 0..12 {
      expect runner.post("{claim_job(runner).path}/report", broke_down).status() == 204
      expect try_claim(runner) is none
      wait(31m, jumps: 2)
    }

    expect ann.get(results).text_at("groups.0.outcome") == "pending"
    expect ann.get("{homework}/breakdowns").status() == 403
    listed = class.instructor.get("{homework}/breakdowns")
    expect listed.int_at("breakdowns.0.count") == 12
    expect listed.text_at("breakdowns.0.reason") == "t: no disk"
    expect listed.text_at("breakdowns.0.runner")
      == class.instructor.get("{class.path}/runners").text_at("runners.0.id")

    expect run_all(runner) == ["by ann: t"]
    expect class.instructor.get(results).json_at("mark") == "3.00"
    expect class.instructor.get("{homework}/breakdowns").int_at("breakdowns.size") == 0
  })
}

test "a partial report keeps its verdicts, and only the rest are run again" {
  with_server(() => {
    class = open_course("cs1")
    runner = class.add_runner()
    _ = hand_in(class.add("ann"), class.assign())
    body = `{"results":{"adds":{"verdict":"failed"}}}`
    expect runner.post("{claim_job(runner).path}/report", body).status() == 204
    wait(11s)
    expect run_all(runner) == ["by ann: lint", "by ann: secret-edge"]
  })
}

test "a broken runner can't take every job" {
  with_server(() => {
    class = open_course("cs1")
    (broken, homework) = (class.add_runner("broken"), class.assign(groups: one_test))
    for name in ["ann", "bo"] { _ = hand_in(class.add(name), homework) }
    expect broken.post("{claim_job(broken).path}/report", broke_down).status() == 204
    expect try_claim(broken) is none
    expect run_all(class.add_runner("good")) == ["by bo: t"]
  })
}

test "a runner is paused for a job's first breakdown, and not for its retry's" {
  with_server(() => {
    class = open_course("cs1")
    (runner, body) = (class.add_runner(), `{"results":{"adds":{"verdict":"runner_error"}}}`)
    _ = hand_in(class.add("ann"), class.assign(groups: two_groups))
    expect runner.post("{claim_job(runner).path}/report", body).status() == 204
    expect consistently(9_500ms, () => try_claim(runner) is none)

    wait(500ms)
    retry = claim_job(runner)
    expect retry.tests == ["adds"] and runner.post("{retry.path}/report", body).status() == 204
    expect try_claim(runner)?.summary() == "by ann: secret"
  })
}

test "a test that no runner can judge doesn't hold up another assignment's marks" {
  set_time_limit(2m)
  both = """
    [\{"name": "all", "points": 1, "tests": [
       \{"name": "good", "script": "", "hidden": false},
       \{"name": "bad", "script": "", "hidden": false}]}]
    """
  half_judged = `{"results":{"good":{"verdict":"passed"},"bad":{"verdict":"runner_error"}}}`
  with_server(() => {
    class = open_course("cs1")
    (lab, runners) = (class.assign("lab", both), [class.add_runner("a"), class.add_runner("b")])
    for i in 0..80 { _ = hand_in(class.add("s{i}"), lab) }
    results = hand_in(class.add("bob"), class.assign(groups: two_groups))
    limit = Clock.now() + 1m
    for turn in 0..1_000 {
      runner = runners[turn % 2]
      job = claim_job(runner)
      if job.tests.has("good") {
        expect runner.post("{job.path}/report", half_judged).status() == 204
      } else {
        expect Claimed { ..job, tests: job.tests.filter(name => name != "bad") }.report(runner)
          == 204
      }

      if job.tests == ["secret"] { break }
    }

    expect class.instructor.get(results).json_at("mark") == "15.00" and Clock.now() < limit
  })
}

test "renewing keeps a job for up to an hour" {
  with_server(() => {
    class = open_course("cs1")
    (slow, other) = (class.add_runner("slow"), class.add_runner("other"))
    _ = hand_in(class.add("ann"), class.assign(groups: one_test))
    job = claim_job(slow)
    for _ in 0..14 {
      wait(4m, jumps: 2)
      expect slow.post("{job.path}/renew", "").status() == 200 and try_claim(other) is none
    }

    wait(250s, jumps: 2)
    expect slow.post("{job.path}/renew", "").status() == 404
    wait(10s)
    expect run_all(other) == ["by ann: t"]
  })
}

test "a correction retries a job that broke down, without waiting for its rest to end" {
  with_server(() => {
    class = open_course("cs1")
    (broken, good, homework) =
      (class.add_runner("broken"), class.add_runner("good"), class.assign(groups: one_test))
    _ = hand_in(class.add("ann"), homework)
    expect broken.post("{claim_job(broken).path}/report", broke_down).status() == 204
    expect try_claim(good) is none
    _ = class.fix(homework, "t")
    expect run_all(good) == ["by ann: t"]
  })
}

// Twenty students, from s1 to s20, each submit once.
fn fill_the_line(class: Class, homework: Str) -> List<TestClient> {
  students = List.filled_by(20, i => class.add("s{i + 1}"))
  for student in students { _ = hand_in(student, homework) }
  students
}

test "a key holds at most 16 jobs, and gets another once it reports one" {
  with_server(() => {
    class = open_course("cs1")
    (a, b, homework) =
      (class.add_runner("a"), class.add_runner("b"), class.assign(groups: one_test))
    _ = fill_the_line(class, homework)
    held = List.filled_by(16, _ => claim_job(a))
    for _ in 0..4 { expect try_claim(a) is none }
    expect claim_job(b).source == "by s17"
    expect class.instructor.get("{homework}/breakdowns").int_at("breakdowns.size") == 0

    expect a.get(held[0].path).status() == 200
    expect a.post("{held[0].path}/renew", "").status() == 200 and try_claim(a) is none
    expect held[1].report(a) == 204
    expect claim_job(a).source == "by s18" and try_claim(a) is none
  })
}

test "a key's limit covers hidden jobs and all assignments, and lasts until its jobs expire" {
  with_server(() => {
    class = open_course("cs1")
    (runner, shown) = (class.add_runner(), class.assign(groups: one_test))
    secret = class.assign("secret", one_test.replace("false", "true"))
    results = fill_the_line(class, secret)[..10].map(student => hand_in(student, shown))
    for _ in 0..16 { _ = claim_job(runner) }
    expect try_claim(runner) is none
    restart_after_kill()
    expect try_claim(runner) is none

    wait(5m, jumps: 2)
    expect try_claim(runner) is not none
    for path in results + List.filled_by(20, i => "{secret}/submissions/s{i + 1}/1") {
      expect class.instructor.get(path).text_at("groups.0.outcome") == "pending"
    }
  })
}

test "claims that one key sends together get 16 jobs between them" {
  set_time_limit(2m)
  with_server(() => {
    class = open_course("cs1")
    runner = class.add_runner()
    _ = fill_the_line(class, class.assign(groups: one_test))
    for _ in 0..14 { _ = claim_job(runner) }
    statuses = simulate(only: [], () => tasks.map_index(4, _ => runner.post("/jobs", "").status()))
    expect statuses.sorted() == [201, 201, 204, 204]
  })
}

test "a key that has over 16 jobs in old data gets none until enough have expired" {
  var state = State {}
  (homework, began) = (AssignmentId { course: "cs1", name: "hw" }, Moment.epoch())
  suite = Suite {}.revised(drafts.to_groups(json.decode<List<drafts.GroupDraft>>(one_test)))
  state.assignments.put(homework, Assignment { title: "HW", deadline: began, suite })
  for i in 0..20 {
    _ = add_submission(edit state, homework, "s{i}", "code", began)
  }

  for i in 0..18 {
    (id, task) = state.queue.next("cs1") else panic("there's a task")
    expires_at = began + 1s * (i + 1)
    job = Job { id: "{i}", runner: "a", versions: Map(), started_at: began, expires_at }
    state.queue.put(id, Task { ..task, stage: :running(job) })
  }

  // The third expires at 3 s. No timer runs here, so they all stay in the queue.
  for now in [began, began + 2_999ms] { expect start_job(edit state, "cs1", "a", "j", now) is none }
  expect state.queue.held_by("a", began).size == 18
  expect start_job(edit state, "cs1", "a", "j", began + 3s) is not none
  expect start_job(edit state, "cs1", "a", "k", began + 3s) is none
}
