import json
import tasks
import server/scenarios
import ./scenes {
  claim_job, Class, Graded, hand_in, open_course, run_all, try_claim, two_groups, with_server,
}

with scenarios

// Her first submission has been replaced, so no correction should rerun it.
const ann_twice = ["ann", "ann"]

fn Graded.mark(self) -> Text {
  @class.instructor.get("{@homework}/marks").json_at("marks.0.mark")
}

test "a fix reruns that test alone, and the mark waits for it" {
  with_server(() => {
    scene = Graded(ann_twice)
    expect scene.class.fix(scene.homework, "adds").body == `{"revision":2,"changed_tests":["adds"]}`
    expect scene.mark() == "null"
    expect run_all(scene.runner) == ["by ann: adds"] and scene.mark() == "30.75"
  })
}

test "a fix that lets a prerequisite pass runs the groups that were skipped" {
  with_server(() => {
    scene = Graded(ann_twice, failing: ["adds"])
    _ = scene.class.fix(scene.homework, "small")
    expect run_all(scene.runner).is_empty() and scene.mark() == "0.25"

    _ = scene.class.fix(scene.homework, "adds")
    expect run_all(scene.runner) == ["by ann: adds", "by ann: small", "by ann: secret-large"]
    expect scene.mark() == "30.75"
  })
}

test "points, prerequisites and hiding change with no rerun" {
  with_server(() => {
    scene = Graded(ann_twice, failing: ["secret-large"])
    _ = scene.class.rewrite(scene.homework, "10.00", "12")
    expect scene.mark() == "12.25"
    _ = scene.class.rewrite(scene.homework, `0.25,"requires":[]`, `0.25,"requires":["speed"]`)
    _ = scene.class.rewrite(scene.homework, `lint","hidden":false`, `lint","hidden":true`)
    expect try_claim(scene.runner) is none and scene.mark() == "12.00"
  })
}

test "a fix that changes nothing isn't a correction" {
  with_server(() => {
    scene = Graded(ann_twice)
    expect scene.class.fix(scene.homework, "adds", "run adds").int_at("revision") == 1
    expect scene.class.rewrite(scene.homework, "adds", "adds").int_at("revision") == 1
    expect try_claim(scene.runner) is none
    expect scene.class.instructor.put("{scene.homework}/tests/other", `{"script":""}`).status()
      == 404
  })
}

test "a fixed script can have 65,536 bytes" {
  with_server(() => {
    class = open_course("cs1")
    homework = class.assign(groups: two_groups)
    too_long = json.object().put("script", "x".repeat(65_537)).finish()
    expect class.instructor.put("{homework}/tests/adds", too_long).status() == 400
    expect class.fix(homework, "adds", "x".repeat(65_536)).int_at("revision") == 2
  })
}

test "new feedback goes ahead of an earlier regrade" {
  with_server(() => {
    scene = Graded(ann_twice)
    _ = scene.class.fix(scene.homework, "lint")
    _ = hand_in(scene.class.add("bo"), scene.homework)
    expect run_all(scene.runner)[..3] == ["by bo: adds lint", "by bo: small", "by ann: lint"]
  })
}

test "a verdict on a test that was fixed while it ran is dropped" {
  with_server(() => {
    class = open_course("cs1")
    (ann, runner, homework) = (class.add("ann"), class.add_runner(), class.assign())
    results = hand_in(ann, homework)
    job = claim_job(runner)
    _ = class.fix(homework, "adds")
    expect job.report(runner, failing: ["adds"]) == 204
    expect ann.get(results).text_at("groups.0.outcome") == "pending"

    again = claim_job(runner)
    expect again.tests == ["adds"] and runner.get(again.path).text_at("tests.0.script") == "fixed"
  })
}

test "a job whose only test was fixed has nothing to run, and its empty report isn't a breakdown" {
  with_server(() => {
    class = open_course("cs1")
    (runner, homework) = (class.add_runner(), class.assign(groups: two_groups))
    _ = hand_in(class.add("ann"), homework)
    job = claim_job(runner)
    as_tutor = Class { ..class, instructor: class.add("tutor", "instructor") }
    _ = as_tutor.fix(homework, "adds", "new")
    expect runner.get(job.path).json_at("tests") == "[]"
    expect runner.post("{job.path}/report", `{"results":{}}`).status() == 204
    expect class.instructor.get("{homework}/breakdowns").json_at("breakdowns") == "[]"

    expect runner.get(claim_job(runner).path).json_at("tests")
      == `[{"name":"adds","version":2,"script":"new"}]`
    listed = class.instructor.get("{homework}/corrections")
    expect listed.int_at("corrections.size") == 1
    expect listed.text_at("corrections.0.author") == "tutor"
  })
}

test "of two instructors who replace the same revision, one is refused" {
  with_server(() => {
    class = open_course("cs1")
    path = "{class.assign()}/groups"
    (instructors, draft) =
      ([class.instructor, class.add("ta", "instructor")], class.instructor.get(path).body)
    statuses = simulate(only: [], () => {
      tasks.map_index(
        2,
        i => instructors[i].put(path, draft.replace("run lint", "lint {i}")).status(),
      )
    })

    expect statuses.sorted() == [200, 409]
  })
}
