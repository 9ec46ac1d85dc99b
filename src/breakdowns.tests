import server/scenarios
import ./queue { Breakdown, Task }
import ./scenes { claim_job, hand_in, open_course, two_groups, with_server }
import ./state { Person, SubmissionId }

with scenarios

test "a breakdown on a hidden test is listed for instructors, and doesn't show to the student" {
  with_server(() => {
    class = open_course("cs1")
    (ann, runner) = (class.add("ann"), class.add_runner())
    homework = class.assign(groups: two_groups)
    results = hand_in(ann, homework)
    expect claim_job(runner).report(runner) == 204
    expect runner.post("{claim_job(runner).path}/report", `{"results":{}}`).status() == 204

    listed = class.instructor.get("{homework}/breakdowns").body
    expect json.decode_strict<Breakdowns>(listed).breakdowns == [
      BreakdownReply {
        student: "ann",
        submission: 1,
        hidden: true,
        count: 1,
        runner: class.instructor.get("{class.path}/runners").text_at("runners.0.id"),
        reason: "secret: no verdict",
      },
    ]

    expect ann.get(results).text_at("progress") == "done"
    expect class.instructor.get(results).text_at("progress") == "grading"
  })
}

test "reasons are cut between characters, once over 1,000 are listed" {
  var state = State {}
  (assignment, reason) = (AssignmentId { course: "cs1", name: "hw" }, "t: " + "€".repeat(1_365))
  breakdown = Breakdown { count: 1, runner: "key:a", reason }
  for i in 0..1_001 {
    state.people.put(("cs1", "s{i}"), Person { name: "s{i}", role: :student })
    id = TaskId(SubmissionId { assignment, student: "s{i}", number: 1 }, :visible)
    state.queue.put(id, Task { sent_at: Moment.epoch(), lane: :feedback, breakdown })
  }

  long = breakdowns_in(state, assignment)
  expect long.size == 1_001 and long.all(each => each.reason == "t: " + "€".repeat(65))

  // A removed student's breakdown isn't listed, so it doesn't count.
  state.people.remove(("cs1", "s0"))
  short = breakdowns_in(state, assignment)
  expect short.size == 1_000 and short.all(each => each.reason == reason)
}
