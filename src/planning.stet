// Keeps the queue in step with submissions, their results and their suites.
part planning_rules

import ./grading { Part, Results, tests_to_run }
import ./mark_changes
import ./queue { Lane, Queue, Task, TaskId }
import ./state { AssignmentId, State, Submission, SubmissionId }
import ./suite { Groups }

// Only this many of a student's newest submissions wait for feedback. So a backlog never has to
// refuse a submission, and a correction has few to look at.
const feedback_window = 5

// Queues what a new submission needs, and drops what its student's earlier ones no longer do.
pub fn plan_after_submission(edit state: State, id: SubmissionId) {
  // The new one is planned first, so that the student keeps their place in line.
  groups = state.assignment(id.assignment).suite.groups
  plan(edit state, id, groups)
  if id.number > 1 {
    plan(edit state, SubmissionId { ..id, number: id.number - 1 }, groups)
  }

  if id.number > feedback_window {
    too_old = SubmissionId { ..id, number: id.number - feedback_window }
    stop_feedback(edit state, too_old)
    plan(edit state, too_old, groups)
  }
}

// Queues what an assignment's submissions need, now that its suite has changed.
pub fn plan_after_correction(edit state: State, assignment: AssignmentId) {
  claim has_same_work(state, old state)
  claim if (old state).queue.is_lined_up() { state.queue.is_lined_up() }
  claim identical(state.assignments, old state.assignments)
  claim if is_queued_but_for(old state, assignment) { is_queued(state) }

  end_rests(edit state.queue, assignment)
  current = state.assignment(assignment).suite
  students = state.standings.all().under(assignment).keys()
  for done, (_, student) in students {
    invariant has_same_work(state, old state)
      and identical(state.assignments, old state.assignments)
    invariant if is_queued_but_for(old state, assignment) { is_queued_but_for(state, assignment) }
    invariant every id: SubmissionId {
      if id.assignment == assignment
          and is_recent(state, id)
          and students[..done].has((assignment, id.student)) {
        is_planned(state, id, current.groups)
      }
    }

    plan_recent(edit state, assignment, student, current.groups)
    mark_changes.settle(edit state, assignment, student, current)
  }

  prove every id: SubmissionId {
    if id.assignment == assignment and is_recent(state, id) {
      students.has((assignment, id.student)) and is_planned(state, id, current.groups)
    }
  }
}

// A correction may also be the cure for a breakdown, so it ends every rest.
fn end_rests(edit queue: Queue, assignment: AssignmentId) {
  claim has_same_lanes(queue, old queue)
  claim if (old queue).is_lined_up() { queue.is_lined_up() }

  for id in queue.broken(assignment) {
    if queue.is_resting(id) and queue.get(id) is some(task) {
      queue.put(id, Task { ..task, stage: :waiting })
    }
  }
}

// A student's older submissions have nothing left to run, whatever the suite is.
fn plan_recent(edit state: State, assignment: AssignmentId, student: Str, groups: Groups) {
  claim if (old state).queue.is_lined_up() { state.queue.is_lined_up() }
  claim has_same_work(state, old state) and identical(state.assignments, old state.assignments)
  claim every id: SubmissionId {
    if id.assignment == assignment and id.student == student and is_recent(state, id) {
      is_planned(state, id, groups)
    } else {
      is_untouched(state, old state, id)
    }
  }

  latest = state.submitted(assignment, student)
  for number in max(latest - feedback_window + 1, 1)..latest + 1 {
    invariant has_same_work(state, old state)
      and identical(state.assignments, old state.assignments)
    invariant every id: SubmissionId {
      if id.assignment == assignment
          and id.student == student
          and is_recent(state, id)
          and id.number < number {
        is_planned(state, id, groups)
      } else {
        is_untouched(state, old state, id)
      }
    }

    plan(edit state, SubmissionId { assignment, student, number }, groups)
  }
}

// Brings a submission's tasks up to date. Call it after any change to what the submission needs.
pub fn plan(edit state: State, id: SubmissionId, groups: Groups) {
  claim has_same_work(state, old state)
  claim if (old state).queue.is_lined_up() { state.queue.is_lined_up() }
  claim is_planned(state, id, groups)
  claim changes_only(state, old state, id)
  claim if is_visible_planned(old state, id, groups)
      and not (old state).queue.waits_ahead_of_hidden(task_of(id, true)) {
    state.queue.looks_like(old state.queue)
      and state.feedback_ended.row(id) == (old state).feedback_ended.row(id)
  }

  Submission { sent_at, results, .. } = state.submission(id)
  (counts, awaits_feedback) = (state.counts(id), state.awaits_feedback(id))
  for part in Part.all {
    var lane = lane_for(part, counts, awaits_feedback)
    if lane is some(wanted) and tests_to_run(groups, results, part).is_empty() {
      if wanted == :feedback { stop_feedback(edit state, id) }
      lane = none
    }

    schedule(edit state.queue, TaskId(id, part), sent_at, lane)
  }
}

// A replaced submission still gets its feedback, but can't affect a mark, so that's all it gets.
table lane_for(part: Part, counts: Bool, awaits_feedback: Bool) -> Lane? {
  :visible | _     | true  => :feedback
  :visible | true  | false => :regrade
  :hidden  | true  | _     => :hidden
  _        | false | _     => none
}

fn stop_feedback(edit state: State, id: SubmissionId) { state.feedback_ended.put(id, ()) }

// `lane` is none if there's nothing to run.
fn schedule(edit queue: Queue, id: TaskId, sent_at: Moment, lane: Lane?) {
  task = queue.get(id)
  if task?.stage is some(:running(_)) { return }  // It's planned again when its job ends.

  match lane {
    some(wanted) =>
      queue.put(id, Task { ..(task else Task { sent_at, lane: wanted }), lane: wanted })
    none => queue.remove(id)
  }
}
