// The terms that planning.stet's claims use, and a proof that nobody is forgotten. None of it runs.
part of planning

// The same submissions are there, and the same ones count.
pub spec fn has_same_submissions(after: State, before: State) -> Bool {
  (every id: SubmissionId {
    after.submissions.row(id)?.sent_at == before.submissions.row(id)?.sent_at
  })
    and every key: (AssignmentId, Text) {
      after.standings.row(key)?.latest == before.standings.row(key)?.latest
    }
}

// They have the same results too.
pub spec fn has_same_work(after: State, before: State) -> Bool {
  has_same_submissions(after, before) and after.has_same_large_rows(before)
}

// ## The queue has a task for everything that's due

pub spec fn is_queued(state: State) -> Bool {
  every id: SubmissionId { is_up_to_date(state, id) }
}

// The same, except for the submissions that a correction to this assignment can affect.
spec fn is_queued_but_for(state: State, assignment: AssignmentId) -> Bool {
  every id: SubmissionId {
    if id.assignment == assignment and is_recent(state, id) {
      state.submissions.row(id) is not none
    } else {
      is_up_to_date(state, id)
    }
  }
}

spec fn is_up_to_date(state: State, id: SubmissionId) -> Bool {
  if state.submissions.row(id) is not none {
    state.assignments.row(id.assignment) is some(assignment)
      and is_planned(state, id, assignment.suite.groups)
      and (is_recent(state, id) or not state.awaits_feedback(id))
  } else {
    state.queue.task(task_of(id, false)) is none and state.queue.task(task_of(id, true)) is none
  }
}

// It's one of its student's five newest.
spec fn is_recent(state: State, id: SubmissionId) -> Bool {
  latest = state.submitted(id.assignment, id.student)
  1 <= id.number <= latest and latest - id.number < 5
}

// Each of its two tasks is in the right lane if it has tests to run, and isn't there if it hasn't.
spec fn is_planned(state: State, id: SubmissionId, groups: Groups) -> Bool {
  Submission { results, .. } = state.submissions.row(id) else return false
  hidden: Lane? = if state.counts(id) and grading.has_due(groups, results, :hidden) {
    :hidden
  } else {
    none
  }

  is_visible_planned(state, id, groups)
    and is_running_or_in(state.queue.task(task_of(id, true)), hidden)
}

pub spec fn is_visible_planned(state: State, id: SubmissionId, groups: Groups) -> Bool {
  Submission { results, .. } = state.submissions.row(id) else return false
  awaits_feedback = state.awaits_feedback(id)
  task = state.queue.task(task_of(id, false))
  if not grading.has_due(groups, results, :visible) {
    return not awaits_feedback and is_running_or_in(task, none)
  }

  if awaits_feedback { return is_running_or_in(task, :feedback) }
  is_running_or_in(task, if state.counts(id) { :regrade } else { none })
}

spec fn task_of(submission: SubmissionId, is_hidden: Bool) -> TaskId {
  TaskId { submission, is_hidden }
}

spec fn is_running(task: Task?) -> Bool { task?.stage is some(:running(_)) }

spec fn is_running_or_in(task: Task?, lane: Lane?) -> Bool {
  is_running(task) or task?.lane == lane
}

// Only this submission's tasks have changed, and it may have stopped waiting for feedback.
spec fn changes_only(after: State, before: State, id: SubmissionId) -> Bool {
  identical(after.assignments, before.assignments)
    and identical(after.standings, before.standings)
    and identical(after.submissions, before.submissions)
    and after.feedback_ended.differs_only_at(before.feedback_ended, id)
    and (not after.awaits_feedback(id) or before.awaits_feedback(id))
    and every other: TaskId {
      other.submission == id or identical(after.queue.task(other), before.queue.task(other))
    }
}

spec fn is_untouched(after: State, before: State, id: SubmissionId) -> Bool {
  identical(after.submissions.row(id), before.submissions.row(id))
    and after.awaits_feedback(id) == before.awaits_feedback(id)
    and identical(after.queue.task(task_of(id, false)), before.queue.task(task_of(id, false)))
    and identical(after.queue.task(task_of(id, true)), before.queue.task(task_of(id, true)))
}

pub spec fn has_same_lanes(after: Queue, before: Queue) -> Bool {
  every id: TaskId {
    after.task(id)?.lane == before.task(id)?.lane
      and is_running(after.task(id)) == is_running(before.task(id))
  }
}

// Once the queue has no task for the submission that counts, it has a mark.
pub proof fn nobody_is_forgotten(state: State, id: SubmissionId, groups: Groups, results: Results) {
  require is_queued(state) and state.counts(id)
  require state.assignments.row(id.assignment) is some(assignment)
    and assignment.suite.groups == groups
  require state.submissions.row(id) is some(submission) and identical(submission.results, results)
  require every task: TaskId { task.submission != id or state.queue.task(task) is none }

  claim grading.mark(groups, results) is not none

  grading.nothing_due_means_a_mark(grading.mark(groups, results), groups, results)
}
