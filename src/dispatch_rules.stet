// The terms that dispatch.stet's claims use. None of it runs.
part of dispatch

spec fn may_claim(state: State, runner: Text, now: Moment) -> Bool {
  is_paused = state.paused_runners.row(runner) is some(until) and now < until
  not is_paused and state.queue.held_by(runner, now).size < 16
}

// The job has the current version of each test that's due, and nothing else.
spec fn has_all_due(job: Job, state: State, id: TaskId) -> Bool {
  groups = state.assignments.row(id.submission.assignment)?.suite.groups else return false
  results = state.submissions.row(id.submission)?.results else return false
  part: Part = if id.is_hidden { :hidden } else { :visible }
  (every at in 0..groups.size {
    every each in groups[at].tests {
      not grading.is_due(groups, results, part, at, each) or job.versions.has(each.name)
    }
  })
    and every name, version in job.versions {
      any at in 0..groups.size {
        any each in groups[at].tests {
          grading.is_due(groups, results, part, at, each)
            and each.name == name
            and each.version == version
        }
      }
    }
}

// No student could tell the two states apart, by a reply or by the order of visible jobs.
spec fn is_unnoticed(after: State, before: State) -> Bool {
  after.queue.looks_like(before.queue) and every assignment: AssignmentId {
    every student: Text { privacy.look_alike(before, after, assignment, student) }
  }
}
