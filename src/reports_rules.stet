// The terms that reports.stet's claims use. None of it runs.
part of reports

spec fn result_of(state: State, id: SubmissionId, name: Text) -> Result? {
  (try state.submissions.row(id)).results.get(name)
}

// A result only changes to a verdict that the runner gave, so a breakdown changes none. And no
// verdict that's still wanted is lost.
pub spec fn has_just_the_verdicts(
  after: State,
  before: State,
  held: HeldJob,
  reported: Reports,
) -> Bool {
  graded = held.task_id.submission
  groups = before.assignments.row(graded.assignment)?.suite.groups else return false
  (every id: SubmissionId {
    every name: Text {
      (later, earlier) = (result_of(after, id, name), result_of(before, id, name))
      later == earlier
        or (id == graded
          and is_reported(later, earlier, after.outputs.row((id, name)), held.job, reported, name))
    }
  })
    and every group in groups {
      every each in group.tests {
        if held.job.versions.get(each.name) == each.version
            and each.is_hidden == held.task_id.is_hidden
            and reported.get(each.name)?.verdict is some(:passed | :failed) {
          result_of(after, graded, each.name)?.version == each.version
        }
      }
    }
}

// Only this submission's results and outputs have changed.
spec fn changes_only_results(after: State, before: State, id: SubmissionId) -> Bool {
  identical(after, State { ..before, submissions: after.submissions, outputs: after.outputs })
    and after.submissions.differs_only_at(before.submissions, id)
    and after.submissions.row(id) is some(later)
    and before.submissions.row(id) is some(earlier)
    and later.sent_at == earlier.sent_at
    and later.may_await_feedback == earlier.may_await_feedback
    and every key: (SubmissionId, Text) {
      key.0 == id or after.outputs.row(key) == before.outputs.row(key)
    }
}

// `later` is the first result for the version that's in the job, and is what the runner said.
spec fn is_reported(
  later: Result?,
  earlier: Result?,
  output: Text?,
  job: Job,
  reported: Reports,
  name: Text,
) -> Bool {
  later is some(found)
    and reported.get(name) is some(report)
    and job.versions.get(name) == found.version
    and earlier?.version != found.version
    and report.verdict == (if found.verdict == :passed { :passed } else { :failed })
    and output == output_of(report)
}

spec fn keeps_visible_results(after: State, before: State, id: SubmissionId) -> Bool {
  before.assignments.row(id.assignment) is some(assignment)
    and privacy.submission_looks_alike(before, after, id, assignment.suite.groups)
}
