// The terms that dispatch.stet's claims use, and proofs of what must never happen. None of it runs.
part of dispatch

// The same submissions are there, and the same ones count.
spec fn has_same_submissions(after: State, before: State) -> Bool {
  (every id: SubmissionId {
    after.submissions.row(id)?.sent_at == before.submissions.row(id)?.sent_at
  })
    and every key: (AssignmentId, Text) {
      after.standings.row(key)?.latest == before.standings.row(key)?.latest
    }
}

// They have the same results too.
spec fn has_same_work(after: State, before: State) -> Bool {
  has_same_submissions(after, before)
    and identical(after.outputs, before.outputs)
    and every id: SubmissionId {
      identical(after.submissions.row(id)?.results, before.submissions.row(id)?.results)
    }
}

spec fn result_of(state: State, id: SubmissionId, name: Text) -> Result? {
  (try state.submissions.row(id)).results.get(name)
}

spec fn is_from_report(
  after: State,
  before: State,
  held: HeldJob,
  reported: Reports,
  name: Text,
) -> Bool {
  id = held.task_id.submission
  is_reported(
    result_of(after, id, name),
    result_of(before, id, name),
    after.outputs.row((id, name)),
    held.job,
    reported,
    name,
  )
}

// `later` is the first result for the version that's in the job, and is what the runner said.
spec fn is_reported(
  later: Result?,
  earlier: Result?,
  output: Text?,
  job: Job,
  reported: Reports,
  name: Text,
) -> Bool {
  later is some(found)
    and reported.get(name) is some(report)
    and job.versions.get(name) == found.version
    and earlier?.version != found.version
    and report.verdict == (if found.verdict == :passed { :passed } else { :failed })
    and output == output_of(report)
}
