// The terms that dispatch.stet's claims use, and proofs of what must never happen. None of it runs.
part of dispatch

// The same submissions are there, with the same results, and the same ones count.
spec fn has_same_work(after: State, before: State) -> Bool {
  (every id: SubmissionId {
    (later, earlier) = (after.submissions.row(id), before.submissions.row(id))
    later?.sent_at == earlier?.sent_at and identical(later?.results, earlier?.results)
  })
    and every key: (AssignmentId, Text) {
      after.standings.row(key)?.latest == before.standings.row(key)?.latest
    }
}
