// The terms that work.stet's claims use. None of it runs. They don't ask access.stet who may see
// what, or a mistake there would change the rules too.
part of work

spec fn Asked.submission(self, number: Int) -> SubmissionId? {
  SubmissionId {
    assignment: AssignmentId { course: @course, name: @assignment },
    student: try @owner,
    number,
  }
}

// A student can always read their own work, and so can their instructors. Nobody else can.
spec fn may_read(state: State, reader: Text, id: SubmissionId) -> Bool {
  state.assignments.row(id.assignment) is not none
    and state.people.row((id.assignment.course, id.student)) is not none
    and (reader == id.student
      or state.people.row((id.assignment.course, reader))?.role == :instructor)
}

spec fn may_be_shown(state: State, asked: Asked, number: Int) -> Bool {
  asked.submission(number) is some(id)
    and may_read(state, asked.reader, id)
    and state.submissions.row(id) is not none
}

spec fn lists_all(reply: Receipts, state: State, assignment: AssignmentId, student: Text) -> Bool {
  reply.submissions.size == state.submitted(assignment, student)
    and every at in 0..reply.submissions.size {
      Receipt { number, sent_at, counts } = reply.submissions[at]
      number == at + 1
        and state.submissions.row(SubmissionId { assignment, student, number })?.sent_at == sent_at
        and counts == (number == reply.submissions.size)
    }
}

spec fn scope_for(state: State, reader: Text, assignment: AssignmentId) -> Scope {
  is_instructor = state.people.row((assignment.course, reader))?.role == :instructor
  if is_instructor or state.has_released_to(assignment, reader) { :all } else { :visible }
}

// The reply is the submission's sheet under the current suite, with what each test printed.
pub spec fn is_true_of(
  reply: SubmissionReply,
  state: State,
  id: SubmissionId,
  scope: Scope,
) -> Bool {
  state.assignments.row(id.assignment) is some(assignment)
    and state.submissions.row(id) is some(submission)
    and reply.number == id.number
    and reply.sent_at == submission.sent_at
    and reply.counts
      == ((state.standings.row((id.assignment, id.student))?.latest else 0) == id.number)
    and (reply.progress == :replaced)
      == (reply.progress != :done and not reply.counts and not state.awaits_feedback(id))
    and sheets.sheet(assignment.suite.groups, submission.results, scope) returns _
    and shows_sheet(
      reply,
      sheets.sheet(assignment.suite.groups, submission.results, scope),
      state,
      id,
    )
}

spec fn shows_sheet(reply: SubmissionReply, sheet: Sheet, state: State, id: SubmissionId) -> Bool {
  lines = sheet.groups.filter(group => not group.tests.is_empty())
  reply.mark == sheet.mark
    and (reply.progress == :done) == (every group in sheet.groups {
      every line in group.tests { line.outcome != :pending }
    })
    and reply.groups.size == lines.size
    and every at in 0..lines.size { shows_group(reply.groups[at], lines[at], state, id) }
}

spec fn shows_group(reply: GroupReply, group: GroupLine, state: State, id: SubmissionId) -> Bool {
  reply.name == group.name
    and reply.outcome == group.outcome
    and reply.tests.size == group.tests.size
    and every at in 0..group.tests.size {
      (shown, line) = (reply.tests[at], group.tests[at])
      shown.name == line.name
        and shown.hidden == line.is_hidden
        and shown.outcome == line.outcome
        and shown.output
          == if line.outcome is :passed | :failed {
            state.outputs.row((id, line.name))
          } else {
            none
          }
    }
}
