// Proves that the replies about submissions give nothing away. Nothing calls this code.
import error
import ./grading { agree_on_visible }
import ./sheets
import ./state { AssignmentId, State, SubmissionId }
import ./suite { Groups }
import ./work { Asked, Receipts, SourceReply, SubmissionReply }

// Every GET that can show a student anything about a submission. Add a case for each new one.
pub type Get = receipts | results(number: Int) | source(number: Int)

type Answer =
  | receipts(Receipts)
  | results(SubmissionReply)
  | source(SourceReply)
  | refused(error.Error)

fn answer(state: State, asked: Asked, get: Get) -> Answer {
  match get {
    :receipts => :receipts(work.receipts(state, asked) catch e { return :refused(e) })
    :results(number) => :results(work.results(state, asked, number) catch e { return :refused(e) })
    :source(number) => :source(work.source(state, asked, number) catch e { return :refused(e) })
  }
}

// The two states agree on what the student may know. They can differ in everything else: hidden
// results and outputs, marks, the queue, breakdowns, and every other student's work and extension.
pub spec fn look_alike(one: State, other: State, assignment: AssignmentId, student: Text) -> Bool {
  identical(one.people, other.people)
    and identical(one.assignments, other.assignments)
    and one.allowances.row((assignment, student)) == other.allowances.row((assignment, student))
    and one.submitted(assignment, student) == other.submitted(assignment, student)
    and every id: SubmissionId {
      if id.assignment == assignment
          and id.student == student
          and one.assignments.row(assignment) is some(found) {
        submission_looks_alike(one, other, id, found.suite.groups)
      }
    }
}

pub spec fn submission_looks_alike(
  one: State,
  other: State,
  id: SubmissionId,
  groups: Groups,
) -> Bool {
  (first, second) = (one.submissions.row(id), other.submissions.row(id))
  first?.sent_at == second?.sent_at
    and first?.may_await_feedback == second?.may_await_feedback
    and one.feedback_ended.row(id) == other.feedback_ended.row(id)
    and one.sources.row(id) == other.sources.row(id)
    and (if first is some(a) and second is some(b) {
      agree_on_visible(groups, a.results, b.results)
    })
    and every group in groups {
      every each in group.tests {
        each.is_hidden or one.outputs.row((id, each.name)) == other.outputs.row((id, each.name))
      }
    }
}

// Until results are released to them, anyone but an instructor gets the same reply or refusal from
// both states. This doesn't ask access.stet who may see what, or a mistake there would change the
// rule too.
pub fn secrets_change_no_reply(one: State, other: State, asked: Asked, get: Get) -> ProofOnly<Bool>
    fails nothing {
  claim result

  assignment = AssignmentId { course: asked.course, name: asked.assignment }
  if one.people.get((asked.course, asked.reader))?.role == :instructor { return proof_only(true) }
  if one.assignments.get(assignment)?.is_released == true
      and not one.allowance(assignment, asked.reader).is_held_back {
    return proof_only(true)
  }

  (first, second) = (answer(one, asked, get), answer(other, asked, get))
  spec alike = look_alike(one, other, assignment, asked.reader)

  // These steps take each kind of request in turn, starting with a source.
  prove if alike and get is :source(_) { identical(first, second) }

  // Then the list of submissions, and last one submission's results.
  prove if alike and get is :receipts { identical(first, second) }
  prove if alike and get is :results(_) { (first is :refused(_)) == (second is :refused(_)) }
  prove if alike and first is :results(a) and second is :results(b) { a == b } by {
    if get is :results(number) and first is :results(a) and second is :results(b) {
      same_results(one, other, SubmissionId { assignment, student: asked.reader, number }, a, b)
    }
  }

  proof_only(if look_alike(one, other, assignment, asked.reader) { identical(first, second) })
}

proof fn same_results(
  one: State,
  other: State,
  id: SubmissionId,
  first: SubmissionReply,
  second: SubmissionReply,
) {
  require look_alike(one, other, id.assignment, id.student)
  require work.is_true_of(first, one, id, :visible) and work.is_true_of(second, other, id, :visible)

  claim first == second

  if one.assignments.row(id.assignment) is some(found)
      and one.submissions.row(id) is some(a)
      and other.submissions.row(id) is some(b) {
    sheets.hidden_results_make_no_difference(found.suite.groups, a.results, b.results)
    prove first.progress == second.progress
    prove first.groups.size == second.groups.size
    sheet = sheets.sheet(found.suite.groups, a.results, :visible)
    prove every at in 0..sheet.groups.size {
      every line in sheet.groups[at].tests {
        one.outputs.row((id, line.name)) == other.outputs.row((id, line.name))
      }
    }

    prove every at in 0..first.groups.size { first.groups[at] == second.groups[at] }
  }
}
