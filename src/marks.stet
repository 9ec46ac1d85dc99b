// The routes for an assignment's marks.
import json { Json }
import server/http { Request, SignedIn }
import server/verbs { Verbs }
import ./access
import ./deadlines
import ./grading
import ./state { AssignmentId, database, State, SubmissionId }
import ./suite { Groups, Points }

pub fn add_routes(edit router: http.Router<Text>) {
  // It may save that the assignment is closed, to everyone or to some students.
  router.write("GET /courses/:course/assignments/:assignment/marks", list)
}

// `mark` is none while it's being worked out. A student who sent nothing has no `submission`.
data MarkReply { student: Text, submission: Int?, mark: Points?, final: Bool, released: Bool }
MarkReply is Json { writes_null = true }

// `final` means that only a correction or moving a deadline could change the marks.
data Marks is Json { revision: Int, final: Bool, marks: List<MarkReply> }

fn list(caller: SignedIn<Text>, request: Request, course: Str, assignment: Str) -> Marks {
  _ = access.instructor(database.state(), caller.id, course)  // Others mustn't hold up writers.
  try_to_close(caller, course, assignment)
  database.read(request, state => {
    (id, _) = access.instructor(state, caller.id, course).assignment(state, assignment)
    all_marks(state, id)
  })
}

// The clock can't show that marks are final, since it can be set back, and a read doesn't see a
// submission that's still being saved. So this saves that no more can be. If the store can't, as
// when its disk is failing, the marks are still listed.
fn try_to_close(caller: SignedIn<Text>, course: Str, assignment: Str) {
  database.change(caller, (state, tx) => {
    (id, _) = access.instructor(state, tx.user_id, course).assignment(state, assignment)
    tx.allow_when_full()
    deadlines.close_if_over(edit state, id, tx.now)
  }) catch e {
    if e.status < 500 { fail e }
  }
}

fn all_marks(state: State, id: AssignmentId) -> Marks {
  // Each student on the roster has a line, which is right under the current suite.
  claim if state.is_numbered() and state.assignments.row(id) is some(found) {
    students = state.students(id.course)
    result.revision == found.suite.revision
      and result.marks.size == students.size
      and every at in 0..students.size {
        result.marks[at].student == students[at].1
          and is_right(result.marks[at], state, id, found.suite.groups, students[at].0)
      }
  }

  claim if state.assignments.row(id) is not none {
    students = state.students(id.course)
    result.marks.size == students.size and every at in 0..students.size {
      line = result.marks[at]
      line.final == (line.mark is not none and state.has_ended_for(id, students[at].0))
        and line.released == state.has_released_to(id, students[at].0)
    }
  }

  claim if state.assignments.row(id) is some(found) {
    result.final
      == ((found.is_closed or found.is_released)
        and every each in result.marks { each.mark is not none and each.final })
  }

  found = state.assignment(id)
  marks = state.students(id.course).map(((account, name)) => {
    (submission, mark) = current_mark(state, id, found.suite.groups, account)
    allowance = state.allowance(id, account)
    final = mark is not none and deadlines.is_closed_to(found, allowance)
    released = deadlines.is_released_to(found, allowance)
    MarkReply { student: name, submission, mark, final, released }
  })

  final = deadlines.is_closed_to_class(found) and marks.all(each => each.final)
  Marks { revision: found.suite.revision, final, marks }
}

// Returns the number of the submission that counts, and its mark.
fn current_mark(
  state: State,
  assignment: AssignmentId,
  groups: Groups,
  student: Str,
) -> (Int?, Points?) {
  number = state.submitted(assignment, student)
  if number == 0 { return (none, some(0)) }

  (
    number,
    grading.mark(groups, state.submission(SubmissionId { assignment, student, number }).results),
  )
}

// It's the mark of the last submission that the student sent, or 0 if they sent none. This looks at
// the submissions themselves, and not at the standing that the code trusts.
spec fn is_right(
  line: MarkReply,
  state: State,
  assignment: AssignmentId,
  groups: Groups,
  student: Text,
) -> Bool {
  (every number: Int {
    if state.submissions.row(SubmissionId { assignment, student, number }) is not none {
      line.submission is some(last) and number <= last
    }
  })
    and match line.submission {
      some(number) => state.submissions.row(SubmissionId { assignment, student, number })
          is some(found)
        and grading.is_mark(line.mark, groups, found.results)
      none => line.mark == 0
    }
}
