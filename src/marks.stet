// The routes for an assignment's marks.
import json { Json }
import server/http { Request, SignedIn }
import server/verbs { Verbs }
import ./access
import ./grading
import ./state { AssignmentId, database, State, SubmissionId }
import ./suite { Groups, Points }

pub fn add_routes(edit router: http.Router<Text>) {
  // It saves nothing, but it takes a turn among the changes.
  router.write("GET /courses/:course/assignments/:assignment/marks", list)
}

// `mark` is none while it's being worked out. A student who sent nothing has no `submission`.
data MarkReply { student: Text, submission: Int?, mark: Points? }
MarkReply is Json { writes_null = true }

// `final` means that only a correction or a later deadline could change the marks.
data Marks is Json { revision: Int, final: Bool, marks: List<MarkReply> }

fn list(caller: SignedIn<Text>, request: Request, course: Str, assignment: Str) -> Marks {
  _ = access.instructor(database.state(), caller.id, course)  // Others mustn't hold up writers.
  saved_until = wait_for_saves(caller)
  database.read(request, state => {
    (id, _) = access.instructor(state, caller.id, course).assignment(state, assignment)
    all_marks(state, id, saved_until)
  })
}

// A read doesn't see a submission that came in time and is still being saved. So this makes an
// empty change, which waits for those, and returns its time. Later reads have all that had its
// turn by then. It returns none if the store can't say, as when its disk is failing.
fn wait_for_saves(caller: SignedIn<Text>) -> Moment? {
  database.change(caller, (_, tx) => some(tx.now)) catch e {
    if e.status < 500 { fail e }
    none
  }
}

fn all_marks(state: State, id: AssignmentId, saved_until: Moment?) -> Marks {
  // Each student on the roster has a line, which is right under the current suite.
  claim if state.is_numbered() and state.assignments.row(id) is some(found) {
    students = state.students(id.course)
    result.revision == found.suite.revision
      and result.marks.size == students.size
      and every at in 0..students.size {
        result.marks[at].student == students[at].1
          and is_right(result.marks[at], state, id, found.suite.groups, students[at].0)
      }
  }

  claim if state.assignments.row(id) is some(found) {
    result.final
      == (((saved_until is some(time) and time > found.deadline + 10s) or found.is_released)
        and every each in result.marks { each.mark is not none })
  }

  found = state.assignment(id)
  marks = state.students(id.course).map(((account, name)) => {
    (submission, mark) = current_mark(state, id, found.suite.groups, account)
    MarkReply { student: name, submission, mark }
  })

  is_closed = if saved_until is some(time) { not found.is_open(time) } else { found.is_released }
  final = is_closed and marks.all(each => each.mark is not none)
  Marks { revision: found.suite.revision, final, marks }
}

// Returns the number of the submission that counts, and its mark.
fn current_mark(
  state: State,
  assignment: AssignmentId,
  groups: Groups,
  student: Str,
) -> (Int?, Points?) {
  number = state.submitted(assignment, student)
  if number == 0 { return (none, some(0)) }

  (
    number,
    grading.mark(groups, state.submission(SubmissionId { assignment, student, number }).results),
  )
}

// It's the mark of the last submission that the student sent, or 0 if they sent none. This looks at
// the submissions themselves, and not at the standing that the code trusts.
spec fn is_right(
  line: MarkReply,
  state: State,
  assignment: AssignmentId,
  groups: Groups,
  student: Text,
) -> Bool {
  (every number: Int {
    if state.submissions.row(SubmissionId { assignment, student, number }) is not none {
      line.submission is some(last) and number <= last
    }
  })
    and match line.submission {
      some(number) => state.submissions.row(SubmissionId { assignment, student, number })
          is some(found)
        and grading.is_mark(line.mark, groups, found.results)
      none => line.mark == 0
    }
}
