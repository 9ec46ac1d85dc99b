// The routes for an assignment's marks.
import json { Json }
import server/http { Request, SignedIn }
import server/verbs { Verbs }
import ./access
import ./grading
import ./state { AssignmentId, database, State, SubmissionId }
import ./suite { Groups, Points }

pub fn add_routes(edit router: http.Router<Text>) {
  router.read("GET /courses/:course/assignments/:assignment/marks", list)
}

// `mark` is none while it's being worked out. A student who sent nothing has no `submission`.
data MarkReply { student: Text, submission: Int?, mark: Points? }
MarkReply is Json { writes_null = true }

// `final` means that only a correction or a later deadline could change the marks.
data Marks is Json { revision: Int, final: Bool, marks: List<MarkReply> }

fn list(caller: SignedIn<Text>, request: Request, course: Str, assignment: Str) -> Marks {
  now = Clock.now()
  database.read(request, state => {
    (id, found) = access.instructor(state, caller.id, course).assignment(state, assignment)
    marks = state.students(id.course).map(((account, name)) => {
      (submission, mark) = current_mark(state, id, found.suite.groups, account)
      MarkReply { student: name, submission, mark }
    })

    final = not found.is_open(now) and marks.all(each => each.mark is not none)
    Marks { revision: found.suite.revision, final, marks }
  })
}

// Returns the number of the submission that counts, and its mark.
fn current_mark(
  state: State,
  assignment: AssignmentId,
  groups: Groups,
  student: Str,
) -> (Int?, Points?) {
  number = state.submitted(assignment, student)
  if number == 0 { return (none, some(0)) }

  (
    number,
    grading.mark(groups, state.submission(SubmissionId { assignment, student, number }).results),
  )
}
