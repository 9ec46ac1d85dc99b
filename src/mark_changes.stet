// Keeps track of whose marks each correction changed, and lists them for instructors.
import error
import json { Json }
import server/http { Request, SignedIn }
import server/verbs { Verbs }
import ./access
import ./grading
import ./state {
  AssignmentId, Correction, database, Mark, MarkChange, Standing, State, SubmissionId,
}
import ./suite { Points, Suite }

// Call this whenever a student's results or the suite have changed. Once the submission that counts
// has a mark, this compares it with the last one that it had.
pub fn settle(edit state: State, assignment: AssignmentId, student: Str, current: Suite) {
  claim identical(state, State {
    ..old state,
    standings: state.standings,
    mark_changes: state.mark_changes,
  })

  claim every key: (AssignmentId, Text) {
    state.standings.row(key)?.latest == (old state).standings.row(key)?.latest
  }

  standing = state.standings.get((assignment, student)) else panic("the student has submitted")
  submission = state.submission(SubmissionId { assignment, student, number: standing.latest })
  points = grading.mark(current.groups, submission.results) else return
  after = Mark { revision: current.revision, points }
  if standing.last_mark == after { return }

  state.standings.put((assignment, student), Standing { ..standing, last_mark: after })
  if standing.last_mark is some(before) and before.points != points {
    change = MarkChange { submission: standing.latest, before, after }
    state.mark_changes.insert((assignment, current.revision, student), change)
  }
}

pub fn add_routes(edit router: http.Router<Text>) {
  router.read("GET /courses/:course/assignments/:assignment/corrections", list)
  router.read("GET /courses/:course/assignments/:assignment/corrections/:revision", show)
}

data CorrectionReply { revision: Int, author: Text, made_at: Moment, changed_tests: List<Text> }

fn describe(revision: Int, correction: Correction) -> CorrectionReply {
  Correction { author, made_at, changed_tests } = correction
  CorrectionReply { revision, author, made_at, changed_tests }
}

data Corrections is Json { corrections: List<CorrectionReply> }

fn list(caller: SignedIn<Text>, request: Request, course: Str, assignment: Str) -> Corrections {
  database.read(request, state => {
    (id, _) = access.instructor(state, caller.id, course).assignment(state, assignment)
    Corrections {
      corrections: state.corrections.all().under(id).map(row => describe(row.key().1, row.value())),
    }
  })
}

data MarkReply { revision: Int, mark: Points }
data ChangeReply { student: Text, submission: Int, before: MarkReply, after: MarkReply }

// `changed` is complete once no student is `pending`.
data Effects is Json {
  correction: CorrectionReply,
  pending: List<Text>,
  changed: List<ChangeReply>,
}

// If more corrections come before a regrade ends, the marks in between are never worked out. The
// change then spans them all, and is listed under each.
fn show(
  caller: SignedIn<Text>,
  request: Request,
  course: Str,
  assignment: Str,
  revision: Int,
) -> Effects {
  database.read(request, state => {
    (id, _) = access.instructor(state, caller.id, course).assignment(state, assignment)
    correction = describe(revision, error.found(state.corrections.get((id, revision))))

    var changes = Map<Text, MarkChange>()
    for row in state.mark_changes.all().under(id).from((id, revision)) {
      if row.value().before.revision < revision { changes[row.key().2] = row.value() }
    }

    var effects = Effects { correction, pending: [], changed: [] }
    for (account, name) in state.students(id.course) {
      if state.standings.get((id, account))?.last_mark is some(last) and last.revision < revision {
        effects.pending.push(name)
      }

      if changes.get(account) is some(MarkChange { submission, before, after }) {
        effects.changed.push(ChangeReply {
          student: name,
          submission,
          before: reply(before),
          after: reply(after),
        })
      }
    }

    effects
  })
}

fn reply(mark: Mark) -> MarkReply { MarkReply { revision: mark.revision, mark: mark.points } }
