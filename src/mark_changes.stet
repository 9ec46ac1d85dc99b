// Keeps track of whose marks each correction changed, and lists them for instructors.
import error
import json { Json }
import server/http { Request, SignedIn }
import server/verbs { Verbs }
import ./access
import ./grading
import ./state {
  AssignmentId, Correction, database, Mark, MarkChange, Standing, State, SubmissionId,
}
import ./suite { Points, Suite }

// Call this whenever a student's results or the suite have changed. Once the submission that counts
// has a mark, this compares it with the last one that it had.
pub fn settle(edit state: State, assignment: AssignmentId, student: Str, current: Suite) {
  claim identical(state, State {
    ..old state,
    standings: state.standings,
    mark_changes: state.mark_changes,
  })

  claim every key: (AssignmentId, Text) {
    state.standings.row(key)?.latest == (old state).standings.row(key)?.latest
  }

  claim state.standings.differs_only_at(old state.standings, (assignment, student))
  claim state.mark_changes.differs_only_at(
    old state.mark_changes,
    (assignment, current.revision, student),
  )
  claim is_settled(state, old state, assignment, student, current)

  standing = state.standings.get((assignment, student)) else panic("the student has submitted")
  submission = state.submission(SubmissionId { assignment, student, number: standing.latest })
  points = grading.mark(current.groups, submission.results) else return
  after = Mark { revision: current.revision, points }
  if standing.last_mark == after { return }

  state.standings.put((assignment, student), Standing { ..standing, last_mark: after })
  if standing.last_mark is some(before) and before.points != points {
    change = MarkChange { submission: standing.latest, before, after }
    state.mark_changes.insert((assignment, current.revision, student), change)
  }
}

// A mark that's known becomes the last one, and a change is saved just if it differs from that.
spec fn is_settled(
  after: State,
  before: State,
  assignment: AssignmentId,
  student: Text,
  current: Suite,
) -> Bool {
  was = before.standings.row((assignment, student)) else return false
  submission = before.submissions.row(SubmissionId { assignment, student, number: was.latest })
    else return false
  key = (assignment, current.revision, student)
  is_unlisted = after.mark_changes.row(key) == before.mark_changes.row(key)
  last_mark = after.standings.row((assignment, student))?.last_mark
  if grading.is_mark(none, current.groups, submission.results) {
    return is_unlisted and last_mark == was.last_mark
  }

  last_mark is some(later)
    and later.revision == current.revision
    and grading.is_mark(later.points, current.groups, submission.results)
    and if was.last_mark is some(earlier) and earlier.points != later.points {
      after.mark_changes.row(key)
        == MarkChange { submission: was.latest, before: earlier, after: later }
    } else {
      is_unlisted
    }
}

pub fn add_routes(edit router: http.Router<Text>) {
  router.read("GET /courses/:course/assignments/:assignment/corrections", list)
  router.read("GET /courses/:course/assignments/:assignment/corrections/:revision", show)
}

data CorrectionReply { revision: Int, author: Text, made_at: Moment, changed_tests: List<Text> }

fn describe(revision: Int, correction: Correction) -> CorrectionReply {
  Correction { author, made_at, changed_tests } = correction
  CorrectionReply { revision, author, made_at, changed_tests }
}

data Corrections is Json { corrections: List<CorrectionReply> }

fn list(caller: SignedIn<Text>, request: Request, course: Str, assignment: Str) -> Corrections {
  database.read(request, state => {
    (id, _) = access.instructor(state, caller.id, course).assignment(state, assignment)
    Corrections {
      corrections: state.corrections.all().under(id).map(row => describe(row.key().1, row.value())),
    }
  })
}

data MarkReply { revision: Int, mark: Points }
data ChangeReply { student: Text, submission: Int, before: MarkReply, after: MarkReply }

// `changed` is complete once no student is `pending`.
data Effects is Json {
  correction: CorrectionReply,
  pending: List<Text>,
  changed: List<ChangeReply>,
}

// If more corrections come before a regrade ends, the marks in between are never worked out. The
// change then spans them all, and is listed under each.
fn show(
  caller: SignedIn<Text>,
  request: Request,
  course: Str,
  assignment: Str,
  revision: Int,
) -> Effects {
  database.read(request, state => {
    (id, _) = access.instructor(state, caller.id, course).assignment(state, assignment)
    correction = describe(revision, error.found(state.corrections.get((id, revision))))

    var changes = Map<Text, MarkChange>()
    for row in state.mark_changes.all().under(id).from((id, revision)) {
      if row.value().before.revision < revision { changes[row.key().2] = row.value() }
    }

    var effects = Effects { correction, pending: [], changed: [] }
    for (account, name) in state.students(id.course) {
      if state.standings.get((id, account))?.last_mark is some(last) and last.revision < revision {
        effects.pending.push(name)
      }

      if changes.get(account) is some(MarkChange { submission, before, after }) {
        effects.changed.push(ChangeReply {
          student: name,
          submission,
          before: reply(before),
          after: reply(after),
        })
      }
    }

    effects
  })
}

fn reply(mark: Mark) -> MarkReply { MarkReply { revision: mark.revision, mark: mark.points } }
