// The routes by which students submit, and by which they and their instructors read the results.
import error
import json { Json }
import server/http { Created, Reply, Request, Response, SignedIn }
import server/verbs { Verbs }
import ./access
import ./deadlines
import ./planning { is_queued }
import ./state { AssignmentId, database, Standing, State, Submission, SubmissionId }
import ./work { Asked, Receipt, Receipts, SourceReply, SubmissionReply }

// A quota for each student and assignment.
const max_submissions = 500

// JSON can take six bytes to write one. The time limit is the usual one, but a route that sets it
// gets a far larger pool of slots. In a rush the usual 512 fill with writers who wait their turn,
// and a submission that had to wait for a slot would seem to have arrived later than it did.
const for_submitting = http.Options { max_body: 1_600_000, time_limit: 30s }

pub fn add_routes(edit router: http.Router<Text>) {
  router.with(for_submitting, group => {
    group.write("POST /courses/:course/assignments/:assignment/submissions", submit)
  })

  router.read("GET /courses/:course/assignments/:assignment/submissions/:student", list)
  router.read("GET /courses/:course/assignments/:assignment/submissions/:student/:number", show)
  router.read(
    "GET /courses/:course/assignments/:assignment/submissions/:student/:number/source",
    show_source,
  )
}

type Source = Text where it.size <= 262_144, "can be at most 262,144 bytes"
data NewSubmission is Json { source: Source }

// The handler starts once the whole request is here. It reads the clock before it parses the body.
fn submit(
  caller: SignedIn<Text>,
  request: Request,
  course: Str,
  assignment: Str,
  body: http.Later<NewSubmission>,
) -> Response {
  arrived_at = Clock.now()
  new = body.read()
  database.write(request, caller, (state, tx) => {
    (id, _) = access.student(state, tx.user_id, course).assignment(state, assignment)
    Created(accept(edit state, id, tx.user_id, new.source, arrived_at, tx.now)).respond()
  })
}

// Saves a submission whose turn has come `now`, or else refuses it.
fn accept(
  edit state: State,
  assignment: AssignmentId,
  student: Str,
  source: Str,
  arrived_at: Moment,
  now: Moment,
) -> Receipt {
  claim if (old state).own_deadline(assignment, student) is some(deadline) {
    succeeds
      == (arrived_at <= deadline + 5s
        and now <= deadline + 10s
        and not (old state).has_ended_for(assignment, student)
        and (old state).submitted(assignment, student) < 500)
  }

  claim if succeeds {
    id = SubmissionId { assignment, student, number: result.number }
    state.submissions.row(id)?.sent_at == result.sent_at
      and result.sent_at == arrived_at.round_down(1ms)
  }

  (found, allowance) = (state.assignment(assignment), state.allowance(assignment, student))
  if deadlines.is_late(found, allowance, arrived_at, now) {
    fail error.conflict("The deadline has passed.", code: "closed")
  }

  if state.submitted(assignment, student) >= max_submissions {
    fail error.conflict("You can submit {max_submissions} times.", code: "too_many")
  }

  sent_at = arrived_at.round_down(1ms)  // like every other time that's saved
  id = add_submission(edit state, assignment, student, source, sent_at)
  Receipt { number: id.number, sent_at, counts: true }
}

// Saves a student's next submission, which takes over from their last as the one that counts.
pub fn add_submission(
  edit state: State,
  assignment: AssignmentId,
  student: Str,
  source: Str,
  sent_at: Moment,
) -> SubmissionId {
  claim result.assignment == assignment and result.student == student and state.counts(result)
  claim state.sources.row(result) is some(saved) and saved == source
  claim if (old state).is_numbered() and is_queued(old state) { is_queued(state) }

  id = SubmissionId { assignment, student, number: state.submitted(assignment, student) + 1 }
  state.submissions.insert(id, Submission { sent_at })
  state.sources.insert(id, source)
  state.standings.put((assignment, student), Standing { latest: id.number })
  planning.plan_after_submission(edit state, id)
  id
}

// Each GET only passes its inputs to work.stet, which privacy.stet's proof covers, so put any new
// logic there.
fn list(
  caller: SignedIn<Text>,
  request: Request,
  course: Str,
  assignment: Str,
  student: Str,
) -> Receipts {
  asked = Asked { reader: caller.id, course, assignment, owner: account_named(student) }
  database.read(request, state => work.receipts(state, asked))
}

fn show(
  caller: SignedIn<Text>,
  request: Request,
  course: Str,
  assignment: Str,
  student: Str,
  number: Int,
) -> SubmissionReply {
  asked = Asked { reader: caller.id, course, assignment, owner: account_named(student) }
  database.read(request, state => work.results(state, asked, number))
}

fn show_source(
  caller: SignedIn<Text>,
  request: Request,
  course: Str,
  assignment: Str,
  student: Str,
  number: Int,
) -> SourceReply {
  asked = Asked { reader: caller.id, course, assignment, owner: account_named(student) }
  database.read(request, state => work.source(state, asked, number))
}

fn account_named(name: Str) -> Text? { database.members().by_name(name)?.id }
