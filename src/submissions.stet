// The routes by which students submit, and by which they and their instructors read the results.
import error
import json { Json }
import server/http { Created, Reply, Request, Response, SignedIn }
import server/verbs { Verbs }
import ./access
import ./dispatch
import ./state { database }
import ./work { Asked, Receipt, Receipts, SourceReply, SubmissionReply }

// A quota for each student and assignment.
const max_submissions = 500

// JSON can take six bytes to write one.
const large_body = http.Options { max_body: 1_600_000 }

pub fn add_routes(edit router: http.Router<Text>) {
  router.with(large_body, group => {
    group.write("POST /courses/:course/assignments/:assignment/submissions", submit)
  })

  router.read("GET /courses/:course/assignments/:assignment/submissions/:student", list)
  router.read("GET /courses/:course/assignments/:assignment/submissions/:student/:number", show)
  router.read(
    "GET /courses/:course/assignments/:assignment/submissions/:student/:number/source",
    show_source,
  )
}

type Source = Text where it.size <= 262_144, "can be at most 262,144 bytes"
data NewSubmission is Json { source: Source }

fn submit(
  caller: SignedIn<Text>,
  request: Request,
  course: Str,
  assignment: Str,
  new: NewSubmission,
) -> Response {
  database.write(request, caller, (state, tx) => {
    (assignment_id, found) = access.student(state, tx.user_id, course).assignment(state, assignment)
    if not found.is_open(tx.now) {
      fail error.conflict("The deadline has passed.", code: "closed")
    }

    if state.submitted(assignment_id, tx.user_id) >= max_submissions {
      fail error.conflict("You can submit {max_submissions} times.", code: "too_many")
    }

    id = dispatch.add_submission(edit state, assignment_id, tx.user_id, new.source, tx.now)
    Created(Receipt { number: id.number, sent_at: tx.now, counts: true }).respond()
  })
}

// Each GET only passes its inputs to work.stet, which privacy.stet's proof covers, so put any new
// logic there.
fn list(
  caller: SignedIn<Text>,
  request: Request,
  course: Str,
  assignment: Str,
  student: Str,
) -> Receipts {
  asked = Asked { reader: caller.id, course, assignment, owner: account_named(student) }
  database.read(request, state => work.receipts(state, asked))
}

fn show(
  caller: SignedIn<Text>,
  request: Request,
  course: Str,
  assignment: Str,
  student: Str,
  number: Int,
) -> SubmissionReply {
  asked = Asked { reader: caller.id, course, assignment, owner: account_named(student) }
  database.read(request, state => work.results(state, asked, number))
}

fn show_source(
  caller: SignedIn<Text>,
  request: Request,
  course: Str,
  assignment: Str,
  student: Str,
  number: Int,
) -> SourceReply {
  asked = Asked { reader: caller.id, course, assignment, owner: account_named(student) }
  database.read(request, state => work.source(state, asked, number))
}

fn account_named(name: Str) -> Text? { database.members().by_name(name)?.id }
