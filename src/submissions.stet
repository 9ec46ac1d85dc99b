// The routes by which students submit, and by which they and their instructors read the results.
import error
import json { Json }
import server/http { Created, Reply, Request, Response, SignedIn }
import server/verbs { Verbs }
import ./access { Viewer }
import ./dispatch
import ./grading { Outcome }
import ./sheets { TestLine }
import ./state { AssignmentId, database, State, Submission, SubmissionId }
import ./suite { Points }

// A quota for each student and assignment.
const max_submissions = 500

// JSON can take six bytes to write one.
const large_body = http.Options { max_body: 1_600_000 }

pub fn add_routes(edit router: http.Router<Text>) {
  router.with(large_body, group => {
    group.write("POST /courses/:course/assignments/:assignment/submissions", submit)
  })

  router.read("GET /courses/:course/assignments/:assignment/submissions/:student", list)
  router.read("GET /courses/:course/assignments/:assignment/submissions/:student/:number", show)
  router.read(
    "GET /courses/:course/assignments/:assignment/submissions/:student/:number/source",
    show_source,
  )
}

type Source = Text where it.size <= 262_144, "can be at most 262,144 bytes"
data NewSubmission is Json { source: Source }
data Receipt is Json { number: Int, sent_at: Moment, counts: Bool }

fn submit(
  caller: SignedIn<Text>,
  request: Request,
  course: Str,
  assignment: Str,
  new: NewSubmission,
) -> Response {
  database.write(request, caller, (state, tx) => {
    (assignment_id, found) = access.student(state, tx.user_id, course).assignment(state, assignment)
    if not found.is_open(tx.now) {
      fail error.conflict("The deadline has passed.", code: "closed")
    }

    if state.submitted(assignment_id, tx.user_id) >= max_submissions {
      fail error.conflict("You can submit {max_submissions} times.", code: "too_many")
    }

    id = dispatch.add_submission(edit state, assignment_id, tx.user_id, new.source, tx.now)
    Created(Receipt { number: id.number, sent_at: tx.now, counts: true }).respond()
  })
}

// One student's submissions to one assignment, which `viewer` may read.
data Work { viewer: Viewer, assignment: AssignmentId, student: Text }

fn find_work(state: State, account: Str, course: Str, assignment: Str, student: Text?) -> Work {
  viewer = access.viewer(state, account, course)
  owner = error.found(student)
  viewer.check_may_read_work(owner)
  if state.role(viewer.course, owner) is none { fail error.not_found() }

  Work { viewer, assignment: viewer.assignment(state, assignment).0, student: owner }
}

fn Work.submission(self, state: State, number: Int) -> (SubmissionId, Submission) {
  id = SubmissionId { assignment: @assignment, student: @student, number }
  (id, error.found(state.submissions.get(id)))
}

fn account_named(name: Str) -> Text? { database.members().by_name(name)?.id }

data Receipts is Json { submissions: List<Receipt> }

fn list(
  caller: SignedIn<Text>,
  request: Request,
  course: Str,
  assignment: Str,
  student: Str,
) -> Receipts {
  owner = account_named(student)
  database.read(request, state => {
    work = find_work(state, caller.id, course, assignment, owner)
    var receipts = List<Receipt>()
    for number in 1..=state.submitted(work.assignment, work.student) {
      (id, submission) = work.submission(state, number)
      receipts.push(Receipt { number, sent_at: submission.sent_at, counts: state.counts(id) })
    }

    Receipts { submissions: receipts }
  })
}

data TestReply { name: Text, hidden: Bool, outcome: Outcome, output: Text? }
data GroupReply { name: Text, outcome: Outcome, tests: List<TestReply> }

// `replaced` means that the pending tests won't be run, since a later submission counts.
type Progress = grading | done | replaced

table progress(is_complete: Bool, will_be_graded: Bool) -> Progress {
  true  | _     => :done
  false | true  => :grading
  false | false => :replaced
}

data SubmissionReply is Json {
  number: Int,
  sent_at: Moment,
  counts: Bool,
  progress: Progress,
  groups: List<GroupReply>,
  mark: Points?,
}

fn show(
  caller: SignedIn<Text>,
  request: Request,
  course: Str,
  assignment: Str,
  student: Str,
  number: Int,
) -> SubmissionReply {
  owner = account_named(student)
  database.read(request, state => {
    work = find_work(state, caller.id, course, assignment, owner)
    (id, submission) = work.submission(state, number)
    found = state.assignment(id.assignment)
    scope = work.viewer.scope(found)
    will_be_graded = state.counts(id) or submission.awaits_feedback
    sheet = sheets.sheet(found.suite.groups, submission.results, scope)

    // A group of hidden tests alone would look as if it had passed.
    groups = sheet.groups.filter(group => not group.tests.is_empty()).map(group => {
      tests = group.tests.map(line => test_reply(state, id, line))
      GroupReply { name: group.name, outcome: group.outcome, tests }
    })

    SubmissionReply {
      number,
      sent_at: submission.sent_at,
      counts: state.counts(id),
      progress: progress(sheet.is_complete(), will_be_graded),
      groups,
      mark: sheet.mark,
    }
  })
}

fn test_reply(state: State, id: SubmissionId, line: TestLine) -> TestReply {
  output: Text? = if line.outcome is :passed | :failed { state.output(id, line.name) } else { none }
  TestReply { name: line.name, hidden: line.is_hidden, outcome: line.outcome, output }
}

data SourceReply is Json { source: Text }

fn show_source(
  caller: SignedIn<Text>,
  request: Request,
  course: Str,
  assignment: Str,
  student: Str,
  number: Int,
) -> SourceReply {
  owner = account_named(student)
  database.read(request, state => {
    (id, _) = find_work(state, caller.id, course, assignment, owner).submission(state, number)
    SourceReply { source: state.source(id) }
  })
}
