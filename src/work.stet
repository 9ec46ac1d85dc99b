// The replies about a student's submissions, as functions of the stored data and the reader.
part work_rules

import error
import json { Json }
import ./access { Viewer }
import ./grading { Outcome, Scope }
import ./sheets { GroupLine, Sheet, TestLine }
import ./state { AssignmentId, State, Submission, SubmissionId }
import ./suite { Points }

// `reader` and `owner` are account ids. `owner` is none if nobody has the name that was asked for.
pub data Asked { reader: Text, course: Text, assignment: Text, owner: Text? }

// One student's submissions to one assignment, which `viewer` may read.
data Work { viewer: Viewer, assignment: AssignmentId, student: Text }

fn find_work(state: State, asked: Asked) -> Work {
  viewer = access.viewer(state, asked.reader, asked.course)
  owner = error.found(asked.owner)
  viewer.check_may_read_work(owner)
  if state.role(viewer.course, owner) is none { fail error.not_found() }

  Work { viewer, assignment: viewer.assignment(state, asked.assignment).0, student: owner }
}

fn Work.submission(self, state: State, number: Int) -> (SubmissionId, Submission) {
  id = SubmissionId { assignment: @assignment, student: @student, number }
  (id, error.found(state.submissions.get(id)))
}

pub data Receipt is Json { number: Int, sent_at: Moment, counts: Bool }
pub data Receipts is Json { submissions: List<Receipt> }

pub fn receipts(state: State, asked: Asked) -> Receipts {
  claim succeeds == (asked.submission(1) is some(id) and may_read(state, asked.reader, id))
  claim if succeeds {
    asked.submission(1) is some(id) and lists_all(result, state, id.assignment, id.student)
  }

  work = find_work(state, asked)
  submissions = List.filled_by(state.submitted(work.assignment, work.student), at => {
    id = SubmissionId { assignment: work.assignment, student: work.student, number: at + 1 }
    Receipt { number: id.number, sent_at: state.submission(id).sent_at, counts: state.counts(id) }
  })

  Receipts { submissions }
}

pub data TestReply { name: Text, hidden: Bool, outcome: Outcome, output: Text? }
pub data GroupReply { name: Text, outcome: Outcome, tests: List<TestReply> }

// `replaced` means that the pending tests won't be run, since a later submission counts.
pub type Progress = grading | done | replaced

table progress(is_complete: Bool, will_be_graded: Bool) -> Progress {
  true  | _     => :done
  false | true  => :grading
  false | false => :replaced
}

pub data SubmissionReply is Json {
  number: Int,
  sent_at: Moment,
  counts: Bool,
  progress: Progress,
  groups: List<GroupReply>,
  mark: Points?,
}

pub fn results(state: State, asked: Asked, number: Int) -> SubmissionReply {
  claim succeeds == may_be_shown(state, asked, number)
  claim if succeeds {
    asked.submission(number) is some(id)
      and is_true_of(result, state, id, scope_for(state, asked.reader, id.assignment))
  }

  work = find_work(state, asked)
  (id, submission) = work.submission(state, number)
  found = state.assignment(id.assignment)
  will_be_graded = state.counts(id) or state.awaits_feedback(id)
  scope = work.viewer.scope(found, state.allowance(id.assignment, work.viewer.account))
  sheet = sheets.sheet(found.suite.groups, submission.results, scope)

  // A group of hidden tests alone would look as if it had passed.
  groups = sheet.groups.filter(group => not group.tests.is_empty())
  SubmissionReply {
    number,
    sent_at: submission.sent_at,
    counts: state.counts(id),
    progress: progress(sheet.is_complete(), will_be_graded),
    groups: groups.map(group => group_reply(state, id, group)),
    mark: sheet.mark,
  }
}

fn group_reply(state: State, id: SubmissionId, group: GroupLine) -> GroupReply {
  claim shows_group(result, group, state, id)

  tests = group.tests.map(line => test_reply(state, id, line))
  GroupReply { name: group.name, outcome: group.outcome, tests }
}

fn test_reply(state: State, id: SubmissionId, line: TestLine) -> TestReply {
  output: Text? = if line.outcome is :passed | :failed { state.output(id, line.name) } else { none }
  TestReply { name: line.name, hidden: line.is_hidden, outcome: line.outcome, output }
}

pub data SourceReply is Json { source: Text }

pub fn source(state: State, asked: Asked, number: Int) -> SourceReply {
  claim succeeds == may_be_shown(state, asked, number)
  claim if succeeds {
    asked.submission(number) is some(id) and state.sources.row(id) == result.source
  }

  (id, _) = find_work(state, asked).submission(state, number)
  SourceReply { source: state.source(id) }
}
