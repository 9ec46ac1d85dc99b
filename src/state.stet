// The stored data, and the rules that every change to it follows.
part state_changes, state_rules

import server/saved_state { Tx }
import server/store
import ./grading { Part, Results }
import ./planning { is_queued }
import ./queue { Queue, TaskId }
import ./suite { Points, Suite }

// The name of a course, an assignment, a group or a test. It can go in a URL as it is.
pub type Name = Text
  where 1 <= it.size <= 64 and it.bytes.all(c => c is 'a'..='z' | '0'..='9' | '-' | '_'),
    "must be 1 to 64 lower-case letters, digits, hyphens or underscores"

pub type Title = Text where not it.is_blank() and it.size <= 200, "must be 1 to 200 bytes"

pub data Course { title: Title }

pub type Role = student | instructor

// An account's name never changes, so the roster keeps a copy.
pub data Person { name: Text, role: Role }

pub data PersonIndexes { account: store.Index<Text> }

pub PersonIndexes is store.Indexes<(Text, Text), Person> {
  fn add_keys(edit self, key: (Text, Text), _person: Person) { @account.add(key.1) }
}

pub data AssignmentId is Ordered { course: Text, name: Text }

// `is_closed` records that the time to save submissions has been seen to be over. Ask
// deadlines.stet what that and `is_released` mean for a student.
pub data Assignment {
  title: Title,
  deadline: Moment,
  suite: Suite,
  is_closed: Bool = false,
  is_released: Bool = false,
}

pub data AssignmentIndexes { course: store.Index<Text> }

pub AssignmentIndexes is store.Indexes<AssignmentId, Assignment> {
  fn add_keys(edit self, id: AssignmentId, _assignment: Assignment) { @course.add(id.course) }
}

// What sets one student apart from the rest of the class in an assignment.
pub data Allowance {
  extension: Moment? = none,

  // Their time has been seen to be over. This lasts until their own deadline moves.
  is_closed: Bool = false,

  // The assignment's results are released, but not to them.
  is_held_back: Bool = false,
}

// By course and account id.
pub data AllowanceIndexes { student: store.Index<(Text, Text)> }

pub AllowanceIndexes is store.Indexes<(AssignmentId, Text), Allowance> {
  fn add_keys(edit self, key: (AssignmentId, Text), _allowance: Allowance) {
    @student.add((key.0.course, key.1))
  }
}

// `changed_tests` are those that got a new version.
pub data Correction { author: Text, made_at: Moment, changed_tests: List<Text> }

// A student's submissions to an assignment are numbered from 1. `student` is an account id.
pub data SubmissionId is Ordered { assignment: AssignmentId, student: Text, number: Int }

// `may_await_feedback` is only false in rows that were saved before there was a `feedback_ended`.
// Ask `State.awaits_feedback`, which looks at both.
pub data Submission { sent_at: Moment, results: Results = Map(), may_await_feedback: Bool = true }

pub Submission is store.Row { may_await_feedback as "awaits_feedback" }

// A submission's mark under one revision of the suite.
pub data Mark { revision: Int, points: Points }

pub data MarkChange { submission: Int, before: Mark, after: Mark }

// Where a student stands in an assignment. Their `latest` submission is the one that counts.
// `last_mark` is only kept to tell what a correction changed, and may be out of date.
pub data Standing { latest: Int, last_mark: Mark? = none }

pub data StandingIndexes { student: store.Index<Text> }

pub StandingIndexes is store.Indexes<(AssignmentId, Text), Standing> {
  fn add_keys(edit self, key: (AssignmentId, Text), _standing: Standing) { @student.add(key.1) }
}

// Lets someone choose a new password. `maker` is the account id of one of the course's instructors,
// or of the admin if it has no `course`. Only the code's hash is saved.
pub data ResetCode { hash: [u8; 32], course: Text?, maker: Text, expires_at: Moment }

// An instructor's code, by course and account id, for both its student and its maker.
pub data ResetCodeIndexes { person: store.Index<(Text, Text)> }

pub ResetCodeIndexes is store.Indexes<Text, ResetCode> {
  fn add_keys(edit self, student: Text, code: ResetCode) {
    course = code.course else return
    @person.add((course, student))
    @person.add((course, code.maker))
  }
}

pub type State {
  pub courses: store.Table<Text, Course> = store.Table(),

  // By course and account id.
  pub people: store.Table<(Text, Text), Person, store.InMemory, PersonIndexes> = store.Table(),
  pub assignments: store.Table<AssignmentId, Assignment, store.InMemory, AssignmentIndexes> =
    store.Table(),

  // By assignment and student. Only those who have ever had an extension have a row.
  pub allowances: store.Table<(AssignmentId, Text), Allowance, store.InMemory, AllowanceIndexes> =
    store.Table(),

  // Every version of every test, by assignment, name and version.
  pub scripts: store.Table<(AssignmentId, Text, Int), Text, store.OnDisk> = store.Table(),

  // By assignment, and the revision that it made.
  pub corrections: store.Table<(AssignmentId, Int), Correction> = store.Table(),

  // By assignment, the revision of the new mark, and student.
  pub mark_changes: store.Table<(AssignmentId, Int, Text), MarkChange> = store.Table(),

  // By assignment and student.
  pub standings: store.Table<(AssignmentId, Text), Standing, store.InMemory, StandingIndexes> =
    store.Table(),
  pub submissions: store.Table<SubmissionId, Submission> = store.Table(),
  pub sources: store.Table<SubmissionId, Text, store.OnDisk> = store.Table(),

  // The submissions that no longer wait for feedback. A correction can add thousands at once, so
  // this is kept apart from their results, which would all be written again.
  pub feedback_ended: store.Table<SubmissionId, ()> = store.Table(),

  // What was printed for each result, by submission and test.
  pub outputs: store.Table<(SubmissionId, Text), Text, store.OnDisk> = store.Table(),
  pub queue: Queue = Queue(),

  // When each runner that has reported a breakdown may claim again.
  pub paused_runners: store.Table<Text, Moment> = store.Table(),

  // By account id, so a newer code replaces the last.
  pub reset_codes: store.Table<Text, ResetCode, store.InMemory, ResetCodeIndexes> = store.Table(),
}

pub State is store.Tables

pub fn State.role(self, course: Str, account: Str) -> Role? { @people.get((course, account))?.role }

// The account id and the name of each of a course's students, in order of name.
pub fn State.students(self, course: Str) -> List<(Text, Text)> {
  claim every (account, name) in result {
    @people.row((course, account)) == Person { name, role: :student }
  }

  claim every account: Text {
    if @people.row((course, account)) is some(person) and person.role == :student {
      result.has((account, person.name))
    }
  }

  roster = @people.all().under(course).to_list()
  people = roster.filter(((_, person)) => person.role == :student)
  named = people.map((((_, account), person)) => (account, person.name))
  prove every account: Text {
    if @people.row((course, account)) is some(person) and person.role == :student {
      roster.has(((course, account), person))
        and people.has(((course, account), person))
        and named.has((account, person.name))
    }
  }

  named.sorted_by(((_, name)) => name[..])
}

// For an id that came from a stored row, or that has just been checked.
pub fn State.assignment(self, id: AssignmentId) -> Assignment {
  @assignments.get(id) else panic("an assignment is never removed")
}

pub fn State.allowance(self, id: AssignmentId, student: Str) -> Allowance {
  @allowances.get((id, student)) else Allowance {}
}

pub fn State.script(self, id: AssignmentId, name: Str, version: Int) -> Text {
  @scripts.get((id, name, version)) else panic("a script is saved with its version")
}

pub fn State.submission(self, id: SubmissionId) -> Submission {
  @submissions.get(id) else panic("a submission is never removed")
}

pub fn State.source(self, id: SubmissionId) -> Text {
  @sources.get(id) else panic("a source is saved with its submission")
}

// How many times a student has submitted.
pub fn State.submitted(self, assignment: AssignmentId, student: Str) -> Int {
  @standings.get((assignment, student))?.latest else 0
}

pub fn State.counts(self, id: SubmissionId) -> Bool {
  @submitted(id.assignment, id.student) == id.number
}

// It does until its visible tests have all been run or skipped for the first time.
pub fn State.awaits_feedback(self, id: SubmissionId) -> Bool {
  not @feedback_ended.has(id) and @submissions.read(id, row => row.may_await_feedback) == true
}

pub fn State.output(self, id: SubmissionId, name: Str) -> Text {
  @outputs.get((id, name)) else panic("an output is saved with its result")
}

pub const database = saved_state.Database<State>.new()

pub const admin_role = 1

pub State is saved_state.Stored {
  keeps_members = true

  // The headings give the numbers of the rules in NOTES.md. A `guard_rule` is tested on every
  // change, and a `keeps_rule` is proved as well. Their conditions are in state_changes.stet.
  fn rules(before: State, after: State, edit tx: Tx) {
    // A new table won't compile until it's listed here, so decide whether it needs a rule.
    State {
      courses: _,
      people: _,
      assignments: _,
      allowances: _,
      scripts: _,
      corrections: _,
      mark_changes: _,
      standings: _,
      submissions: _,
      sources: _,
      feedback_ended: _,
      outputs: _,
      queue: _,
      paused_runners: _,
      reset_codes: _,
    } = after

    // Who changes a course (rules 6 and 10)
    tx.guard_rule("only the admin opens a course", after.courses_are_by_admin(before, tx))

    tx.guard_rule(
      "only an instructor or the admin changes a roster",
      after.rosters_are_by_staff(before, tx),
    )

    var kept = tx.keeps_rule(
      "only an instructor changes an assignment",
      after.assignments_are_by_instructors(before, tx),
    )
    proved require kept

    kept = tx.keeps_rule(
      "only an instructor changes an allowance",
      after.allowances_are_by_instructors(before, tx),
    )
    proved require kept

    // Submissions (rules 6 and 7). The first also stops any after a release or closing (3 and 9).
    kept = tx.keeps_rule(
      "a submission comes from its student, at most 5 s after their deadline",
      after.new_work_is_own_and_in_time(before, tx),
    )
    proved require kept

    kept = tx.keeps_rule("a submission is never removed or rewritten", after.work_stays(before))
    proved require kept

    kept = tx.keeps_rule(
      "a student's last submission is the one that counts",
      after.last_submissions_count(before),
    )
    proved require kept

    // Closing (rule 9)
    kept = tx.keeps_rule(
      "closing comes over 10 s after the deadline, and lasts until that moves",
      after.class_closings_wait_and_last(before, tx),
    )
    proved require kept

    kept = tx.keeps_rule(
      "a student's closing comes over 10 s after their deadline",
      after.student_closings_wait(before, tx),
    )
    proved require kept

    // Release (rule 3)
    kept = tx.keeps_rule(
      "release comes over 10 s after the deadline, and is for good",
      after.releases_wait_and_last(before, tx),
    )
    proved require kept

    kept = tx.keeps_rule(
      "nobody is held back once results are released to them",
      after.holds_back_only_at_first_release(before),
    )
    proved require kept

    // Results (rules 1 and 2)
    kept = tx.keeps_rule(
      "a result comes from the runner that was given its test",
      after.results_are_by_runners(before, tx),
    )
    proved require kept

    // Turns and jobs (rules 5 and 8)
    kept = tx.keeps_rule(
      "no key is given a job while it holds 16",
      after.new_jobs_are_within_limit(before, tx),
    )
    proved require kept

    // Corrections (rule 4)
    kept = tx.keeps_rule(
      "scripts, corrections and mark changes are never rewritten",
      after.history_stays(before),
    )
    proved require kept

    // Reset codes (rule 11)
    kept = tx.keeps_rule(
      "a reset code comes from its student's instructor or the admin, for a day",
      after.codes_are_by_staff_for_a_day(before, tx),
    )
    proved require kept

    // These are only proved, since testing them would mean reading rows that didn't change. Their
    // terms are in state_rules.stet.
    if not tx.skips_proof {
      // Closing (rule 9)
      proved require after.endings_last(before)

      // Release (rule 3)
      proved require after.releases_are_safe(before, tx.now)

      // Corrections (rule 4)
      proved require after.suites_follow(before)
      proved require identical(after.assignments, before.assignments)
        or after.has_same_large_rows(before)
      proved require if before.has_unique_test_names() { after.has_unique_test_names() }

      // Submissions and results (rules 6 and 2)
      proved require if before.is_numbered() { after.is_numbered() }
      proved require if before.is_numbered() and is_queued(before) { is_queued(after) }

      // Turns (rule 5)
      proved require if before.queue.is_lined_up() { after.queue.is_lined_up() }

      // Reset codes (rule 11)
      proved require if before.codes_have_their_roles() { after.codes_have_their_roles() }
    }
  }
}
