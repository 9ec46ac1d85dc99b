// These tests break each rule in `State.rules` on purpose. The routes never do, so nothing else
// would notice if a rule were weakened or removed.
import ./grading { Result }
import ./queue { Job, Task }

fn homework() -> AssignmentId { AssignmentId { course: "cs1", name: "hw" } }

fn by(student: Str, number: Int) -> SubmissionId {
  SubmissionId { assignment: homework(), student, number }
}

const deadline = Moment.from_seconds(100)

// Ann has submitted, and "runner" holds version 2 of her test "t" until the deadline.
fn starting_state() -> State {
  var state = State {}
  state.people.put(("cs1", "prof"), Person { name: "prof", role: :instructor })
  state.people.put(("cs1", "ann"), Person { name: "ann", role: :student })
  state.assignments.put(homework(), Assignment { title: "HW", deadline, suite: Suite {} })
  state.scripts.put((homework(), "t", 2), "run")
  state.hand_in(1, Moment.epoch())
  state.sources.put(by("ann", 1), "code")

  versions: Map<Text, Int> = Map.of_pairs([("t", 2)])
  job = Job {
    id: "j",
    runner: "runner",
    versions,
    started_at: Moment.epoch(),
    expires_at: deadline,
  }

  state.queue.put(TaskId(by("ann", 1), :visible), Task {
    sent_at: Moment.epoch(),
    lane: :feedback,
    stage: :running(job),
  })

  state
}

fn is_allowed(
  user: Str,
  now: Moment = Moment.epoch(),
  from: State? = none,
  make_edit: fn(edit State),
  role: Int = 0,
) -> Bool {
  before = from else starting_state()
  var after = copy before, tx = saved_state.fake_tx(user, now, role)
  make_edit(edit after)
  saved_state.run_rules(before, after, edit tx)
  tx.broken_rule is none
}

// ## Edits to try

fn State.hand_in(edit self, number: Int, sent_at: Moment) {
  @submissions.put(by("ann", number), Submission { sent_at })
  @set_latest(number)
}

fn State.set_latest(edit self, latest: Int) {
  @standings.put((homework(), "ann"), Standing { latest })
}

fn State.judge(edit self, name: Str, version: Int, verdict: grading.Verdict = :failed) {
  _ = @submissions.update(by("ann", 1), submission => {
    submission.results[name] = Result { version, verdict }
  })
}

fn State.set_released(edit self, is_released: Bool) {
  _ = @assignments.update(homework(), assignment => { assignment.is_released = is_released })
}

// Gives `runner` a job on Bo's submission `number`, until the deadline.
fn State.give_job(edit self, runner: Str, number: Int) {
  now = Moment.epoch()
  job = Job { id: "{number}", runner, versions: Map(), started_at: now, expires_at: deadline }
  task = Task { sent_at: now, lane: :feedback, stage: :running(job) }
  @queue.put(TaskId(by("bo", number), :visible), task)
}

fn State.set_closed(edit self, is_closed: Bool, due: Moment = deadline) {
  _ = @assignments.update(homework(), found => {
    (found.is_closed, found.deadline) = (is_closed, due)
  })
}

fn State.allow(edit self, allowance: Allowance) { @allowances.put((homework(), "ann"), allowance) }

// ## Who changes a course

test "courses, rosters and scripts are protected" {
  expect not is_allowed("prof", make_edit: state => state.courses.put("cs2", Course { title: "x" }))
  expect is_allowed("prof", make_edit: state => state.people.remove(("cs1", "ann")))
  expect not is_allowed("ann", make_edit: state => state.people.remove(("cs1", "prof")))
  expect not is_allowed("prof", make_edit: state => state.scripts.put((homework(), "t", 2), "new"))
}

test "only an instructor gives an extension" {
  longer = Allowance { extension: deadline + 1h }
  expect is_allowed("prof", make_edit: state => state.allow(longer))
  expect not is_allowed("ann", make_edit: state => state.allow(longer))
}

// ## Submissions

test "a submission comes from its student within five seconds of the deadline, and stays as it is" {
  late = deadline + 5_001ms
  expect is_allowed("ann", deadline + 10s, make_edit: state => state.hand_in(2, deadline + 5s))
  expect not is_allowed("ann", deadline + 10_001ms, make_edit: state => state.hand_in(2, deadline))
  expect not is_allowed("ann", late, make_edit: state => state.hand_in(2, late))
  expect not is_allowed("prof", make_edit: state => state.hand_in(2, Moment.epoch()))
  expect not is_allowed("ann", deadline, make_edit: state => state.hand_in(1, deadline))
  expect not is_allowed("ann", make_edit: state => state.submissions.remove(by("ann", 1)))
  expect not is_allowed("ann", make_edit: state => state.sources.put(by("ann", 1), "better"))
}

test "a submission's five and ten seconds go by its student's own deadline" {
  two = deadline + 2h
  var state = starting_state()
  state.set_closed(each(false, true))
  state.allowances.put((homework(), "bo"), Allowance { extension: two + 1h })
  expect not is_allowed("ann", two, copy state, edited => edited.hand_in(2, two))

  state.allow(Allowance { extension: two })
  expect is_allowed("ann", two + 10s, copy state, edited => edited.hand_in(2, two))
  expect not is_allowed("ann", two + 10_001ms, copy state, edited => edited.hand_in(2, two))
  expect not is_allowed("ann", two + 6s, state, edited => edited.hand_in(2, two + 5_001ms))
}

test "a student's last submission is the one that counts" {
  now = Moment.epoch()
  expect not is_allowed("ann", make_edit: state => state.hand_in(3, now))
  expect not is_allowed("ann", make_edit: state => state.set_latest(2))
  expect not is_allowed("ann", make_edit: state => state.standings.remove((homework(), "ann")))
  expect not is_allowed("ann", make_edit: state => {
    state.submissions.put(by("ann", 2), Submission { sent_at: now })
  })

  var twice = starting_state()
  twice.hand_in(2, now)
  expect not is_allowed("ann", now, twice, state => state.set_latest(1))
}

test "a submission stops waiting for feedback, whether its row or `feedback_ended` says so" {
  var state = starting_state()
  expect state.awaits_feedback(by("ann", 1))
  if each(true, false) {
    state.feedback_ended.put(by("ann", 1), ())
  } else {
    _ = state.submissions.update(by("ann", 1), row => { row.may_await_feedback = false })
  }

  expect not state.awaits_feedback(by("ann", 1))
}

// ## Closing

test "closing comes over ten seconds after the deadline, and stops submissions until that moves" {
  expect is_allowed("prof", deadline + 10_001ms, make_edit: state => state.set_closed(true))
  expect not is_allowed("prof", deadline + 10s, make_edit: state => state.set_closed(true))

  var closed = starting_state()
  closed.set_closed(true)
  expect not is_allowed("ann", from: copy closed, make_edit: state => state.hand_in(2, deadline))
  expect not is_allowed("prof", from: copy closed, make_edit: state => state.set_closed(false))
  expect is_allowed("prof", from: copy closed, make_edit: state => state.set_released(true))
  later = deadline + 1h
  expect is_allowed("prof", from: copy closed, make_edit: state => state.set_closed(false, later))
  expect not is_allowed("prof", from: closed, make_edit: state => state.set_closed(true, later))
}

test "a student's closing comes over ten seconds after their deadline, and stops their submissions" {
  two = deadline + 2h
  closed = Allowance { extension: two, is_closed: true }
  expect is_allowed("prof", two + 10_001ms, make_edit: state => state.allow(closed))
  expect not is_allowed("prof", two + 10s, make_edit: state => state.allow(closed))
  overtaken = Allowance { ..closed, extension: deadline - 1m }
  expect not is_allowed("prof", deadline + 10s, make_edit: state => state.allow(overtaken))

  var state = starting_state()
  state.allow(closed)
  expect not is_allowed("ann", from: state, make_edit: edited => edited.hand_in(2, deadline))
}

// ## Release

test "only an instructor releases, over ten seconds after the deadline and for good" {
  late = deadline + 10s + 1ms
  expect is_allowed("prof", late, make_edit: state => state.set_released(true))
  expect not is_allowed("prof", deadline + 10s, make_edit: state => state.set_released(true))
  expect not is_allowed("ann", late, make_edit: state => state.set_released(true))

  var released = starting_state()
  released.set_released(true)
  expect not is_allowed("prof", late, released, state => state.set_released(false))
}

test "nobody submits after a release, even if the clock is set back" {
  var released = starting_state()
  released.set_released(true)
  expect not is_allowed("ann", from: released, make_edit: state => state.hand_in(2, Moment.epoch()))
}

test "a student who is held back can submit, and nobody is held back after their release" {
  (late, held) = (deadline + 1m, Allowance { extension: deadline + 2h, is_held_back: true })
  expect is_allowed("prof", late, make_edit: state => {
    state.set_released(true)
    state.allow(held)
  })

  var state = starting_state()
  state.set_released(true)
  state.allow(Allowance { ..held, is_held_back: false })
  expect not is_allowed("prof", late, copy state, edited => edited.allow(held))
  expect not is_allowed("ann", late, copy state, edited => edited.hand_in(2, late))

  state.allow(held)
  expect is_allowed("ann", late, copy state, edited => edited.hand_in(2, late))
  state.allow(Allowance { ..held, extension: none })
  expect not is_allowed("ann", from: state, make_edit: edited => edited.hand_in(2, deadline))
}

// ## Results

test "a result needs a live job for that version of that test, and is never changed" {
  expect is_allowed("runner", make_edit: state => state.judge("t", 2))
  for other in ["", "prof", "ann"] {
    expect not is_allowed(other, make_edit: state => state.judge("t", 2))
  }

  expect not is_allowed("runner", deadline, make_edit: state => state.judge("t", 2))
  expect not is_allowed("runner", make_edit: state => state.judge("t", 3))
  expect not is_allowed("runner", make_edit: state => state.judge("u", 2))

  var judged = starting_state()
  judged.judge("t", 2, :passed)
  expect not is_allowed("runner", from: copy judged, make_edit: state => state.judge("t", 2))
  expect not is_allowed("runner", from: copy judged, make_edit: state => {
    state.submissions.put(by("ann", 1), Submission { sent_at: Moment.epoch() })
  })
}

// ## Turns and jobs

test "no key is given a job while it holds 16" {
  var state = starting_state()
  for number in 1..=15 { state.give_job("a", number) }
  expect is_allowed("a", from: copy state, make_edit: edited => edited.give_job("a", 16))

  state.give_job("a", 16)
  state.give_job("b", 17)
  expect is_allowed("b", from: copy state, make_edit: edited => edited.give_job("b", 18))
  for number in [17, 18] {
    expect not is_allowed("a", from: copy state, make_edit: edited => edited.give_job("a", number))
  }
}

// ## Corrections

test "corrections and changes of mark are added, and never rewritten" {
  correction_key = (homework(), 2)
  change_key: (AssignmentId, Int, Text) = (homework(), 2, "ann")
  correction = Correction { author: "prof", made_at: Moment.epoch(), changed_tests: ["t"] }
  change = MarkChange {
    submission: 1,
    before: Mark { revision: 1, points: 0 },
    after: Mark { revision: 2, points: 1 },
  }

  expect is_allowed("prof", make_edit: state => state.corrections.put(correction_key, correction))
  expect is_allowed("runner", make_edit: state => state.mark_changes.put(change_key, change))

  var corrected = starting_state()
  corrected.corrections.put(correction_key, correction)
  corrected.mark_changes.put(change_key, change)
  expect not is_allowed(
    "prof",
    from: copy corrected,
    make_edit: state => state.corrections.remove(correction_key),
  )
  expect not is_allowed("prof", from: copy corrected, make_edit: state => {
    state.mark_changes.put(change_key, MarkChange { ..change, after: change.before })
  })
}

// ## Reset codes

test "a reset code comes from its student's instructor, for a day" {
  expires_at = Moment.epoch() + 24h
  good = ResetCode { hash: [0; 32], course: "cs1", maker: "prof", expires_at }
  expect is_allowed("prof", make_edit: state => state.reset_codes.put("ann", good))
  expect not is_allowed("", make_edit: state => state.reset_codes.put("ann", good))
  for other in ["prof", "stranger"] {
    expect not is_allowed("prof", make_edit: state => state.reset_codes.put(other, good))
  }

  for bad in [
    ResetCode { ..good, maker: "ann" },
    ResetCode { ..good, course: "cs2" },
    ResetCode { ..good, expires_at: expires_at + 1ms },
  ] {
    expect not is_allowed(bad.maker, make_edit: state => state.reset_codes.put("ann", bad))
  }
}

test "a reset code that's tied to no course comes from the admin" {
  for (maker, role) in [("root", admin_role), ("prof", 0)] {
    code = ResetCode { hash: [0; 32], course: none, maker, expires_at: Moment.epoch() + 24h }
    expect is_allowed(maker, make_edit: state => state.reset_codes.put("ann", code), role: role)
      == (maker == "root")
  }
}
