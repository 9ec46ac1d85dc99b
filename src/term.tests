// Runs a random term's worth of submissions, breakdowns, corrections, extensions, releases and
// crashes on the real server, and compares it after each step with the plain model in model.tests.
import json
import random
import server/scenarios { TestClient, wait }
import ./edits { Case, cases, edit_at_random, first_groups, Points }
import ./model { Attempt, Homework, Model, View, Work }
import ./scenes { Claimed, Class, open_course, restart_after_kill, try_claim, with_server }

// `still_wanted` leaves out the tests that have been corrected since it was claimed.
data Running {
  job: Claimed,
  runner: Size,
  work: Size,
  hidden: Bool,
  still_wanted: List<Case>,
  expires_at: Moment,
}

data Runner { client: TestClient, paused_until: Moment = Moment.epoch() }

// `paths` has the path of each assignment.
data Term {
  class: Class,
  paths: List<Text>,
  students: List<TestClient>,
  runners: List<Runner>,
  rng: random.Rng,
  model: Model,
  running: List<Running> = [],
}

fn Term.new(seed: u64) -> Term {
  class = open_course("cs1")
  paths = ["hw0", "hw1"].map(name => class.assign(name, json.encode(first_groups())))
  for path in paths { class.set_deadline(path, "2028-01-01T00:00:00Z") }
  students = [class.add("ann"), class.add("bo"), class.add("cy")]
  model = Model(List.filled(2, Homework { groups: first_groups() }))
  runners = List.filled_by(3, i => Runner { client: class.add_runner("runner{i}") })
  Term { class, paths, students, runners, rng: random.new(seed), model }
}

// ## Steps

// Most steps go to one assignment, so that they often meet.
fn Term.some_homework(edit self) -> Size {
  if @rng.below(4) == 0 { 1 } else { 0 }
}

// Ann submits the most, so that her oldest stop waiting for feedback.
fn Term.submit(edit self) {
  (homework, student) = (@some_homework(), max(@rng.below(5) - 2, 0))
  body = json.object().put("source", "{@model.works.size}").finish()
  reply = @students[student].post("{@paths[homework]}/submissions", body)
  expect reply.status() == if @model.homeworks[homework].is_over_for(student) { 409 } else { 201 }
  if reply.status() != 201 { return }

  number = @model.works.count(work => work.homework == homework and work.student == student) + 1
  expect reply.int_at("number") == number
  @model.works.push(Work { homework, student, number })
}

// Returns whether there was a job.
fn Term.claim_job(edit self) -> Bool {
  runner = @rng.below(@runners.size)
  is_full = @running.count(held => held.runner == runner) >= 16
  allowed = if is_full or Clock.now() < @runners[runner].paused_until { [] } else { @model.next() }
  claimed = try_claim(@runners[runner].client)
  expect (claimed is none) == allowed.is_empty()

  job = claimed else return false
  at = job.source.to_int() else panic("a source is its position")
  hidden = allowed[0].1
  due = @model.due(@model.works[at], hidden)
  expect allowed.has((at, hidden))
  expect job.tests == due.map(each => each.name) and job.scripts == due.map(each => each.script)

  @model.start(at, hidden)
  @running.push(Running {
    job,
    runner,
    work: at,
    hidden,
    still_wanted: due,
    expires_at: Clock.now() + 5m,
  })

  true
}

// With `breaks_down`, one of the job's tests gets no verdict.
fn Term.report(edit self, breaks_down: Bool = false) {
  if @running.is_empty() { return }

  Running { job, runner, work, hidden, still_wanted, .. } =
    @running.remove(@rng.below(@running.size))
  judged = if breaks_down { job.tests[1..] } else { job.tests[..] }
  failing = judged.filter(_ => @rng.below(5) == 0)
  expect Claimed { ..job, tests: judged }.report(
    @runners[runner].client,
    failing.map(name => name[..]),
  ) == 204

  edit graded = @model.works[work]
  for each in still_wanted.filter(each => judged.has(each.name)) {
    graded.passed[each.name] = not failing.has(each.name)
  }

  if still_wanted.all(each => judged.has(each.name)) {
    graded.attempt(hidden) = Attempt {}
  } else {
    if judged.is_empty() and graded.attempt(hidden).breakdowns == 0 {
      @runners[runner].paused_until = Clock.now() + 10s
    }

    graded.attempt(hidden).break_down(Clock.now())
  }
}

fn Term.correct(edit self) {
  homework = @some_homework()
  var groups = copy @model.homeworks[homework].groups
  reply = if @rng.below(4) == 0 {
    edit tests = groups[@rng.below(groups.size)].tests
    edit fixed = tests[@rng.below(tests.size)]
    fixed.script += "!"
    @class.fix(@paths[homework], fixed.name, fixed.script)
  } else {
    for _ in 0..=@rng.below(2) { edit_at_random(edit groups, edit @rng) }
    body = json.object().put("revision", @model.homeworks[homework].revision).put("groups", groups)
    @class.instructor.put("{@paths[homework]}/groups", body.finish())
  }

  expect reply.json_at("changed_tests") == json.encode(@model.correct(homework, groups))
  expect reply.int_at("revision") == @model.homeworks[homework].revision
  for edit held in @running {
    if @model.works[held.work].homework == homework {
      held.still_wanted.retain(each => cases(groups).has(each))
    }
  }
}

// Gives a student an extension, or withdraws the one that they have.
fn Term.extend(edit self) {
  (homework, student) = (@some_homework(), @rng.below(@students.size))
  path = "{@paths[homework]}/extensions/{@students[student].name}"
  edit found = @model.homeworks[homework]
  if found.is_released_to(student) {
    expect @class.instructor.delete(path).status() == 409
  } else if found.extended.has(student) {
    expect @class.instructor.delete(path).status() == 204
    _ = found.extended.swap_remove(student)
  } else {
    expect @class.instructor.put(path, `{"deadline":"2029-01-01T00:00:00Z"}`).status() == 200
    found.extended.add(student)
  }
}

// Ends an assignment's submissions, or releases it if they've ended.
fn Term.close(edit self, homework: Size) {
  edit found = @model.homeworks[homework]
  body = if found.extended.is_empty() { "" } else { `{"hold_back":true}` }
  status = @class.instructor.post("{@paths[homework]}/release", body).status()
  expect status == if found.is_closed { 200 } else { 409 }
  if not found.is_closed {
    @class.set_deadline(@paths[homework], "2027-01-01T00:00:00Z")
  }

  (found.is_released, found.is_closed) = (found.is_closed, true)
  if found.is_released { found.held_back = found.extended }
}

// Every job expires, and every rest ends.
fn Term.go_quiet(edit self) {
  for held in @running {
    @model.works[held.work].attempt(held.hidden).break_down(held.expires_at)
  }

  @running.clear()
  wait(40m, jumps: 4)
  wait(5s)
}

// A request takes a little time, so the model's clock is only close to the server's. This lets
// whatever is about to end do so, and then the two can't disagree in the next step.
fn Term.pass_close_calls(edit self) {
  if @running.any(held => held.expires_at < Clock.now() + 1m) { @go_quiet() }

  rests =
    @model.works.flat_map(work => [work.visible, work.hidden].filter_map(each => each.rests_until))
  ends = rests + @runners.map(runner => runner.paused_until)
  while ends.any(end => Clock.now() - 1s < end < Clock.now() + 1s) { wait(2s) }
}

// ## Comparisons

// Call this after each step.
fn Term.check(edit self) {
  @model.catch_up()
  @pass_close_calls()
  @model.end_rests(Clock.now())
  for homework in 0..@paths.size { @check_marks(homework) }
  @check_sheet(@rng.below(@model.works.size))
}

fn Term.check_sheet(self, at: Size) {
  work = @model.works[at]
  student = @students[work.student]
  path = "{@paths[work.homework]}/submissions/{student.name}/{work.number}"
  for (reader, by_instructor) in [(student, false), (@class.instructor, true)] {
    shown = json.decode_strict<View>(reader.get(path).body)
    expect View { ..shown, sent_at: none } == @model.view(at, by_instructor)
  }
}

fn Term.check_marks(self, homework: Size) {
  listed = @class.instructor.get("{@paths[homework]}/marks")
  found = @model.homeworks[homework]
  var final = found.is_closed
  for student in 0..@students.size {
    expected: Points? = if @model.latest(homework, student) is some(at) {
      @model.mark(@model.works[at])
    } else {
      0
    }

    expect listed.json_at("marks.{student}.mark") == json.encode(expected)
    is_line_final = expected is not none and found.is_over_for(student)
    expect listed.json_at("marks.{student}.final") == "{is_line_final}"
    expect listed.json_at("marks.{student}.released") == "{found.is_released_to(student)}"
    final = final and is_line_final
  }

  expect listed.json_at("final") == "{final}"
}

fn Term.check_changes(self, homework: Size) {
  works = @model.works.filter(work => work.homework == homework).sorted_by(work => work.student)
  for revision in 2..=@model.homeworks[homework].revision {
    effects = @class.instructor.get("{@paths[homework]}/corrections/{revision}")
    var shown = 0
    for work in works {
      (before, after) = work.change(revision) else continue
      expect effects.text_at("changed.{shown}.student") == @students[work.student].name
      expect effects.json_at("changed.{shown}.before.mark") == json.encode(before)
      expect effects.json_at("changed.{shown}.after.mark") == json.encode(after)
      shown += 1
    }

    expect effects.int_at("changed.size") == shown and effects.int_at("pending.size") == 0
  }
}

test "the server agrees with a plain model" (seed: u64) with scenarios {
  set_time_limit(5m)
  with_server(() => {
    var term = Term(seed)
    for step in 0..100 {
      match if step < 3 { 0 } else { term.rng.below(54) } {
        0..=4 => term.submit()
        5..=10 => term.correct()
        11..=14 => term.report(breaks_down: true)
        15 | 16 => wait(7s)
        17 => term.go_quiet()
        18 => { restart_after_kill() }
        19..=21 if step >= 60 => term.close(term.some_homework())
        19..=38 => _ = term.claim_job()
        39 | 40 => term.extend()
        else => term.report()
      }

      term.check()
    }

    // Once the runners have caught up, everyone has a mark.
    term.go_quiet()
    term.check()
    while term.claim_job() {
      term.check()
      term.report()
      term.check()
    }

    for at in 0..term.model.works.size { term.check_sheet(at) }
    for homework, path in term.paths {
      expect not term.class.instructor.get("{path}/marks").contains(`"mark":null`)
      term.check_changes(homework)
    }
  })
}
