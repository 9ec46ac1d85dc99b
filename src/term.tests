// Runs a random term's worth of submissions, breakdowns, corrections, releases and crashes on the
// real server, and compares it after each step with the plain model in model.tests.
import json
import random
import server/scenarios { kill, start, TestClient, wait }
import ./edits { Case, cases, edit_at_random, first_groups, Points }
import ./model { Homework, Model, Work }
import ./scenes { Class, Claimed, open_course, try_claim, with_server }

// `still_wanted` leaves out the tests that have been corrected since it was claimed.
data Running { job: Claimed, work: Size, still_wanted: List<Case> }

// `paths` has the path of each assignment.
data Term {
  class: Class,
  paths: List<Text>,
  students: List<TestClient>,
  runner: TestClient,
  rng: random.Rng,
  model: Model,
  running: List<Running> = [],
}

fn Term.new(seed: u64) -> Term {
  class = open_course("cs1")
  paths = ["hw0", "hw1"].map(name => class.assign(name, json.encode(first_groups())))
  for path in paths { class.set_deadline(path, "2028-01-01T00:00:00Z") }
  students = [class.add("ann"), class.add("bo"), class.add("cy")]
  model = Model { homeworks: List.filled(2, Homework { groups: first_groups() }) }
  Term { class, paths, students, runner: class.add_runner(), rng: random.new(seed), model }
}

// ## Steps

// Most steps go to one assignment, so that they often meet.
fn Term.some_homework(edit self) -> Size {
  if @rng.below(4) == 0 { 1 } else { 0 }
}

fn Term.submit(edit self) {
  (homework, student) = (@some_homework(), @rng.below(@students.size))
  body = json.object().put("source", "{@model.works.size}").finish()
  status = @students[student].post("{@paths[homework]}/submissions", body).status()
  expect status == if @model.homeworks[homework].is_closed { 409 } else { 201 }
  if status == 201 { @model.works.push(Work { homework, student }) }
}

// Returns whether there was a job.
fn Term.claim_job(edit self) -> Bool {
  job = try_claim(@runner) else return false
  at = job.source.to_int() else panic("a source is its position")
  work = @model.works[at]
  hidden = @model.due(work, hidden: true).any(each => job.tests.has(each.name))
  due = @model.due(work, hidden)
  expect not job.tests.is_empty() and job.tests == due.map(each => each.name)
  expect job.scripts == due.map(each => each.script)
  expect not hidden or @model.counts(at)
  @running.push(Running { job, work: at, still_wanted: due })
  true
}

// With `breaks_down`, one of the job's tests gets no verdict.
fn Term.report(edit self, breaks_down: Bool = false) {
  if @running.is_empty() { return }

  Running { job, work, still_wanted } = @running.remove(@rng.below(@running.size))
  judged = if breaks_down { job.tests[1..] } else { job.tests[..] }
  failing = judged.filter(_ => @rng.below(5) == 0)
  expect Claimed { ..job, tests: judged }.report(@runner, failing.map(name => name[..])) == 204
  for each in still_wanted.filter(each => judged.has(each.name)) {
    @model.works[work].passed[each.name] = not failing.has(each.name)
  }
}

fn Term.correct(edit self) {
  homework = @some_homework()
  var groups = copy @model.homeworks[homework].groups
  reply = if @rng.below(4) == 0 {
    edit tests = groups[@rng.below(groups.size)].tests
    edit fixed = tests[@rng.below(tests.size)]
    fixed.script += "!"
    @class.fix(@paths[homework], fixed.name, fixed.script)
  } else {
    for _ in 0..=@rng.below(2) { edit_at_random(edit groups, edit @rng) }
    body = json.object().put("revision", @model.homeworks[homework].revision).put("groups", groups)
    @class.instructor.put("{@paths[homework]}/groups", body.finish())
  }

  expect reply.json_at("changed_tests") == json.encode(@model.correct(homework, groups))
  expect reply.int_at("revision") == @model.homeworks[homework].revision
  for edit held in @running {
    if @model.works[held.work].homework == homework {
      held.still_wanted.retain(each => cases(groups).has(each))
    }
  }
}

// Ends an assignment's submissions, or releases it if they've ended.
fn Term.close(edit self, homework: Size) {
  edit found = @model.homeworks[homework]
  status = @class.instructor.post("{@paths[homework]}/release", "").status()
  expect status == if found.is_closed { 200 } else { 409 }
  if not found.is_closed {
    @class.set_deadline(@paths[homework], "2027-01-01T00:00:00Z")
  }

  (found.is_released, found.is_closed) = (found.is_closed, true)
}

// Every job expires, and every rest ends.
fn Term.go_quiet(edit self) {
  wait(40m, jumps: 4)
  wait(5s)
  @running.clear()
}

// ## Comparisons

fn Term.check(edit self) {
  @model.catch_up()
  for homework in 0..@paths.size { @check_marks(homework) }
}

fn Term.check_marks(self, homework: Size) {
  listed = @class.instructor.get("{@paths[homework]}/marks")
  var final = @model.homeworks[homework].is_closed
  for student in 0..@students.size {
    expected: Points? = if @model.latest(homework, student) is some(at) {
      @model.mark(@model.works[at])
    } else {
      0
    }

    expect listed.json_at("marks.{student}.mark") == json.encode(expected)
    final = final and expected is not none
  }

  expect listed.json_at("final") == "{final}"
}

fn Term.check_changes(self, homework: Size) {
  works = @model.works.filter(work => work.homework == homework).sorted_by(work => work.student)
  for revision in 2..=@model.homeworks[homework].revision {
    effects = @class.instructor.get("{@paths[homework]}/corrections/{revision}")
    var shown = 0
    for work in works {
      (before, after) = work.change(revision) else continue
      expect effects.text_at("changed.{shown}.student") == @students[work.student].name
      expect effects.json_at("changed.{shown}.before.mark") == json.encode(before)
      expect effects.json_at("changed.{shown}.after.mark") == json.encode(after)
      shown += 1
    }

    expect effects.int_at("changed.size") == shown and effects.int_at("pending.size") == 0
  }
}

test "the server agrees with a plain model" (seed: u64) with scenarios {
  set_time_limit(5m)
  with_server(() => {
    var term = Term(seed)
    for step in 0..100 {
      match if step < 3 { 0 } else { term.rng.below(44) } {
        0..=2 => term.submit()
        3..=8 => term.correct()
        9 => {
          term.report(breaks_down: true)
          wait(11s)
        }
        10 => term.go_quiet()
        11 => {
          kill()
          start([])
        }
        12..=14 if step >= 60 => term.close(term.some_homework())
        12..=28 => _ = term.claim_job()
        else => term.report()
      }

      term.check()
    }

    // Once the runners have caught up, everyone has a mark.
    term.go_quiet()
    while term.claim_job() {
      term.report()
      term.check()
    }

    for homework, path in term.paths {
      expect not term.class.instructor.get("{path}/marks").contains(`"mark":null`)
      term.check_changes(homework)
    }
  })
}
