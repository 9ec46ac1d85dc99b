// Runs a random term's worth of submissions, breakdowns, corrections and crashes on the real
// server, and compares it after each step with a plain model that's written from NOTES.md and
// README.md.
import json { Json }
import random
import server/scenarios { kill, start, TestClient, wait }
import ./scenes { Class, Claimed, open_course, try_claim, with_server }

// ## The model

type Points = Decimal(2)
data Case is Json { name: Text, script: Text, hidden: Bool }
data Group is Json { name: Text, points: Points, requires: List<Text>, tests: List<Case> }

// `marks` has the mark that it had under each revision in which it had one.
data Work { student: Size, passed: Map<Text, Bool> = Map(), marks: Map<Int, Points> = Map() }

data Model { revision: Int = 1, groups: List<Group>, works: List<Work> = [] }

fn Model.group(self, name: Str) -> Group {
  @groups.first_where(group => group.name == name) else panic("it's listed")
}

// The group's tests, and every test that it depends on.
fn Model.depends_on(self, name: Str) -> List<Case> {
  group = @group(name)
  group.tests + group.requires.flat_map(need => @depends_on(need))
}

fn Model.mark(self, work: Work) -> Points? {
  var total: Points = 0
  for group in @groups {
    verdicts = @depends_on(group.name).map(each => work.passed.get(each.name))
    if verdicts.has(false) { continue }
    if verdicts.has(none) { return none }
    total += group.points
  }

  total
}

fn Model.may_run(self, work: Work, name: Str) -> Bool {
  @groups.any(group => group.tests.any(each => {
    earlier = group.requires.flat_map(need => @depends_on(need))
    each.name == name
      and not work.passed.has(name)
      and earlier.all(
        other => work.passed.get(other.name) == true or (other.hidden and not each.hidden)
      )
  }))
}

fn Model.is_hidden(self, name: Str) -> Bool {
  @groups.any(group => group.tests.any(each => each.name == name and each.hidden))
}

fn Model.latest(self, student: Size) -> Size? {
  @works.find_last_where(work => work.student == student)
}

fn Model.note_marks(edit self) {
  for student in 0..2 {
    at = @latest(student) else continue
    if @mark(@works[at]) is some(mark) { @works[at].marks[@revision] = mark }
  }
}

// The marks on either side of a correction, if they differ.
fn Work.change(self, revision: Int) -> (Points, Points)? {
  before = try @marks.entry_list().last_where(entry => entry.key < revision)
  after = try @marks.entry_list().first_where(entry => entry.key >= revision)
  if before.value == after.value { none } else { (before.value, after.value) }
}

fn first_groups() -> List<Group> {
  List.filled_by(4, at => Group {
    name: "g{at}",
    points: Points.units(125 << at),
    requires: if at is 1 | 2 { ["g{at - 1}"] } else { [] },
    tests: List.filled_by(2, place => Case {
      name: "t{at}{place}",
      script: "",
      hidden: place == 1,
    }),
  })
}

// ## Driving both

// `still_wanted` leaves out the tests that have been corrected since it was claimed.
data Running { job: Claimed, work: Size, still_wanted: List<Text> }

data Term {
  class: Class,
  homework: Text,
  students: List<TestClient>,
  runner: TestClient,
  rng: random.Rng,
  model: Model,
  running: List<Running> = [],
}

fn Term.submit(edit self) {
  student = @rng.below(2)
  body = json.object().put("source", "{@model.works.size}").finish()
  expect @students[student].post("{@homework}/submissions", body).status() == 201
  @model.works.push(Work { student })
}

// Returns whether there was a job.
fn Term.claim_job(edit self) -> Bool {
  job = try_claim(@runner) else return false
  at = job.source.to_int() else panic("a source is its position")
  work = @model.works[at]
  expect not job.tests.is_empty() and job.tests.all(name => @model.may_run(work, name))

  hidden = job.tests.count(name => @model.is_hidden(name))
  expect hidden == 0 or (hidden == job.tests.size and @model.latest(work.student) == at)
  @running.push(Running { job, work: at, still_wanted: job.tests })
  true
}

// With `breaks_down`, one of the job's tests gets no verdict.
fn Term.report(edit self, breaks_down: Bool = false) {
  if @running.is_empty() { return }

  Running { job, work, still_wanted } = @running.remove(@rng.below(@running.size))
  judged = if breaks_down { job.tests[1..] } else { job.tests[..] }
  failing = judged.filter(_ => @rng.below(5) == 0)
  expect Claimed { ..job, tests: judged }.report(@runner, failing.map(name => name[..])) == 204
  for name in judged.filter(name => still_wanted.has(name)) {
    @model.works[work].passed[name] = not failing.has(name)
  }
}

fn Term.correct(edit self) {
  (at, place) = (@rng.below(4), @rng.below(2))
  edit group = @model.groups[at]
  name = copy group.tests[place].name
  var voids_results = false, voids_jobs = false
  match @rng.below(5) {
    0 => group.points += 0.5
    1 if at > 0 => group.requires = if group.requires.is_empty() {
      ["g{@rng.below(at)}"]
    } else {
      []
    }
    2 => {
      (voids_results, voids_jobs) = (group.tests[place].hidden, true)
      group.tests[place].hidden = not group.tests[place].hidden
    }
    else => {
      (voids_results, voids_jobs) = (true, true)
      group.tests[place].script += "!"
    }
  }

  if voids_results {
    for edit work in @model.works { _ = work.passed.swap_remove(name) }
  }

  if voids_jobs {
    for edit held in @running { held.still_wanted.retain(each => each != name) }
  }

  body = json.object().put("revision", @model.revision).put("groups", @model.groups).finish()
  @model.revision += 1
  expect @class.instructor.put("{@homework}/groups", body).int_at("revision") == @model.revision
}

// Every job expires, and every rest ends.
fn Term.go_quiet(edit self) {
  wait(40m, jumps: 4)
  wait(5s)
  @running.clear()
}

fn Term.check_marks(edit self) {
  @model.note_marks()
  listed = @class.instructor.get("{@homework}/marks")
  for student in 0..2 {
    expected: Points? = if @model.latest(student) is some(at) {
      @model.mark(@model.works[at])
    } else {
      0
    }

    expect listed.json_at("marks.{student}.mark") == json.encode(expected)
  }
}

fn Term.check_changes(self) {
  for revision in 2..=@model.revision {
    effects = @class.instructor.get("{@homework}/corrections/{revision}")
    var shown = 0
    for work in @model.works.sorted_by(each => each.student) {
      (before, after) = work.change(revision) else continue
      expect effects.text_at("changed.{shown}.student") == @students[work.student].name
      expect effects.json_at("changed.{shown}.before.mark") == json.encode(before)
      expect effects.json_at("changed.{shown}.after.mark") == json.encode(after)
      shown += 1
    }

    expect effects.int_at("changed.size") == shown and effects.int_at("pending.size") == 0
  }
}

test "the server agrees with a plain model" (seed: u64) with scenarios {
  set_time_limit(5m)
  with_server(() => {
    class = open_course("cs1")
    model = Model { groups: first_groups() }
    homework = class.assign(groups: json.encode(model.groups))
    expect class.instructor.put("{homework}/deadline", `{"deadline":"2028-01-01T00:00:00Z"}`)
        .status()
      == 200

    students = [class.add("ann"), class.add("bo")]
    var term = Term {
      class,
      homework,
      students,
      runner: class.add_runner(),
      rng: random.new(seed),
      model,
    }

    for step in 0..70 {
      match if step < 2 { 0 } else { term.rng.below(40) } {
        0 | 1 => term.submit()
        2..=6 => term.correct()
        7 => {
          term.report(breaks_down: true)
          wait(11s)
        }
        8 => term.go_quiet()
        9 => {
          kill()
          start([])
        }
        10..=24 => _ = term.claim_job()
        else => term.report()
      }

      term.check_marks()
    }

    // Once the runners have caught up, everyone has a mark.
    term.go_quiet()
    while term.claim_job() {
      term.report()
      term.check_marks()
    }

    expect not class.instructor.get("{homework}/marks").contains(`"mark":null`)
    term.check_changes()
  })
}
