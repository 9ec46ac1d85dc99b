// A plain model of the service, written from NOTES.md and README.md. It shares no code with the
// server. term.tests compares the two.
import json { Json }
import ./edits { Case, cases, Group, Points }

// An extension outlasts the term, so the time of those who are `extended` is never over.
pub data Homework {
  groups: List<Group>,
  revision: Int = 1,
  is_closed: Bool = false,
  is_released: Bool = false,
  extended: Set<Size> = Set(),
  held_back: Set<Size> = Set(),
}

pub fn Homework.is_over_for(self, student: Size) -> Bool {
  @is_closed and not @extended.has(student)
}

pub fn Homework.is_released_to(self, student: Size) -> Bool {
  @is_released and not @held_back.has(student)
}

// How a submission's visible tests, or its hidden ones, are getting on.
pub data Attempt { is_running: Bool = false, rests_until: Moment? = none, breakdowns: Int = 0 }

// A submission. `marks` has the mark that it had under each revision in which it had one.
pub data Work {
  homework: Size,
  student: Size,
  number: Int,
  passed: Map<Text, Bool> = Map(),
  marks: Map<Int, Points> = Map(),
  is_owed_feedback: Bool = true,
  visible: Attempt = Attempt {},
  hidden: Attempt = Attempt {},
}

pub fn Work.attempt(self, hidden: Bool) -> edit Attempt {
  if hidden { @hidden } else { @visible }
}

type Lane = feedback | regrade | hidden

// `since` is the step at which the student joined the line.
data Place { lane: Lane, student: Size, since: Int }

pub type Model {
  pub homeworks: List<Homework>,
  pub works: List<Work> = [],
  line: List<Place> = [],
  step: Int = 0,
}

pub fn Model.new(homeworks: List<Homework>) -> Model { Model { homeworks } }

// ## Marks and corrections

// Every test that the group depends on, apart from its own.
fn Homework.prerequisites(self, of: Group) -> List<Case> {
  needed = @groups.filter(group => of.requires.has(group.name))
  needed.flat_map(group => group.tests + @prerequisites(group))
}

pub fn Model.mark(self, work: Work) -> Points? {
  homework = @homeworks[work.homework]
  var total: Points = 0
  for group in homework.groups {
    verdicts = (group.tests + homework.prerequisites(group)).map(each => work.passed.get(each.name))
    if verdicts.has(false) { continue }
    if verdicts.has(none) { return none }
    total += group.points
  }

  total
}

// The visible or the hidden tests that could be run now.
pub fn Model.due(self, work: Work, hidden: Bool) -> List<Case> {
  homework = @homeworks[work.homework]
  ready = homework.groups.filter(group => {
    homework.prerequisites(group)
      .all(each => work.passed.get(each.name) == true or (each.hidden and not hidden))
  })

  cases(ready).filter(each => each.hidden == hidden and not work.passed.has(each.name))
}

pub fn Model.latest(self, homework: Size, student: Size) -> Size? {
  @works.find_last_where(work => work.homework == homework and work.student == student)
}

pub fn Model.counts(self, at: Size) -> Bool {
  @latest(@works[at].homework, @works[at].student) == at
}

// Returns the names of the tests that have to be run anew.
pub fn Model.correct(edit self, homework: Size, groups: List<Group>) -> List<Text> {
  if groups == @homeworks[homework].groups { return [] }

  before = cases(@homeworks[homework].groups)
  (kept, changed) = split_kept(before, cases(groups))
  for edit work in @works {
    if work.homework != homework { continue }
    work.passed.retain((name, _) => kept.has(name))
    (work.visible.rests_until, work.hidden.rests_until) = (none, none)
  }

  @homeworks[homework].revision += 1
  @homeworks[homework].groups = groups
  changed
}

// The names of the tests that keep their results, and of those that don't.
fn split_kept(before: [Case], after: [Case]) -> (List<Text>, List<Text>) {
  kept = after.filter(each => before.has(each) or before.has(Case { ..each, hidden: false }))
  (kept.map(each => each.name), after.filter(each => not kept.has(each)).map(each => each.name))
}

// The marks on either side of a correction, if they differ.
pub fn Work.change(self, revision: Int) -> (Points, Points)? {
  before = try @marks.entry_list().last_where(entry => entry.key < revision)
  after = try @marks.entry_list().first_where(entry => entry.key >= revision)
  if before.value == after.value { none } else { (before.value, after.value) }
}

// ## Sheets

pub data TestView { name: Text, hidden: Bool, outcome: Text, output: Text? }
pub data GroupView { name: Text, outcome: Text, tests: List<TestView> }

// The model doesn't know `sent_at`.
pub data View is Json {
  number: Int,
  sent_at: Moment? = none,
  counts: Bool,
  progress: Text,
  groups: List<GroupView>,
  mark: Points?,
}

pub fn Model.view(self, at: Size, by_instructor: Bool) -> View {
  (work, homework) = (@works[at], @homeworks[@works[at].homework])
  sees_all = by_instructor or homework.is_released_to(work.student)
  var groups = List<GroupView>()
  for group in homework.groups {
    own = group.tests.filter(each => sees_all or not each.hidden)
    earlier = homework.prerequisites(group).filter(each => sees_all or not each.hidden)
    if not own.is_empty() { groups.push(work.group_view(group.name, own, earlier)) }
  }

  is_done = groups.all(group => group.tests.all(each => each.outcome != "pending"))
  goes_on = @counts(at) or work.is_owed_feedback
  View {
    number: work.number,
    counts: @counts(at),
    progress: if is_done { "done" } else if goes_on { "grading" } else { "replaced" },
    groups,
    mark: if sees_all { @mark(work) } else { none },
  }
}

fn Work.group_view(self, name: Str, own: List<Case>, earlier: List<Case>) -> GroupView {
  is_skipped = earlier.any(each => @passed.get(each.name) == false)
  verdicts = (own + earlier).map(each => @passed.get(each.name))
  outcome = if is_skipped {
    "skipped"
  } else if verdicts.has(false) {
    "failed"
  } else if verdicts.has(none) {
    "pending"
  } else {
    "passed"
  }

  tests = own.map(each => {
    verdict = @passed.get(each.name).map(passed => if passed { "passed" } else { "failed" })
    TestView {
      name: each.name,
      hidden: each.hidden,
      outcome: verdict else (if is_skipped { "skipped" } else { "pending" }),
      output: verdict.map(word => "{each.name} {word}"),
    }
  })

  GroupView { name, outcome, tests }
}

// ## Turns

// Returns none if those tests aren't to be run.
fn Model.lane(self, at: Size, hidden: Bool) -> Lane? {
  if @due(@works[at], hidden).is_empty() { return none }
  if not hidden and @works[at].is_owed_feedback { return :feedback }
  if not @counts(at) { return none }
  if hidden { :hidden } else { :regrade }
}

// The student's submissions that wait in a lane, oldest first.
fn Model.waiting(self, lane: Lane, student: Size) -> List<Size> {
  List.filled_by(@works.size, at => Size(at)).filter(at => {
    attempt = @works[at].attempt(lane == :hidden)
    @works[at].student == student
      and not attempt.is_running
      and attempt.rests_until is none
      and @lane(at, lane == :hidden) == lane
  })
}

// The jobs that may go next, as a submission and whether it's for hidden tests. There are several
// if students joined the line in the same step, since nothing says which of them is ahead.
pub fn Model.next(self) -> List<(Size, Bool)> {
  first = @line.min_by(place => (Int(place.lane), place.since)) else return []
  tied = @line.filter(place => place.lane == first.lane and place.since == first.since)
  tied.map(
    place => (
      @waiting(place.lane, place.student).last() else panic("they're in line"),
      place.lane == :hidden,
    )
  )
}

pub fn Model.start(edit self, at: Size, hidden: Bool) {
  (lane, student) = (@lane(at, hidden), @works[at].student)
  @line.retain(place => place.lane != lane or place.student != student)
  @works[at].attempt(hidden).is_running = true
}

pub fn Attempt.break_down(edit self, now: Moment) {
  @breakdowns += 1
  @is_running = false
  @rests_until =
    now + ([5s, 20s, 1m].get(@breakdowns - 1) else (if @breakdowns < 10 { 5m } else { 30m }))
}

pub fn Model.end_rests(edit self, now: Moment) {
  for edit work in @works {
    for hidden in [false, true] {
      edit attempt = work.attempt(hidden)
      if attempt.rests_until is some(until) and until <= now { attempt.rests_until = none }
    }
  }

  @catch_up()
}

// Call this after each step.
pub fn Model.catch_up(edit self) {
  for at in 0..@works.size { @update_work(at) }

  @step += 1
  var line = List<Place>()
  for lane in Lane.all {
    for student in Set.of(@works.map(work => work.student)) {
      if @waiting(lane, student).is_empty() { continue }
      kept = @line.first_where(place => place.lane == lane and place.student == student)
      line.push(kept else Place { lane, student, since: @step })
    }
  }

  @line = line
}

fn Model.update_work(edit self, at: Size) {
  Work { homework, student, .. } = @works[at]
  if @counts(at) and @mark(@works[at]) is some(mark) {
    @works[at].marks[@homeworks[homework].revision] = mark
  }

  newer = @works[at + 1..].count(work => work.homework == homework and work.student == student)
  if newer >= 5 or @due(@works[at], hidden: false).is_empty() {
    @works[at].is_owed_feedback = false
  }

  for hidden in [false, true] {
    is_wanted = @lane(at, hidden) is not none
    edit attempt = @works[at].attempt(hidden)
    if not is_wanted and not attempt.is_running { attempt = Attempt {} }
  }
}
