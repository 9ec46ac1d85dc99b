// A plain model of the service, written from NOTES.md and README.md. It shares no code with the
// server. term.tests compares the two.
import ./edits { Case, cases, Group, Points }

pub data Homework {
  groups: List<Group>,
  revision: Int = 1,
  is_closed: Bool = false,
  is_released: Bool = false,
}

// A submission. `marks` has the mark that it had under each revision in which it had one.
pub data Work {
  homework: Size,
  student: Size,
  passed: Map<Text, Bool> = Map(),
  marks: Map<Int, Points> = Map(),
}

pub data Model { homeworks: List<Homework>, works: List<Work> = [] }

// Every test that the group depends on, apart from its own.
fn Homework.prerequisites(self, of: Group) -> List<Case> {
  needed = @groups.filter(group => of.requires.has(group.name))
  needed.flat_map(group => group.tests + @prerequisites(group))
}

pub fn Model.mark(self, work: Work) -> Points? {
  homework = @homeworks[work.homework]
  var total: Points = 0
  for group in homework.groups {
    verdicts = (group.tests + homework.prerequisites(group)).map(each => work.passed.get(each.name))
    if verdicts.has(false) { continue }
    if verdicts.has(none) { return none }
    total += group.points
  }

  total
}

// The visible or the hidden tests that could be run now.
pub fn Model.due(self, work: Work, hidden: Bool) -> List<Case> {
  homework = @homeworks[work.homework]
  ready = homework.groups.filter(group => {
    homework.prerequisites(group)
      .all(each => work.passed.get(each.name) == true or (each.hidden and not hidden))
  })

  cases(ready).filter(each => each.hidden == hidden and not work.passed.has(each.name))
}

pub fn Model.latest(self, homework: Size, student: Size) -> Size? {
  @works.find_last_where(work => work.homework == homework and work.student == student)
}

pub fn Model.counts(self, at: Size) -> Bool {
  @latest(@works[at].homework, @works[at].student) == at
}

// Returns the names of the tests that have to be run anew.
pub fn Model.correct(edit self, homework: Size, groups: List<Group>) -> List<Text> {
  before = cases(@homeworks[homework].groups)
  (kept, changed) = split_kept(before, cases(groups))
  for edit work in @works {
    if work.homework == homework { work.passed.retain((name, _) => kept.has(name)) }
  }

  if groups != @homeworks[homework].groups { @homeworks[homework].revision += 1 }
  @homeworks[homework].groups = groups
  changed
}

// The names of the tests that keep their results, and of those that don't.
fn split_kept(before: [Case], after: [Case]) -> (List<Text>, List<Text>) {
  kept = after.filter(each => before.has(each) or before.has(Case { ..each, hidden: false }))
  (kept.map(each => each.name), after.filter(each => not kept.has(each)).map(each => each.name))
}

// Call this after each step.
pub fn Model.catch_up(edit self) {
  for at in 0..@works.size {
    if @counts(at) and @mark(@works[at]) is some(mark) {
      @works[at].marks[@homeworks[@works[at].homework].revision] = mark
    }
  }
}

// The marks on either side of a correction, if they differ.
pub fn Work.change(self, revision: Int) -> (Points, Points)? {
  before = try @marks.entry_list().last_where(entry => entry.key < revision)
  after = try @marks.entry_list().first_where(entry => entry.key >= revision)
  if before.value == after.value { none } else { (before.value, after.value) }
}
