// What a submission's results mean under a suite: which groups passed, which tests to run next, and
// the mark. Nothing here is stored, so a correction can't leave any of it out of date.
part grading_rules

import ./suite { Group, Groups, Points, Test }

// There's no case for a runner's breakdown, which leaves the test without a result.
pub type Verdict = passed | failed

pub data Result { version: Int, verdict: Verdict }

// The latest result of each test, by name.
pub type Results = Map<Text, Result>

// A result of an earlier version doesn't count.
pub fn current_verdict(results: Results, of: Test) -> Verdict? {
  claim (result == :passed) == has_result(results, of, :passed)
  claim (result == :failed) == has_result(results, of, :failed)

  found = try results.get(of.name)
  if found.version == of.version { found.verdict } else { none }
}

// Which tests are taken into account. Under `visible`, it's as if the hidden ones didn't exist.
pub type Scope = visible | all

pub fn Scope.covers(self, each: Test) -> Bool {
  claim result == (self == :all or not each.is_hidden)

  not (each.is_hidden and self == :visible)
}

// A group is `skipped` if a prerequisite failed or was skipped.
pub type Outcome = passed | failed | skipped | pending

// Returns the outcome of each group.
pub fn outcomes(groups: Groups, results: Results, scope: Scope) -> List<Outcome> {
  claim result.size == groups.size
  claim every at in 0..groups.size { describes(result[at], groups, results, scope, at) }

  var found = List<Outcome>()
  for group in groups { found.push(outcome(group, found, results, scope)) }
  found
}

fn outcome(group: Group, earlier: [Outcome], results: Results, scope: Scope) -> Outcome {
  if group.requires.any(need => earlier[need] is :failed | :skipped) { return :skipped }
  if group.tests.any(each => scope.covers(each) and current_verdict(results, each) == :failed) {
    return :failed
  }

  has_passed = group.requires.all(need => earlier[need] == :passed)
    and group.tests.all(each => not scope.covers(each) or current_verdict(results, each) == :passed)
  if has_passed { :passed } else { :pending }
}

// Returns none while any group's outcome is still open.
pub fn mark(groups: Groups, results: Results) -> Points? {
  claim is_mark(result, groups, results)

  found = outcomes(groups, results, :all)
  if found.has(:pending) { return none }
  var total: Points = 0
  for at, group in groups {
    if found[at] == :passed { total += group.points }
  }

  total
}

// Visible and hidden tests never share a job. Otherwise a program could copy a hidden test's input
// to a visible test's output, or give a hidden result away by breaking its runner.
pub type Part = visible | hidden

pub fn part_of(each: Test) -> Part {
  if each.is_hidden { :hidden } else { :visible }
}

// A visible test waits only for visible prerequisites, since skipping it would show that a hidden
// one had failed.
fn Part.scope(self) -> Scope {
  if self == :visible { :visible } else { :all }
}

// Returns the tests of that part that can be run now and have no current result.
pub fn tests_to_run(groups: Groups, results: Results, part: Part) -> List<Test> {
  claim every each in result {
    any at in 0..groups.size { is_due(groups, results, part, at, each) }
  }

  claim every at in 0..groups.size {
    every each in groups[at].tests {
      if is_due(groups, results, part, at, each) { result.has(each) }
    }
  }

  claim result.is_empty() == not has_due(groups, results, part)

  found = outcomes(groups, results, part.scope())
  var due = List<Test>()
  for group in groups {
    if group.requires.all(need => found[need] == :passed) {
      due.append(
        group.tests.filter(each => part_of(each) == part and current_verdict(results, each) is none)
      )
    }
  }

  due
}
