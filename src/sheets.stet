// A submission's results as a reader is shown them. Every reply about a submission is made from its
// sheet, and not from the stored results.
import ./grading { current_verdict, describes, has_result, Outcome, Results, Scope }
import ./suite { Group, Groups, Points, Test }

pub data TestLine { name: Text, is_hidden: Bool, outcome: Outcome }
pub data GroupLine { name: Text, outcome: Outcome, tests: List<TestLine> }
pub data Sheet { groups: List<GroupLine>, mark: Points? }

pub fn sheet(groups: Groups, results: Results, scope: Scope) -> Sheet {
  claim result.groups.size == groups.size
  claim every at in 0..groups.size {
    is_true_of_group(result.groups[at], groups, results, scope, at)
  }

  claim result.mark == if scope == :all { grading.mark(groups, results) } else { none }
  claim if scope == :visible {
    every group in result.groups {
      every line in group.tests { not line.is_hidden }
    }
  }

  found = grading.outcomes(groups, results, scope)
  Sheet {
    groups: List.filled_by(groups.size, at => group_line(groups[at], found[at], results, scope)),
    mark: if scope == :all { grading.mark(groups, results) } else { none },
  }
}

fn group_line(group: Group, outcome: Outcome, results: Results, scope: Scope) -> GroupLine {
  tests =
    group.tests.filter(each => scope.covers(each)).map(each => test_line(each, outcome, results))
  GroupLine { name: group.name, outcome, tests }
}

fn test_line(of: Test, group_outcome: Outcome, results: Results) -> TestLine {
  outcome: Outcome = match current_verdict(results, of) {
    some(:passed) => :passed
    some(:failed) => :failed
    none => if group_outcome == :skipped { :skipped } else { :pending }
  }

  TestLine { name: of.name, is_hidden: of.is_hidden, outcome }
}

pub fn Sheet.is_complete(self) -> Bool {
  @groups.all(group => group.tests.all(each => each.outcome != :pending))
}

// The group has its real outcome, and a line for each test in the scope, in order.
pub spec fn is_true_of_group(
  line: GroupLine,
  groups: Groups,
  results: Results,
  scope: Scope,
  at: Int,
) -> Bool {
  if not 0 <= at < groups.size { return false }
  shown = groups[at].tests.filter(each => scope.covers(each))
  line.name == groups[at].name
    and describes(line.outcome, groups, results, scope, at)
    and line.tests.size == shown.size
    and every place in 0..shown.size {
      is_true_of_test(line.tests[place], shown[place], results, line.outcome == :skipped)
    }
}

// A test that has a result shows it, even if its group was skipped later.
spec fn is_true_of_test(
  line: TestLine,
  of: Test,
  results: Results,
  is_group_skipped: Bool,
) -> Bool {
  (passed, failed) = (has_result(results, of, :passed), has_result(results, of, :failed))
  line.name == of.name
    and line.is_hidden == of.is_hidden
    and (line.outcome == :passed) == passed
    and (line.outcome == :failed) == failed
    and (line.outcome == :skipped) == (is_group_skipped and not passed and not failed)
}

// Whatever the hidden tests' results are, a student's sheet is the same.
pub proof fn hidden_results_make_no_difference(groups: Groups, one: Results, other: Results) {
  require grading.agree_on_visible(groups, one, other)

  claim sheet(groups, one, :visible) == sheet(groups, other, :visible)

  grading.same_visible_outcomes(groups, one, other)
}
