// A submission's results as a reader is shown them. Every reply about a submission is made from its
// sheet, and not from the stored results.
import ./grading { current_verdict, Outcome, Results, Scope }
import ./suite { Group, Groups, Points, Test }

pub data TestLine { name: Text, is_hidden: Bool, outcome: Outcome }
pub data GroupLine { name: Text, outcome: Outcome, tests: List<TestLine> }
pub data Sheet { groups: List<GroupLine>, mark: Points? }

pub fn sheet(groups: Groups, results: Results, scope: Scope) -> Sheet {
  claim result.mark == if scope == :all { grading.mark(groups, results) } else { none }
  claim if scope == :visible {
    every group in result.groups {
      every line in group.tests { not line.is_hidden }
    }
  }

  found = grading.outcomes(groups, results, scope)
  Sheet {
    groups: List.filled_by(groups.size, at => group_line(groups[at], found[at], results, scope)),
    mark: if scope == :all { grading.mark(groups, results) } else { none },
  }
}

fn group_line(group: Group, outcome: Outcome, results: Results, scope: Scope) -> GroupLine {
  tests =
    group.tests.filter(each => scope.covers(each)).map(each => test_line(each, outcome, results))
  GroupLine { name: group.name, outcome, tests }
}

fn test_line(of: Test, group_outcome: Outcome, results: Results) -> TestLine {
  outcome: Outcome = match current_verdict(results, of) {
    some(:passed) => :passed
    some(:failed) => :failed
    none => if group_outcome == :skipped { :skipped } else { :pending }
  }

  TestLine { name: of.name, is_hidden: of.is_hidden, outcome }
}

pub fn Sheet.is_complete(self) -> Bool {
  @groups.all(group => group.tests.all(each => each.outcome != :pending))
}

// Whatever the hidden tests' results are, a student's sheet is the same.
pub proof fn hidden_results_make_no_difference(groups: Groups, one: Results, other: Results) {
  require grading.agree_on_visible(groups, one, other)

  claim sheet(groups, one, :visible) == sheet(groups, other, :visible)

  grading.same_visible_outcomes(groups, one, other)
}
