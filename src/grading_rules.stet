// The terms that grading.stet's claims use, and proofs of what must never happen. None of it runs.
part of grading

// ## Terms

pub spec fn has_result(results: Results, of: Test, verdict: Verdict) -> Bool {
  results.get(of.name) is some(found) and found.version == of.version and found.verdict == verdict
}

// Every test of the group passed, and so did every test that it depends on.
spec fn is_earned(groups: Groups, results: Results, scope: Scope, at: Int) -> Bool {
  decreases max(at, 0)

  0 <= at < groups.size
    and (every each in groups[at].tests {
      not scope.covers(each) or has_result(results, each, :passed)
    })
    and (every need in groups[at].requires { is_earned(groups, results, scope, need) })
}

// A runner reported that a test of the group failed, or one that it depends on.
spec fn is_lost(groups: Groups, results: Results, scope: Scope, at: Int) -> Bool {
  decreases max(at, 0)

  0 <= at < groups.size
    and ((any each in groups[at].tests {
      scope.covers(each) and has_result(results, each, :failed)
    }) or (any need in groups[at].requires { is_lost(groups, results, scope, need) }))
}

pub spec fn describes(
  found: Outcome,
  groups: Groups,
  results: Results,
  scope: Scope,
  at: Int,
) -> Bool {
  0 <= at < groups.size
    and (found == :passed) == is_earned(groups, results, scope, at)
    and (found is :failed | :skipped) == is_lost(groups, results, scope, at)
    and (found == :skipped)
      == any need in groups[at].requires { is_lost(groups, results, scope, need) }
}

// The points earned in the first `count` groups, in hundredths.
spec fn earned_units(groups: Groups, results: Results, count: Int) -> Int {
  if not 0 < count <= groups.size { return 0 }
  last = if is_earned(groups, results, :all, count - 1) {
    groups[count - 1].points.units
  } else {
    0
  }

  earned_units(groups, results, count - 1) + last
}

// There's a mark just when every group is decided, and it's the exact sum of those that were
// earned.
pub spec fn is_mark(found: Points?, groups: Groups, results: Results) -> Bool {
  ((found is not none) == every at in 0..groups.size {
    is_earned(groups, results, :all, at) or is_lost(groups, results, :all, at)
  }) and if found is some(total) { total.units == earned_units(groups, results, groups.size) }
}

pub spec fn is_due(groups: Groups, results: Results, part: Part, at: Int, each: Test) -> Bool {
  0 <= at < groups.size
    and groups[at].tests.has(each)
    and each.is_hidden == (part == :hidden)
    and not has_result(results, each, :passed)
    and not has_result(results, each, :failed)
    and every need in groups[at].requires {
      is_earned(groups, results, if part == :hidden { :all } else { :visible }, need)
    }
}

pub spec fn has_due(groups: Groups, results: Results, part: Part) -> Bool {
  opaque

  any at in 0..groups.size {
    any each in groups[at].tests { is_due(groups, results, part, at, each) }
  }
}

spec fn has_no_failure(groups: Groups, results: Results) -> Bool {
  every group in groups {
    every each in group.tests { not has_result(results, each, :failed) }
  }
}

pub spec fn agree_on_visible(groups: Groups, one: Results, other: Results) -> Bool {
  every group in groups {
    every each in group.tests { each.is_hidden or one.get(each.name) == other.get(each.name) }
  }
}

// ## What must never happen

// Until a runner reports that a test's current version failed, the only mark that a student can get
// is full marks.
pub proof fn no_points_lost_without_a_failure(groups: Groups, results: Results) {
  require has_no_failure(groups, results)

  claim if mark(groups, results) is some(total) {
    total.units == groups.sum(group => group.points.units)
  }

  prove every at in 0..groups.size { not is_lost(groups, results, :all, at) }
}

// Nobody is left without a mark once there's nothing more to run.
pub proof fn nothing_due_means_a_mark(found: Points?, groups: Groups, results: Results) {
  require not has_due(groups, results, :visible) and not has_due(groups, results, :hidden)
  require is_mark(found, groups, results)

  claim found is not none

  prove every at in 0..groups.size {
    is_earned(groups, results, :all, at) or is_lost(groups, results, :all, at)
  } by {
    is_decided(groups, results, at)
  }
}

proof fn is_decided(groups: Groups, results: Results, at: Size) {
  require at < groups.size
  require every other in 0..groups.size {
    every each in groups[other].tests {
      not is_due(groups, results, :visible, other, each)
        and not is_due(groups, results, :hidden, other, each)
    }
  }

  decreases at

  claim is_earned(groups, results, :all, at) or is_lost(groups, results, :all, at)
  claim if is_earned(groups, results, :all, at) { is_earned(groups, results, :visible, at) }

  prove every need in groups[at].requires {
    (is_earned(groups, results, :all, need) or is_lost(groups, results, :all, need))
      and if is_earned(groups, results, :all, need) { is_earned(groups, results, :visible, need) }
  } by {
    is_decided(groups, results, need)
  }
}

// Hidden results don't change what a student is told about a group, or which visible tests run.
pub proof fn same_visible_outcomes(groups: Groups, one: Results, other: Results) {
  require agree_on_visible(groups, one, other)

  claim outcomes(groups, one, :visible) == outcomes(groups, other, :visible)
  claim has_due(groups, one, :visible) == has_due(groups, other, :visible)
  claim every each in tests_to_run(groups, one, :visible) {
    tests_to_run(groups, other, :visible).has(each)
  }

  prove every at in 0..groups.size { stands_alike(groups, one, other, at) }
}

spec fn stands_alike(groups: Groups, one: Results, other: Results, at: Int) -> Bool {
  is_earned(groups, one, :visible, at) == is_earned(groups, other, :visible, at)
    and is_lost(groups, one, :visible, at) == is_lost(groups, other, :visible, at)
}
