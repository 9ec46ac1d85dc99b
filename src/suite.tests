fn one_group(tests: [(Str, Str, Bool)], points: GroupPoints = 1) -> Groups {
  made = tests.map(((name, script_hash, is_hidden)) => Test { name, script_hash, is_hidden })
  [Group { name: "all", points, requires: [], tests: made }]
}

fn Suite.versions(self) -> List<Int> { @tests().map(each => each.version) }

test "only a test that changed gets a new version" {
  first = Suite {}.revised(one_group([("a", "1", false), ("b", "1", false)]))
  second = first.revised(one_group([("b", "1", false), ("a", "2", false), ("c", "1", true)], 5))
  expect first.versions() == [1, 1] and second.versions() == [1, 2, 2]
}

test "hiding a test keeps its version, and showing it doesn't" {
  shown = Suite {}.revised(one_group([("a", "1", false)]))
  hidden = shown.revised(one_group([("a", "1", true)]))
  expect hidden.versions() == [1]
  expect hidden.revised(shown.groups).versions() == [3]
}

test "a test that's removed and put back doesn't get its old results" {
  first = Suite {}.revised(one_group([("a", "1", false)]))
  expect first.revised(one_group([("b", "1", false)])).revised(first.groups).versions() == [3]
}

test "a new script gives that test alone a new version, and the same script gives none" {
  first = Suite {}.revised(one_group([("a", "1", false), ("b", "1", true), ("c", "1", false)]))
  expect first.with_script("b", "2").versions() == [1, 2, 1]
  expect first.with_script("b", "1").groups == first.groups
}
