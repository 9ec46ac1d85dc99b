fn draft(name: Name, requires: List<Name>, tests: List<Name>) -> GroupDraft {
  drafts = tests.map(each => TestDraft { name: each, script: "true", hidden: false })
  GroupDraft { name, points: 1, requires, tests: drafts }
}

test "prerequisites become positions" {
  groups =
    to_groups([draft("a", [], ["x"]), draft("b", [], ["y"]), draft("c", ["b", "a", "b"], ["z"])])
  expect groups[2].requires == [1, 0]
}

test "cycles, unknown prerequisites, empty groups and repeated names are refused" {
  drafts: List<GroupDraft> = match each(0..7) {
    0 => []
    1 => [draft("a", ["a"], ["x"])]
    2 => [draft("a", ["b"], ["x"]), draft("b", ["a"], ["y"])]
    3 => [draft("a", ["missing"], ["x"])]
    4 => [draft("a", [], [])]
    5 => [draft("a", [], ["x"]), draft("a", [], ["y"])]
    else => [draft("a", [], ["x"]), draft("b", [], ["x"])]
  }

  expect to_groups(drafts) fails error.Error { status: 400, .. }
}

test "a suite can be as large as its limits, and no larger" {
  many_tests = List<Name>.filled_by(501, i => "t{i}")
  expect to_groups([draft("a", [], many_tests[..500])]) succeeds
  expect to_groups([draft("a", [], many_tests)]) fails error.Error { status: 400, .. }

  many_groups = List.filled_by(101, i => draft("g{i}", [], ["t{i}"]))
  expect to_groups(many_groups[..100]) succeeds
  expect to_groups(many_groups) fails error.Error { status: 400, .. }
}
