import ./suite { GroupPoints }

// A chain: "c" requires "b", which requires "a". Tests whose names end in "h" are hidden.
fn chain(version: Int = 1) -> Groups {
  [
    group(0.1, [], ["a", "ah"], version),
    group(0.2, [0], ["b", "bh"], version),
    group(4, [1], ["c"], version),
  ]
}

fn group(points: GroupPoints, requires: List<Size>, names: [Str], version: Int) -> Group {
  tests = names.map(name => Test { name, script_hash: "", is_hidden: name.ends_with("h"), version })
  Group { name: names[0], points, requires, tests }
}

fn reported(passed: Str, failed: Str = "") -> Results {
  var results = Results()
  for name in passed.words() { results[name] = Result { version: 1, verdict: :passed } }
  for name in failed.words() { results[name] = Result { version: 1, verdict: :failed } }
  results
}

fn due(results: Results, part: Part) -> Text {
  tests_to_run(chain(), results, part).map(each => each.name).join(" ")
}

test "a group's tests wait for its prerequisites" {
  expect due(reported(""), :visible) == "a" and due(reported(""), :hidden) == "ah"
  expect due(reported("a"), :visible) == "b" and due(reported("a"), :hidden) == "ah"
  expect due(reported("a ah"), :hidden) == "bh"
}

test "a failure skips everything that depends on it" {
  results = reported("ah", "a")
  expect outcomes(chain(), results, :all) == [:failed, :skipped, :skipped]
  expect due(results, :visible) == "" and due(results, :hidden) == ""
  expect mark(chain(), results) == 0
}

test "a hidden failure costs the points, but the visible tests after it still run" {
  results = reported("a b", "ah")
  expect due(results, :visible) == "c" and due(results, :hidden) == ""
  expect outcomes(chain(), results, :visible) == [:passed, :passed, :pending]
  expect mark(chain(), results) == 0
}

test "a mark is exact, and there's none while a test lacks a current result" {
  expect mark(chain(), reported("a ah b bh", "c")) == 0.3
  expect mark(chain(), reported("a ah b bh c")) == 4.3
  expect mark(chain(), reported("a ah b c")) is none
  expect mark(chain(version: 2), reported("a ah b bh c")) is none
}
