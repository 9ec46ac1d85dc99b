import ./grading { Result }

fn two_groups() -> Groups {
  [
    Group { name: "first", points: 1, requires: [], tests: [named("a"), named("secret")] },
    Group { name: "second", points: 2, requires: [0], tests: [named("b")] },
  ]
}

fn named(name: Str) -> Test { Test { name, script_hash: "", is_hidden: name == "secret" } }

fn Sheet.summary(self) -> Text {
  @groups.flat_map(group => group.tests).map(line => "{line.name} {line.outcome.name}").join(", ")
}

test "a hidden failure shows only on the full sheet" {
  var results = Results()
  results["a"] = Result { version: 0, verdict: :passed }
  results["secret"] = Result { version: 0, verdict: :failed }

  visible = sheet(two_groups(), results, :visible)
  expect visible.summary() == "a passed, b pending"
  expect visible.mark is none and not visible.is_complete()

  full = sheet(two_groups(), results, :all)
  expect full.summary() == "a passed, secret failed, b skipped"
  expect full.mark == 0 and full.is_complete()
}
