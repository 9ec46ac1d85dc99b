// Groups of tests as an instructor writes them, and the checks that make them fit for a suite.
import codec
import error
import json { Json }
import sha256
import ./state { Name }
import ./suite { Group, GroupPoints, Groups, max_groups, Test }

// A correction looks at every test of every student in one change, which other writers wait for.
const max_tests = 500

// Only the runners know what a script means.
pub type Script = Text where it.size <= 65_536, "can be at most 65,536 bytes"

// `hidden` has no default, so that a test isn't shown by mistake.
pub data TestDraft is Json { name: Name, script: Script, hidden: Bool }

pub data GroupDraft is Json {
  name: Name,
  points: GroupPoints,
  requires: List<Name> = [],
  tests: List<TestDraft>,
}

pub fn hash(script: Str) -> Text { codec.hex(sha256.sha256(script)) }

// Fails with 400 if the drafts don't make a suite.
pub fn to_groups(drafts: [GroupDraft]) -> Groups {
  claim if succeeds { suite.has_unique_names(result) }
  claim if succeeds {
    result.size == drafts.size
      and every at in 0..drafts.size { is_as_drafted(result, at, drafts[at]) }
  }

  error.check(1 <= drafts.size <= max_groups, "There must be 1 to {max_groups} groups.")
  error.check(
    drafts.sum(draft => draft.tests.size) <= max_tests,
    "There can be at most {max_tests} tests.",
  )

  var groups = List<Group>(), test_names = Set<Text>()
  for at, draft in drafts {
    invariant groups.size == at and suite.has_unique_names(groups)
    invariant every done in 0..at { is_as_drafted(groups, done, drafts[done]) }
    invariant every group in groups {
      every each in group.tests { test_names.has(each.name) }
    }

    error.check(not draft.tests.is_empty(), "Group {at + 1} has no tests.")
    error.check(position(groups, draft.name) is none, "Group {at + 1} has another group's name.")
    spec earlier_names = test_names
    for place, each in draft.tests {
      invariant every name in earlier_names { test_names.has(name) }
      invariant every i in 0..place {
        test_names.has(draft.tests[i].name) and not earlier_names.has(draft.tests[i].name)
      }

      invariant every i in 0..place {
        every j in 0..i { draft.tests[i].name != draft.tests[j].name }
      }

      error.check(not test_names.has(each.name), "A test in group {at + 1} has another's name.")
      test_names.add(each.name)
    }

    requires = Set.of(draft.requires).map(name => {
      position(groups, name)
        else fail error.bad_request("Group {at + 1} can only require groups that come before it.")
    })

    tests = draft.tests.map(each => {
      Test { name: each.name, script_hash: hash(each.script), is_hidden: each.hidden }
    })

    groups.push(Group { name: draft.name, points: draft.points, requires, tests })
  }

  groups
}

fn position(groups: [Group], name: Str) -> Size? { groups.find_where(group => group.name == name) }

spec fn is_as_drafted(groups: [Group], at: Int, draft: GroupDraft) -> Bool {
  if not 0 <= at < groups.size { return false }
  Group { name, points, requires, tests } = groups[at]
  name == draft.name
    and points == draft.points
    and (every need in requires {
      need < at and draft.requires.any(needed => needed == groups[need].name)
    })
    and (every needed in draft.requires {
      any need in requires { need < at and groups[need].name == needed }
    })
    and tests.size == draft.tests.size
    and every place in 0..tests.size {
      tests[place].name == draft.tests[place].name
        and tests[place].is_hidden == draft.tests[place].hidden
        and tests[place].script_hash == hash(draft.tests[place].script)
    }
}
