// An assignment's tests, and how a correction gives them new versions.
part suite_rules

pub type Points = Decimal(2)
pub type GroupPoints = Points where 0 <= it <= 1_000_000

// `version` is the suite's revision when the test last changed in a way that voids its results.
// The script itself is large, so it's stored apart.
pub data Test { name: Text, script_hash: Text, is_hidden: Bool, version: Int = 0 }

// `requires` has the positions of the group's prerequisites.
pub data Group { name: Text, points: GroupPoints, requires: List<Size>, tests: List<Test> }

// Prerequisites come first, so there are no cycles.
pub type Groups = List<Group>
  where it.size <= max_groups and every at in 0..it.size { it[at].requires.all(need => need < at) }

pub const max_groups = 100

// Revision 0 has no tests, and each correction adds 1.
// No version is ahead of its revision, so the next revision's are new.
pub data Suite { revision: Int = 0, groups: Groups = [] }
  where groups.all(group => group.tests.all(each => each.version <= revision))

pub fn Suite.tests(self) -> List<Test> { @groups.flat_map(group => group.tests) }

// A test's name is unique in its suite, so it keeps its results if it moves to another group.
pub fn Suite.test(self, name: Str) -> Test? {
  claim if result is some(found) {
    found.name == name and @groups.any(group => group.tests.has(found))
  } else {
    @groups.all(group => group.tests.all(each => each.name != name))
  }

  for group in @groups {
    if group.tests.first_where(each => each.name == name) is some(found) { return found }
  }

  none
}

// Returns the next revision, which has these groups. The versions in `wanted` are ignored.
pub fn Suite.revised(self, wanted: Groups) -> Suite {
  claim result.revision == @revision + 1 and result.groups.size == wanted.size
  claim every at in 0..wanted.size { is_same_but_for_versions(result.groups[at], wanted[at]) }
  claim result.follows(self)
  claim if has_unique_names(wanted) { has_unique_names(result.groups) }

  Suite {
    revision: @revision + 1,
    groups: wanted.map(group => Group {
      ..group,
      tests: group.tests.map(each => @versioned(each)),
    }),
  }
}

// Returns the next revision, in which one test has another script.
pub fn Suite.with_script(self, name: Str, script_hash: Str) -> Suite {
  claim result.revision == @revision + 1 and result.groups.size == @groups.size
  claim result.follows(self)
  claim if has_unique_names(@groups) { has_unique_names(result.groups) }

  // Every other test is left exactly as it was, so its results still count.
  claim if has_unique_names(@groups) {
    every at in 0..@groups.size {
      is_fixed(result.groups[at], @groups[at], name, script_hash, result.revision)
    }
  }

  @revised(@groups.map(group => {
    tests =
      group.tests.map(each => if each.name == name { Test { ..each, script_hash } } else { each })
    Group { ..group, tests }
  }))
}

// A test that's made visible is run again, though its script is the same. It last ran beside hidden
// tests, which its output may quote, and whether it ran at all depended on their results.
fn Suite.versioned(self, wanted: Test) -> Test {
  claim result == Test { ..wanted, version: result.version }
  claim has_right_version(result, self)

  if @test(wanted.name) is some(current) {
    is_revealed = current.is_hidden and not wanted.is_hidden
    if current.script_hash == wanted.script_hash and not is_revealed {
      return Test { ..wanted, version: current.version }
    }
  }

  Test { ..wanted, version: @revision + 1 }
}
