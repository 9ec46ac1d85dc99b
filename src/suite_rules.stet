// The terms that suite.stet's claims use. None of it runs.
part of suite

pub spec fn has_unique_names(groups: [Group]) -> Bool {
  opaque

  every at in 0..groups.size {
    every place in 0..groups[at].tests.size {
      every other_at in 0..groups.size {
        every other_place in 0..groups[other_at].tests.size {
          if groups[at].tests[place].name == groups[other_at].tests[other_place].name {
            at == other_at and place == other_place
          }
        }
      }
    }
  }
}

// It's the revision after `earlier`, and has a new version of just the tests that need one.
pub spec fn Suite.follows(self, earlier: Suite) -> Bool {
  @revision == earlier.revision + 1 and every group in @groups {
    every each in group.tests { has_right_version(each, earlier) }
  }
}

// A test keeps its version unless it's new, has another script or has been made visible.
spec fn has_right_version(revised: Test, earlier: Suite) -> Bool {
  if earlier.test(revised.name) is some(was)
      and was.script_hash == revised.script_hash
      and (revised.is_hidden or not was.is_hidden) {
    revised.version == was.version
  } else {
    revised.version == earlier.revision + 1
  }
}

spec fn has_same_outline(one: Group, other: Group) -> Bool {
  one.name == other.name
    and one.points == other.points
    and one.requires == other.requires
    and one.tests.size == other.tests.size
}

spec fn is_same_but_for_versions(one: Group, other: Group) -> Bool {
  has_same_outline(one, other) and every place in 0..one.tests.size {
    one.tests[place] == Test { ..other.tests[place], version: one.tests[place].version }
  }
}

// `later` is `earlier`, except that the named test has that script, with a new version if it's new.
spec fn is_fixed(later: Group, earlier: Group, name: Str, script_hash: Str, revision: Int) -> Bool {
  has_same_outline(later, earlier) and every place in 0..later.tests.size {
    (fixed, was) = (later.tests[place], earlier.tests[place])
    if was.name == name and was.script_hash != script_hash {
      fixed.name == name
        and fixed.is_hidden == was.is_hidden
        and fixed.script_hash == script_hash
        and fixed.version == revision
    } else {
      fixed == was
    }
  }
}
