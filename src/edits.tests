// Random corrections to a suite, of every kind that an instructor can make.
import json { Json }
import random

pub type Points = Decimal(2)
pub data Case is Json { name: Text, script: Text, hidden: Bool }
pub data Group is Json { name: Text, points: Points, requires: List<Text>, tests: List<Case> }

// "g2" needs "g1", which needs "g0". Each group has a visible test and a hidden one.
pub fn first_groups() -> List<Group> {
  List.filled_by(4, at => Group {
    name: "g{at}",
    points: Points.units(125 << at),
    requires: if at is 1 | 2 { ["g{at - 1}"] } else { [] },
    tests: List.filled_by(2, place => Case {
      name: "t{2 * at + place}",
      script: "",
      hidden: place == 1,
    }),
  })
}

pub fn cases(groups: [Group]) -> List<Case> { groups.flat_map(group => group.tests) }

// Makes one edit, which may change nothing.
pub fn edit_at_random(edit groups: List<Group>, edit rng: random.Rng) {
  (at, other) = (rng.below(groups.size), rng.below(groups.size))
  place = rng.below(groups[at].tests.size)
  new_test = Case {
    name: unused_name("t", cases(groups).map(each => each.name)),
    script: "",
    hidden: rng.below(2) == 0,
  }

  match rng.below(12) {
    0 => groups[at].points += 0.5
    1 if other < at => _ = groups[at].requires.push_unique(groups[other].name)
    1 => groups[at].requires.clear()
    2 | 3 => groups[at].tests[place].hidden = not groups[at].tests[place].hidden
    4 => groups[at].tests.insert(place, new_test)
    5 if cases(groups).size > 1 => _ = groups[at].tests.remove(place)
    6 => {
      moved = groups[at].tests.remove(place)
      groups[other].tests.push(moved)
    }
    7 => groups.insert(at, Group {
      name: unused_name("g", groups.map(group => group.name)),
      points: 7,
      requires: if other < at { [groups[other].name] } else { [] },
      tests: [new_test],
    })
    8 if groups.size > 1 => _ = groups.remove(at)
    9 => {
      moved = groups.remove(at)
      groups.insert(other, moved)
    }
    10 => groups[at].tests[place].name = new_test.name
    else => groups[at].tests[place].script += "!"
  }

  make_valid(edit groups)
}

// The lowest number goes first, so a test or a group that was removed soon comes back.
fn unused_name(letter: Str, names: [Text]) -> Text {
  var number = 0
  while names.has("{letter}{number}") { number += 1 }
  "{letter}{number}"
}

fn make_valid(edit groups: List<Group>) {
  groups.retain(group => not group.tests.is_empty())
  for at in 0..groups.size {
    earlier = groups[..at].map(group => group.name)
    groups[at].requires.retain(name => earlier.has(name))
  }
}
