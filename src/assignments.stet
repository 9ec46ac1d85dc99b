// The routes that set up an assignment, describe it and release its results.
import error
import format
import json { Json }
import server/http { Created, Reply, Request, Response, SignedIn }
import server/verbs { Verbs }
import ./access { Viewer }
import ./deadlines
import ./drafts { GroupDraft }
import ./state { Allowance, Assignment, AssignmentId, database, Name, State, Title }
import ./suite { Group, Points, Suite }

// For the routes that carry every script of a suite.
pub const whole_suite = http.Options { max_body: 40_000_000, cpu: 2s }

pub fn add_routes(edit router: http.Router<Text>) {
  router.with(whole_suite, group => group.write("POST /courses/:course/assignments", create))
  router.read("GET /courses/:course/assignments", list)
  router.read("GET /courses/:course/assignments/:assignment", show)
  router.write("PUT /courses/:course/assignments/:assignment/deadline", move_deadline)
  router.write("POST /courses/:course/assignments/:assignment/release", release)
}

// Only a student has a `my_deadline`.
data Summary is Json {
  name: Text,
  title: Text,
  deadline: Moment,
  my_deadline: Moment? = none,
  revision: Int,
  released: Bool,
}

fn summary(id: AssignmentId, assignment: Assignment) -> Summary {
  Assignment { title, deadline, suite, is_released, .. } = assignment
  Summary { name: id.name, title, deadline, revision: suite.revision, released: is_released }
}

fn summary_for(viewer: Viewer, state: State, id: AssignmentId, assignment: Assignment) -> Summary {
  claim if viewer.role == :student and state.assignments.row(id) == assignment {
    result.deadline == assignment.deadline
      and result.my_deadline == state.own_deadline(id, viewer.account)
      and result.released == state.has_released_to(id, viewer.account)
  }

  if viewer.role == :instructor { return summary(id, assignment) }

  allowance = state.allowance(id, viewer.account)
  Summary {
    ..summary(id, assignment),
    my_deadline: deadlines.deadline_for(assignment, allowance),
    released: deadlines.is_released_to(assignment, allowance),
  }
}

data NewAssignment is Json { name: Name, title: Title, deadline: Moment, groups: List<GroupDraft> }

// The body can be large, so it isn't parsed until the caller is known to be an instructor.
fn create(
  caller: SignedIn<Text>,
  request: Request,
  course: Str,
  body: http.Later<NewAssignment>,
) -> Response {
  _ = access.instructor(database.state(), caller.id, course)
  new = body.read()
  first = Suite {}.revised(drafts.to_groups(new.groups))
  database.write(request, caller, (state, tx) => {
    id = AssignmentId {
      course: access.instructor(state, tx.user_id, course).course,
      name: new.name,
    }

    if state.assignments.has(id) { fail error.conflict("That name is in use.", code: "taken") }
    assignment = Assignment { title: new.title, deadline: new.deadline, suite: first }
    state.assignments.insert(id, assignment)
    save_scripts(edit state, id, first, new.groups)
    Created(summary(id, assignment)).respond()
  })
}

// Saves the scripts of the tests whose versions are new in `revised`, which was made from `groups`.
pub fn save_scripts(edit state: State, id: AssignmentId, revised: Suite, groups: [GroupDraft]) {
  for at, group in revised.groups {
    for place, each in group.tests {
      if each.version == revised.revision {
        state.scripts.insert((id, each.name, each.version), groups[at].tests[place].script)
      }
    }
  }
}

data Summaries is Json { assignments: List<Summary> }

fn list(caller: SignedIn<Text>, request: Request, course: Str) -> Summaries {
  database.read(request, state => {
    viewer = access.viewer(state, caller.id, course)
    rows = state.assignments.all_with_key(it => it.course, viewer.course)
    Summaries { assignments: rows.map(row => summary_for(viewer, state, row.key(), row.value())) }
  })
}

data GroupOutline { name: Text, points: Points, requires: List<Text>, visible_tests: List<Text> }
data Outline is Json { summary: format.Flat<Summary>, groups: List<GroupOutline> }

// Students read this, so it has no scripts and doesn't name the hidden tests.
fn show(caller: SignedIn<Text>, request: Request, course: Str, assignment: Str) -> Outline {
  database.read(request, state => {
    viewer = access.viewer(state, caller.id, course)
    (id, found) = viewer.assignment(state, assignment)
    Outline {
      summary: format.Flat(summary_for(viewer, state, id, found)),
      groups: found.suite.groups.map(group => outline(found.suite, group)),
    }
  })
}

fn outline(within_suite: Suite, group: Group) -> GroupOutline {
  GroupOutline {
    name: group.name,
    points: group.points,
    requires: group.requires.map(need => within_suite.groups[need].name),
    visible_tests: group.tests.filter(each => not each.is_hidden).map(each => each.name),
  }
}

data NewDeadline is Json { deadline: Moment }

fn move_deadline(
  caller: SignedIn<Text>,
  request: Request,
  course: Str,
  assignment: Str,
  new: NewDeadline,
) -> Response {
  database.write(request, caller, (state, tx) => {
    (id, found) = access.instructor(state, tx.user_id, course).assignment(state, assignment)
    if found.is_released {
      fail error.conflict("Its results have been released.", code: "released")
    }

    deadlines.set_deadline(edit state, id, new.deadline)
    http.json_of(200, summary(id, state.assignment(id)))
  })
}

data ReleaseOptions is Json { hold_back: Bool = false }
data Released is Json { summary: format.Flat<Summary>, held_back: List<Text> }

// The API lets a plain release have no body, or just `false`. Neither can be read as
// ReleaseOptions, so they're picked out before the body is parsed.
fn is_plain_release(body: http.Body) -> Bool { body.bytes.trim() is "" | "false" }

fn release(
  caller: SignedIn<Text>,
  request: Request,
  course: Str,
  assignment: Str,
  raw: http.Body,
  body: http.Later<ReleaseOptions>,
) -> Response {
  _ = access.instructor(database.state(), caller.id, course)
  hold_back = not is_plain_release(raw) and body.read().hold_back
  database.write(request, caller, (state, tx) => {
    (id, _) = access.instructor(state, tx.user_id, course).assignment(state, assignment)
    deadlines.release_results(edit state, id, hold_back, tx.now)
    held =
      state.students(id.course).filter(((account, _)) => state.allowance(id, account).is_held_back)
    http.json_of(200, Released {
      summary: format.Flat(summary(id, state.assignment(id))),
      held_back: held.map(((_, name)) => name),
    })
  })
}
