// The routes by which instructors correct an assignment's tests.
import error
import json { Json }
import server/http { Request, Response, SignedIn }
import server/saved_state { Tx }
import server/verbs { Verbs }
import ./access
import ./assignments { save_scripts, whole_suite }
import ./drafts { GroupDraft, Script, TestDraft }
import ./planning
import ./state { AssignmentId, Correction, database, State }
import ./suite { Group, Groups, Suite, Test }

const one_script = http.Options { max_body: 400_000, cpu: 2s }

pub fn add_routes(edit router: http.Router<Text>) {
  router.with(whole_suite, group => {
    group.read("GET /courses/:course/assignments/:assignment/groups", show_groups)
    group.write("PUT /courses/:course/assignments/:assignment/groups", replace_groups)
  })

  router.with(one_script, group => {
    group.write("PUT /courses/:course/assignments/:assignment/tests/:test_name", fix_test)
  })
}

// An instructor gets this, edits its groups and puts it back.
data SuiteDraft is Json { revision: Int, groups: List<GroupDraft> }

fn show_groups(
  caller: SignedIn<Text>,
  request: Request,
  course: Str,
  assignment: Str,
) -> SuiteDraft {
  database.read(request, state => {
    (id, found) = access.instructor(state, caller.id, course).assignment(state, assignment)
    Suite { revision, groups } = found.suite
    SuiteDraft { revision, groups: groups.map(group => draft_of(state, id, groups, group)) }
  })
}

fn draft_of(state: State, id: AssignmentId, groups: Groups, group: Group) -> GroupDraft {
  GroupDraft {
    name: group.name,
    points: group.points,
    requires: group.requires.map(need => groups[need].name),
    tests: group.tests.map(Test { name, version, is_hidden, .. } => {
      TestDraft { name, script: state.script(id, name, version), hidden: is_hidden }
    }),
  }
}

// The body can be large, so it isn't parsed until the caller is known to be an instructor.
fn replace_groups(
  caller: SignedIn<Text>,
  request: Request,
  course: Str,
  assignment: Str,
  body: http.Later<SuiteDraft>,
) -> Response {
  _ = access.instructor(database.state(), caller.id, course)
  sent = body.read()
  wanted = drafts.to_groups(sent.groups)
  database.write(request, caller, (state, tx) => {
    (id, found) = access.instructor(state, tx.user_id, course).assignment(state, assignment)
    if sent.revision != found.suite.revision {
      fail error.conflict("The tests are now at revision {found.suite.revision}.", code: "stale")
    }

    revised = found.suite.revised(wanted)
    save_scripts(edit state, id, revised, sent.groups)
    correct(edit state, tx, id, revised)
  })
}

data Fix is Json { script: Script }

fn fix_test(
  caller: SignedIn<Text>,
  request: Request,
  course: Str,
  assignment: Str,
  test_name: Str,
  fix: Fix,
) -> Response {
  script_hash = drafts.hash(fix.script)
  database.write(request, caller, (state, tx) => {
    (id, found) = access.instructor(state, tx.user_id, course).assignment(state, assignment)
    current = error.found(found.suite.test(test_name))
    revised = found.suite.with_script(test_name, script_hash)
    if script_hash != current.script_hash {
      state.scripts.insert((id, test_name, revised.revision), fix.script)
    }

    correct(edit state, tx, id, revised)
  })
}

data Corrected is Json { revision: Int, changed_tests: List<Text> }

// Makes `revised` the current suite, unless it changes nothing, and queues what has to be rerun.
fn correct(edit state: State, tx: Tx, id: AssignmentId, revised: Suite) -> Response {
  var assignment = state.assignment(id)
  if revised.groups == assignment.suite.groups {
    return http.json_of(200, Corrected { revision: assignment.suite.revision, changed_tests: [] })
  }

  assignment.suite = revised
  state.assignments.put(id, assignment)
  changed_tests =
    revised.tests().filter(each => each.version == revised.revision).map(each => each.name)
  author = state.people.get((id.course, tx.user_id)) else panic("an instructor is on the roster")
  state.corrections.insert((id, revised.revision), Correction {
    author: author.name,
    made_at: tx.now,
    changed_tests,
  })

  planning.plan_after_correction(edit state, id)
  http.json_of(200, Corrected { revision: revised.revision, changed_tests })
}
