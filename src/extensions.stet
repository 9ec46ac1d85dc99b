// The routes by which instructors give one student longer than the rest.
import error
import json { Json }
import server/http { Request, Response, SignedIn }
import server/saved_state { Tx }
import server/verbs { Verbs }
import ./access
import ./deadlines
import ./state { Allowance, AssignmentId, database, State }

pub fn add_routes(edit router: http.Router<Text>) {
  router.read("GET /courses/:course/assignments/:assignment/extensions", list)
  router.write("PUT /courses/:course/assignments/:assignment/extensions/:student", give)
  router.write("DELETE /courses/:course/assignments/:assignment/extensions/:student", withdraw)
}

data Extension is Json { student: Text, deadline: Moment }
data Extensions is Json { extensions: List<Extension> }

fn list(caller: SignedIn<Text>, request: Request, course: Str, assignment: Str) -> Extensions {
  database.read(request, state => {
    (id, _) = access.instructor(state, caller.id, course).assignment(state, assignment)
    extensions = state.students(id.course).filter_map(((account, name)) => {
      Extension { student: name, deadline: try state.allowance(id, account).extension }
    })

    Extensions { extensions }
  })
}

data NewExtension is Json { deadline: Moment }

fn give(
  caller: SignedIn<Text>,
  request: Request,
  course: Str,
  assignment: Str,
  student: Str,
  new: NewExtension,
) -> Response {
  database.write(request, caller, (state, tx) => {
    (id, found) = access.instructor(state, tx.user_id, course).assignment(state, assignment)
    (account, name) = unreleased_student(state, tx, id, student)
    if new.deadline <= found.deadline {
      fail error.conflict("That isn't later than the assignment's deadline.", code: "not_later")
    }

    deadlines.set_extension(edit state, id, account, new.deadline)
    http.json_of(200, Extension { student: name, deadline: new.deadline })
  })
}

fn withdraw(
  caller: SignedIn<Text>,
  request: Request,
  course: Str,
  assignment: Str,
  student: Str,
) -> Response {
  database.write(request, caller, (state, tx) => {
    (id, _) = access.instructor(state, tx.user_id, course).assignment(state, assignment)
    (account, _) = unreleased_student(state, tx, id, student)
    if state.allowance(id, account).extension is none { fail error.not_found() }

    deadlines.set_extension(edit state, id, account, none)
    http.empty(204)
  })
}

// Returns the account id and the name of a student whose extension can still be changed.
fn unreleased_student(state: State, tx: Tx, id: AssignmentId, name: Str) -> (Text, Text) {
  member = error.found(tx.members.by_name(name))
  if state.role(id.course, member.id) != :student { fail error.not_found() }
  if deadlines.is_released_to(state.assignment(id), state.allowance(id, member.id)) {
    fail error.conflict("Their results have been released.", code: "released")
  }

  (member.id, member.name)
}

// For someone who stops being a student of the course.
pub fn end_all(edit state: State, course: Str, account: Str) {
  claim state.endings_last(old state)
  claim every key: (AssignmentId, Text) {
    key.0.course == course or state.allowances.row(key) == (old state).allowances.row(key)
  }

  for (id, _) in state.allowances.all_with_key(it => it.student, (course, account)).keys() {
    invariant state.endings_last(old state)
    invariant every key: (AssignmentId, Text) {
      state.allowances.row(key) == (old state).allowances.row(key)
        or state.allowances.row(key)?.extension is none
    }

    deadlines.set_extension(edit state, id, account, none)
  }
}
