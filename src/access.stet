// Who may do what. Handlers start by getting one of these checks, and take the course from it.
import error
import ./state { Assignment, AssignmentId, Role, State }

// Someone who is on a course's roster.
pub check Viewer { pub readonly course: Text, pub readonly account: Text, pub readonly role: Role }

// An outsider gets 404, as if the course didn't exist.
pub fn viewer(state: State, account: Str, course: Str) -> Viewer {
  claim succeeds == (state.role(course, account) is not none)
  claim if succeeds {
    result.course == course
      and result.account == account
      and state.role(course, account) == result.role
  }

  Viewer { course, account, role: error.found(state.role(course, account)) }
}

pub fn instructor(state: State, account: Str, course: Str) -> Viewer {
  claim succeeds == (state.role(course, account) == :instructor)

  found = viewer(state, account, course)
  if found.role != :instructor {
    fail error.forbidden("Only an instructor can do that.", code: "not_instructor")
  }

  found
}

// Finds one of the assignments in the viewer's course.
pub fn Viewer.assignment(self, state: State, name: Str) -> (AssignmentId, Assignment) {
  id = AssignmentId { course: @course, name }
  (id, error.found(state.assignments.get(id)))
}
