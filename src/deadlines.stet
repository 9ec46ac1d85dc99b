// A student's time to submit: their deadline, the seconds that follow it, closing and release.
//
// Time is *closed* once the store says that it has ended, by a closing or a release. It's *over* if
// it's closed, or if the clock says that it has ended. The clock can be set back, so only closed
// time stays over. The class's goes by the assignment's deadline, and a student's by their own.
import error
import ./state { Allowance, Assignment, AssignmentId, State }

// A request that was sent in time may wait to be read. It's given this long after the deadline.
const reading_window = 5s

// For this long after the deadline, a submission that arrived in time can get its turn to be saved.
const saving_window = 10s

// ## The class's time

pub fn is_closed_to_class(assignment: Assignment) -> Bool {
  assignment.is_closed or assignment.is_released
}

fn is_over_for_class(assignment: Assignment, now: Moment) -> Bool {
  is_closed_to_class(assignment) or now > assignment.deadline + saving_window
}

// ## One student's time

pub fn deadline_for(assignment: Assignment, allowance: Allowance) -> Moment {
  max(assignment.deadline, allowance.extension else assignment.deadline)
}

pub fn is_released_to(assignment: Assignment, allowance: Allowance) -> Bool {
  assignment.is_released and not allowance.is_held_back
}

// Unless they have an extension, their time closes with the class's, even if they're held back.
pub fn is_closed_to(assignment: Assignment, allowance: Allowance) -> Bool {
  is_released_to(assignment, allowance)
    or allowance.is_closed
    or (allowance.extension is none and is_closed_to_class(assignment))
}

fn is_over_for(assignment: Assignment, allowance: Allowance, now: Moment) -> Bool {
  is_closed_to(assignment, allowance) or now > deadline_for(assignment, allowance) + saving_window
}

// For a submission whose turn to be saved has come `now`.
pub fn is_late(
  assignment: Assignment,
  allowance: Allowance,
  arrived_at: Moment,
  now: Moment,
) -> Bool {
  arrived_at > deadline_for(assignment, allowance) + reading_window
    or is_over_for(assignment, allowance, now)
}

// ## Closing and reopening

// Closes the class's time if it's over, and that of each student whose extension is.
pub fn close_if_over(edit state: State, id: AssignmentId, now: Moment) {
  found = state.assignment(id)
  if is_over_for_class(found, now) and not is_closed_to_class(found) {
    state.assignments.put(id, Assignment { ..found, is_closed: true })
  }

  for (key, allowance) in state.allowances.all().under(id).to_list() {
    if allowance.extension is none { continue }
    if is_over_for(found, allowance, now) and not is_closed_to(found, allowance) {
      state.allowances.put(key, Allowance { ..allowance, is_closed: true })
    }
  }
}

// A closing lasts until the deadline that it went by moves.
fn stays_closed(is_closed: Bool, old_deadline: Moment, new_deadline: Moment) -> Bool {
  is_closed and new_deadline == old_deadline
}

pub fn set_deadline(edit state: State, id: AssignmentId, deadline: Moment) {
  found = state.assignment(id)
  is_closed = stays_closed(found.is_closed, found.deadline, deadline)
  moved = Assignment { ..found, deadline, is_closed }
  state.assignments.put(id, moved)
  for (key, own) in state.allowances.all().under(id).to_list() {
    stays = stays_closed(own.is_closed, deadline_for(found, own), deadline_for(moved, own))
    if stays != own.is_closed {
      state.allowances.put(key, Allowance { ..own, is_closed: stays })
    }
  }
}

pub fn set_extension(edit state: State, id: AssignmentId, student: Str, extension: Moment?) {
  claim state.allowances.row((id, student))?.extension == extension
  claim state.allowances.differs_only_at(old state.allowances, (id, student))
  claim identical(state, State { ..old state, allowances: state.allowances })

  (found, own) = (state.assignment(id), state.allowance(id, student))
  moved = Allowance { ..own, extension }
  is_closed = stays_closed(own.is_closed, deadline_for(found, own), deadline_for(found, moved))
  state.allowances.put((id, student), Allowance { ..moved, is_closed })
}

// ## Release

// Hidden tests stay secret from a student for as long as they could still submit.
pub fn release_results(edit state: State, id: AssignmentId, hold_back: Bool, now: Moment) {
  claim if (old state).assignments.row(id) is some(found) {
    succeeds
      == ((now > found.deadline + 10s or found.is_closed or found.is_released)
        and (hold_back or every student: Text { (old state).is_over_for(id, student, now) }))
  }

  claim if succeeds {
    every student: Text {
      state.has_released_to(id, student) == (old state).is_over_for(id, student, now)
    }
  }

  claim if succeeds {
    state.endings_last(old state) and state.releases_are_safe(old state, now)
  }

  found = state.assignment(id)
  if not is_over_for_class(found, now) {
    fail error.conflict("Wait until ten seconds after the deadline.", code: "still_open")
  }

  rows = state.allowances.all().under(id).to_list()
  if not hold_back
      and rows.first_where(row => not is_over_for(found, row.1, now)) is some((key, _)) {
    prove not state.is_over_for(id, key.1, now)
    fail error.conflict("A student's extension isn't over.", code: "still_open")
  }

  for done, (key, allowance) in rows {
    invariant every other: (AssignmentId, Text) {
      state.allowances.row(other) == match (old state).allowances.row(other) {
        some(was) if rows[..done].has((other, was)) =>
          some(Allowance { ..was, is_held_back: not is_over_for(found, was, now) })
        else => (old state).allowances.row(other)
      }
    }

    is_held_back = not is_over_for(found, allowance, now)
    state.allowances.put(key, Allowance { ..allowance, is_held_back })
  }

  prove every student: Text {
    if (old state).allowances.row((id, student)) is some(was) { rows.has(((id, student), was)) }
  }

  state.assignments.put(id, Assignment { ..found, is_released: true })
}
