// What `State.rules` proves of every change without testing it, and the terms that claims about a
// student's time use. None of this runs.
part of state

// A suite only changes by moving on one revision, so no route can void a result that a correction
// doesn't affect, or keep one that it does.
spec fn State.suites_follow(self, before: State) -> Bool {
  every id: AssignmentId {
    if before.assignments.row(id) is some(earlier) and @assignments.row(id) is some(later) {
      later.suite == earlier.suite or later.suite.follows(earlier.suite)
    }
  }
}

// A correction reaches every student in one change, and a change can only write so much. So one
// that changes an assignment has to leave these rows alone, or a large course couldn't make it.
pub spec fn State.has_same_large_rows(self, before: State) -> Bool {
  identical(@submissions, before.submissions)
    and identical(@sources, before.sources)
    and identical(@outputs, before.outputs)
}

// Results are kept by name, so two tests that shared one would share a result, hidden or not.
pub spec fn State.has_unique_test_names(self) -> Bool {
  every id: AssignmentId {
    if @assignments.row(id) is some(assignment) { suite.has_unique_names(assignment.suite.groups) }
  }
}

// A student's submissions are numbered from 1 to their standing's `latest`, with no gaps.
pub spec fn State.is_numbered(self) -> Bool {
  (every id: SubmissionId {
    (@submissions.row(id) is not none) == (1 <= id.number <= @submitted(id.assignment, id.student))
  })
    and every key: (AssignmentId, Text) {
      if @standings.row(key) is some(standing) { standing.latest >= 1 }
    }
}

// The next few don't ask deadlines.stet, or a mistake there would change the rules too.
pub spec fn State.own_deadline(self, id: AssignmentId, student: Text) -> Moment? {
  usual = (try @assignments.row(id)).deadline
  if @allowances.row((id, student))?.extension is some(longer) and longer > usual {
    longer
  } else {
    usual
  }
}

pub spec fn State.has_released_to(self, id: AssignmentId, student: Text) -> Bool {
  @assignments.row(id)?.is_released == true and @allowances.row((id, student))?.is_held_back != true
}

// It's saved that the student can't submit.
pub spec fn State.has_ended_for(self, id: AssignmentId, student: Text) -> Bool {
  found = @assignments.row(id) else return false
  own = @allowances.row((id, student))
  @has_released_to(id, student)
    or own?.is_closed == true
    or (own?.extension is none and (found.is_closed or found.is_released))
}

pub spec fn State.is_over_for(self, id: AssignmentId, student: Text, now: Moment) -> Bool {
  @has_ended_for(id, student)
    or (@own_deadline(id, student) is some(deadline) and now > deadline + 10s)
}

// Results only reach a student whose time is over. No release is taken back.
pub spec fn State.releases_are_safe(self, before: State, now: Moment) -> Bool {
  every id: AssignmentId {
    every student: Text {
      if before.has_released_to(id, student) {
        @has_released_to(id, student)
      } else {
        not @has_released_to(id, student) or before.is_over_for(id, student, now)
      }
    }
  }
}

// Only moving a student's own deadline gives them more time once theirs has ended.
pub spec fn State.endings_last(self, before: State) -> Bool {
  every id: AssignmentId {
    every student: Text {
      if before.has_ended_for(id, student)
          and @own_deadline(id, student) == before.own_deadline(id, student) {
        @has_ended_for(id, student)
      }
    }
  }
}

// No instructor's reset code is left once its student or its maker has lost their role.
pub spec fn State.codes_have_their_roles(self) -> Bool {
  every student: Text {
    if @reset_codes.row(student) is some(code) and code.course is some(course) {
      @people.row((course, student))?.role == :student
        and @people.row((course, code.maker))?.role == :instructor
    }
  }
}

pub proof fn new_state_is_valid() {
  claim State {}.has_unique_test_names()
    and State {}.is_numbered()
    and is_queued(State {})
    and State {}.queue.is_lined_up()
    and State {}.codes_have_their_roles()
}
