// What `State.rules` tests on every change, under the same headings. Each method is called on the
// state after the change, and looks at the rows that differ from `before`. They're `inline`
// because several rules can't be proved otherwise.
part of state

// ## Who changes a course

inline fn State.courses_are_by_admin(self, before: State, tx: Tx) -> Bool {
  @courses.all_changes(before.courses, (_, _, _) => tx.role >= admin_role)
}

inline fn State.rosters_are_by_staff(self, before: State, tx: Tx) -> Bool {
  @people.all_changes(before.people, ((course, _), _, _) => {
    before.role(course, tx.user_id) == :instructor or tx.role >= admin_role
  })
}

inline fn State.assignments_are_by_instructors(self, before: State, tx: Tx) -> Bool {
  @assignments.all_changes(before.assignments, (id, _, _) => {
    before.role(id.course, tx.user_id) == :instructor
  })
}

inline fn State.allowances_are_by_instructors(self, before: State, tx: Tx) -> Bool {
  @allowances.all_changes(before.allowances, ((id, _), _, _) => {
    before.role(id.course, tx.user_id) == :instructor
  })
}

// ## Submissions

inline fn State.new_work_is_own_and_in_time(self, before: State, tx: Tx) -> Bool {
  @submissions.all_changes(before.submissions, (id, earlier, later) => {
    earlier is not none
      or (id.student == tx.user_id
        and before.assignments.get(id.assignment) is some(assignment)
        and later is some(saved)
        and is_in_time(assignment, before.allowance(id.assignment, id.student), saved, tx.now))
  })
}

// This doesn't ask deadlines.stet, or a mistake there would change the rule too.
fn is_in_time(assignment: Assignment, allowance: Allowance, sent: Submission, now: Moment) -> Bool {
  deadlines = [assignment.deadline, allowance.extension else assignment.deadline]
  deadlines.any(deadline => sent.sent_at <= deadline + 5s and now <= deadline + 10s)
    and (allowance.extension is not none or not (assignment.is_closed or assignment.is_released))
    and (allowance.is_held_back or not assignment.is_released)
    and not allowance.is_closed
}

inline fn State.work_stays(self, before: State) -> Bool {
  @submissions.all_changes(before.submissions, (_, earlier, later) => {
    later is some(saved) and saved.sent_at == (earlier?.sent_at else saved.sent_at)
  }) and @sources.all_old_rows(before.sources, _ => false)
}

inline fn State.last_submissions_count(self, before: State) -> Bool {
  new_one_counts = @submissions.all_changes(before.submissions, (id, earlier, _) => {
    earlier is not none
      or (id.number == before.submitted(id.assignment, id.student) + 1 and @counts(id))
  })

  latest_is_new = @standings.all_changes(
    before.standings,
    ((assignment, student), earlier, later) => {
      id = SubmissionId { assignment, student, number: later?.latest else return false }
      earlier?.latest == id.number or (@submissions.has(id) and not before.submissions.has(id))
    },
  )

  new_one_counts and latest_is_new
}

// ## Closing

inline fn State.class_closings_wait_and_last(self, before: State, tx: Tx) -> Bool {
  @assignments.all_changes(before.assignments, (_, earlier, later) => {
    saved = later else return false
    if earlier?.is_closed == true and earlier?.deadline == saved.deadline {
      saved.is_closed
    } else {
      not saved.is_closed or tx.now > saved.deadline + 10s
    }
  })
}

inline fn State.student_closings_wait(self, before: State, tx: Tx) -> Bool {
  @allowances.all_changes(before.allowances, ((id, _), earlier, later) => {
    saved = later else return false
    not saved.is_closed
      or earlier?.is_closed == true
      or (tx.now - 10s > (saved.extension else return false)
        and @assignments.read(id, found => tx.now - 10s > found.deadline) == true)
  })
}

// ## Release

inline fn State.releases_wait_and_last(self, before: State, tx: Tx) -> Bool {
  @assignments.all_changes(before.assignments, (_, earlier, later) => {
    if earlier?.is_released == true {
      later?.is_released == true
    } else {
      later is some(saved)
        and (not saved.is_released or saved.is_closed or tx.now > saved.deadline + 10s)
    }
  })
}

inline fn State.holds_back_only_at_first_release(self, before: State) -> Bool {
  @allowances.all_changes(before.allowances, ((id, _), earlier, later) => {
    later?.is_held_back != true
      or earlier?.is_held_back == true
      or before.assignments.read(id, found => found.is_released) == false
  })
}

// ## Results

inline fn State.results_are_by_runners(self, before: State, tx: Tx) -> Bool {
  @submissions.all_changes(before.submissions, (id, earlier, later) => {
    results_are_from_jobs(
      before.queue,
      id,
      earlier?.results else Map(),
      later?.results else Map(),
      tx,
    )
  })
}

// No result is removed, and each new one is for a version in a job that the caller holds.
fn results_are_from_jobs(
  queue: Queue,
  id: SubmissionId,
  earlier: Results,
  later: Results,
  tx: Tx,
) -> Bool {
  jobs = Part.all.filter_map(part => queue.get(TaskId(id, part))?.job())
  earlier.all((name, _) => later.has(name)) and later.all((name, found) => {
    earlier.get(name) == found
      or (earlier.get(name)?.version != found.version
        and jobs.any(
          job => job.runner == tx.user_id
            and tx.now < job.expires_at
            and job.versions.get(name) == found.version
        ))
  })
}

// ## Turns and jobs

inline fn State.new_jobs_are_within_limit(self, before: State, tx: Tx) -> Bool {
  @queue.all_new_holders(before.queue, tx.now, runner => {
    before.queue.held_by(runner, tx.now).size < 16
  })
}

// ## Corrections

inline fn State.history_stays(self, before: State) -> Bool {
  @scripts.all_old_rows(before.scripts, _ => false)
    and @corrections.all_old_rows(before.corrections, _ => false)
    and @mark_changes.all_old_rows(before.mark_changes, _ => false)
}

// ## Reset codes

inline fn State.codes_are_by_staff_for_a_day(self, before: State, tx: Tx) -> Bool {
  @reset_codes.all_changes(before.reset_codes, (account, _, later) => {
    code = later else return true
    code.maker == tx.user_id and code.expires_at == tx.now + 24h and match code.course {
      some(course) =>
        before.role(course, code.maker) == :instructor and before.role(course, account) == :student
      none => tx.role >= admin_role
    }
  })
}
