// Who may do what. Handlers start by getting one of these checks, and take the course from it.
import error
import server/api_keys
import server/http
import server/members
import ./deadlines
import ./grading { Scope }
import ./queue { Job, Task, TaskId }
import ./state { Allowance, Assignment, AssignmentId, Role, State }
import ./suite { Test }

// Someone who is on a course's roster.
pub check Viewer { pub readonly course: Text, pub readonly account: Text, pub readonly role: Role }

// An outsider gets 404, as if the course didn't exist.
pub fn viewer(state: State, account: Str, course: Str) -> Viewer {
  claim succeeds == (state.role(course, account) is not none)
  claim if succeeds {
    result.course == course
      and result.account == account
      and state.role(course, account) == result.role
  }

  Viewer { course, account, role: error.found(state.role(course, account)) }
}

pub fn instructor(state: State, account: Str, course: Str) -> Viewer {
  claim succeeds == (state.role(course, account) == :instructor)

  found = viewer(state, account, course)
  if found.role != :instructor {
    fail error.forbidden("Only an instructor can do that.", code: "not_instructor")
  }

  found
}

pub fn student(state: State, account: Str, course: Str) -> Viewer {
  claim succeeds == (state.role(course, account) == :student)

  found = viewer(state, account, course)
  if found.role != :student {
    fail error.forbidden("Only a student can do that.", code: "not_student")
  }

  found
}

// Finds one of the assignments in the viewer's course.
pub fn Viewer.assignment(self, state: State, name: Str) -> (AssignmentId, Assignment) {
  id = AssignmentId { course: @course, name }
  (id, error.found(state.assignments.get(id)))
}

// A classmate's work gets 404, whether or not there is any.
pub fn Viewer.check_may_read_work(self, of_student: Str) {
  claim succeeds == (@role == :instructor or of_student == @account)

  if @role == :student and of_student != @account { fail error.not_found() }
}

// Which tests' results the viewer may see.
pub fn Viewer.scope(self, of: Assignment, own: Allowance) -> Scope {
  claim (result == :visible) == (@role == :student and (not of.is_released or own.is_held_back))

  if @role == :instructor or deadlines.is_released_to(of, own) { :all } else { :visible }
}

// A runner's key belongs to one course.
pub fn course_of_runner(all: members.Members, caller: http.SignedIn<Text>) -> Text {
  api_keys.team_of(all, caller) else fail error.forbidden("Only a runner can do that.")
}

// A job, in the hands of the runner that claimed it.
pub check HeldJob { pub readonly task_id: TaskId, pub readonly task: Task, pub readonly job: Job }

// Another runner's job gets 404, and so does one that's over.
pub fn held_job(state: State, runner: Str, job_id: Str, now: Moment) -> HeldJob {
  claim if succeeds { result.job.runner == runner and now < result.job.expires_at }
  claim if succeeds {
    identical(state.queue.get(result.task_id), some(result.task))
      and identical(result.task.job(), some(result.job))
  }

  if state.queue.find_job(job_id) is some((task_id, task))
      and task.stage is :running(job)
      and job.runner == runner
      and now < job.expires_at {
    return HeldJob { task_id, task, job }
  }

  fail error.not_found()
}

// The job's tests, without any that have been corrected, hidden or removed since it began.
pub fn HeldJob.current_tests(self, state: State) -> List<Test> {
  claim if state.assignments.row(@task_id.submission.assignment) is some(assignment) {
    every each: Test {
      result.has(each)
        == (assignment.suite.groups.any(group => group.tests.has(each))
          and @job.versions.get(each.name) == each.version
          and each.is_hidden == @task_id.is_hidden)
    }
  }

  state.assignment(@task_id.submission.assignment).suite.tests().filter(each => {
    @job.versions.get(each.name) == each.version and each.is_hidden == @task_id.is_hidden
  })
}
