// A job's life: it's handed to a runner, may be renewed, and ends with a report or by expiring.
part dispatch_rules

import ./access { HeldJob }
import ./grading { Part, tests_to_run }
import ./mark_changes
import ./planning { has_same_submissions, has_same_work, is_queued, is_visible_planned, plan }
import ./privacy
import ./queue { Breakdown, Job, Queue, Task, TaskId }
import ./reports { Reports }
import ./state { AssignmentId, State }
import ./timing

// A runner in a crash loop never reports, so it's never paused. This stops it taking every job.
const max_jobs_held = 16

// Gives `runner` all that the next task can run now. Returns none if nothing is waiting, or if
// it may not have a job yet.
pub fn start_job(edit state: State, course: Str, runner: Str, job_id: Str, now: Moment) -> Job? {
  claim if is_queued(old state)
      and (old state).queue.next(course) is some((id, _))
      and id.is_hidden {
    is_unnoticed(state, old state)
  }

  claim match (old state).queue.next(course) {
    some((id, _)) if may_claim(old state, runner, now) => result is some(job)
      and job.runner == runner
      and state.queue.task(id)?.job() == job
      and has_all_due(job, old state, id)
    else => result is none and identical(state, old state)
  }

  claim if is_queued(old state) { is_queued(state) }

  if timing.is_paused(state, runner, now) { return none }
  if state.queue.held_by(runner, now).size >= max_jobs_held { return none }

  (id, task) = try state.queue.next(course)
  groups = state.assignment(id.submission.assignment).suite.groups
  due = tests_to_run(groups, state.submission(id.submission).results, id.part())
  if due.is_empty() { panic("a task only waits while it has tests to run") }

  versions = Map.of(due, each => (each.name, each.version))
  expires_at = timing.job_expiry(started_at: now, now: now)
  job = Job { id: job_id, runner, versions, started_at: now, expires_at }
  state.queue.put(id, Task { ..task, stage: :running(job) })
  job
}

pub fn renew_job(edit state: State, held: HeldJob, now: Moment) -> Job {
  claim if is_queued(old state) and held.task_id.is_hidden { is_unnoticed(state, old state) }

  job = Job { ..held.job, expires_at: timing.job_expiry(held.job.started_at, now) }
  state.queue.put(held.task_id, Task { ..held.task, stage: :running(job) })
  job
}

// Saves a job's verdicts, and queues whatever the submission needs next.
pub fn finish_job(edit state: State, held: HeldJob, reported: Reports, now: Moment) {
  claim if is_queued(old state) and (old state).has_unique_test_names() and held.task_id.is_hidden {
    is_unnoticed(state, old state)
  }

  claim if is_queued(old state) { is_queued(state) }
  claim has_same_submissions(state, old state)

  claim reports.has_just_the_verdicts(state, old state, held, reported)

  // No runner is stopped if it judged anything, or for work that had already broken down.
  claim every runner: Text {
    if state.paused_runners.row(runner) != (old state).paused_runners.row(runner) {
      runner == held.job.runner
        and held.task.breakdown is none
        and every name: Text { reported.get(name)?.verdict is not some(:passed | :failed) }
    }
  }

  id = held.task_id.submission
  if reports.save_verdicts(edit state, held, reported) is some(missed) {
    detail = reported.get(missed.name).map(report => reports.output_of(report)) else "no verdict"
    rest(edit state.queue, held.task_id, "{missed.name}: {detail}", now)
    if is_runner_suspect(held, reported) { timing.pause(edit state, held.job.runner, now) }
  } else {
    state.queue.remove(held.task_id)
  }

  current = state.assignment(id.assignment).suite
  prove if is_queued(old state) and (old state).has_unique_test_names() and held.task_id.is_hidden {
    is_visible_planned(state, id, current.groups)
  } by {
    if (old state).submissions.row(id) is some(was) and state.submissions.row(id) is some(saved) {
      grading.same_visible_outcomes(current.groups, was.results, saved.results)
    }
  }

  plan(edit state, id, current.groups)
  mark_changes.settle(edit state, id.assignment, id.student, current)
}

// A verdict shows that the runner works, and a second breakdown points to the task.
fn is_runner_suspect(held: HeldJob, reported: Reports) -> Bool {
  held.task.breakdown is none and reported.all((_, report) => report.verdict == :runner_error)
}

// Runs when a task's job expires or its rest is over.
pub fn on_time_up(edit state: State, id: TaskId, now: Moment) {
  claim has_same_work(state, old state)
  claim if is_queued(old state) and id.is_hidden { is_unnoticed(state, old state) }
  claim if is_queued(old state) { is_queued(state) }

  task = state.queue.get(id) else panic("a task that's due is there")
  if task.stage is :running(_) {
    rest(edit state.queue, id, "the runner didn't report in time", now)
  } else {
    state.queue.put(id, Task { ..task, stage: :waiting })
  }

  plan(edit state, id.submission, state.assignment(id.submission.assignment).suite.groups)
}

// Ends a job that broke down. It's only given the queue, so it can't touch a student's results.
fn rest(edit queue: Queue, id: TaskId, reason: Str, now: Moment) {
  task = queue.get(id) else panic("a job has a task")
  job = task.job() else panic("only a running task breaks down")
  count = (task.breakdown?.count else 0) + 1
  breakdown = Breakdown { count, runner: job.runner, reason }
  queue.put(id, Task { ..task, stage: :resting(now + timing.rest_after(count)), breakdown })
}
