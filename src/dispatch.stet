// A job's life: it's handed to a runner, may be renewed, and ends with a report or by expiring.
part dispatch_rules

import ./access { HeldJob }
import ./grading { Part, tests_to_run }
import ./mark_changes
import ./planning {
  has_same_lanes, has_same_submissions, has_same_work, is_queued, is_visible_planned, plan,
}
import ./privacy
import ./queue { Breakdown, Job, lease, Queue, rest_after, Task, TaskId }
import ./reports { Reports }
import ./state { AssignmentId, State }

// A runner that goes on renewing a job for this long has broken down.
const longest_job = 1h

// A broken runner fails faster than a good one works. Without this pause it would take every job.
const runner_pause = 10s

// One in a crash loop never reports, so it's never paused. This keeps it from taking every job.
const max_jobs_held = 16

// The timers edit this many at a time, since a task can be large and other writers have to wait.
const tasks_per_change = 200

// Gives `runner` all that the next task can run now. Returns none if nothing is waiting, or if
// it may not have a job yet.
pub fn start_job(edit state: State, course: Str, runner: Str, job_id: Str, now: Moment) -> Job? {
  claim if is_queued(old state)
      and (old state).queue.next(course) is some((id, _))
      and id.is_hidden {
    is_unnoticed(state, old state)
  }

  claim match (old state).queue.next(course) {
    some((id, _)) if may_claim(old state, runner, now) => result is some(job)
      and job.runner == runner
      and state.queue.task(id)?.job() == job
      and has_all_due(job, old state, id)
    else => result is none and identical(state, old state)
  }

  claim if is_queued(old state) { is_queued(state) }

  if state.paused_runners.get(runner) is some(until) and now < until { return none }
  if state.queue.held_by(runner, now).size >= max_jobs_held { return none }

  (id, task) = try state.queue.next(course)
  groups = state.assignment(id.submission.assignment).suite.groups
  due = tests_to_run(groups, state.submission(id.submission).results, id.part())
  if due.is_empty() { panic("a task only waits while it has tests to run") }

  versions = Map.of(due, each => (each.name, each.version))
  job = Job { id: job_id, runner, versions, started_at: now, expires_at: now + lease }
  state.queue.put(id, Task { ..task, stage: :running(job) })
  job
}

pub fn renew_job(edit state: State, held: HeldJob, now: Moment) -> Job {
  claim if is_queued(old state) and held.task_id.is_hidden { is_unnoticed(state, old state) }

  job = Job { ..held.job, expires_at: min(now + lease, held.job.started_at + longest_job) }
  state.queue.put(held.task_id, Task { ..held.task, stage: :running(job) })
  job
}

// Saves a job's verdicts, and queues whatever the submission needs next.
pub fn finish_job(edit state: State, held: HeldJob, reported: Reports, now: Moment) {
  claim if is_queued(old state) and (old state).has_unique_test_names() and held.task_id.is_hidden {
    is_unnoticed(state, old state)
  }

  claim if is_queued(old state) { is_queued(state) }
  claim has_same_submissions(state, old state)

  claim reports.has_just_the_verdicts(state, old state, held, reported)

  // No runner is stopped if it judged anything, or for work that had already broken down.
  claim every runner: Text {
    if state.paused_runners.row(runner) != (old state).paused_runners.row(runner) {
      runner == held.job.runner
        and held.task.breakdown is none
        and every name: Text { reported.get(name)?.verdict is not some(:passed | :failed) }
    }
  }

  id = held.task_id.submission
  if reports.save_verdicts(edit state, held, reported) is some(missed) {
    detail = reported.get(missed.name).map(report => reports.output_of(report)) else "no verdict"
    rest(edit state.queue, held.task_id, "{missed.name}: {detail}", now)
    if is_runner_suspect(held, reported) {
      state.paused_runners.put(held.job.runner, now + runner_pause)
    }
  } else {
    state.queue.remove(held.task_id)
  }

  current = state.assignment(id.assignment).suite
  prove if is_queued(old state) and (old state).has_unique_test_names() and held.task_id.is_hidden {
    is_visible_planned(state, id, current.groups)
  } by {
    if (old state).submissions.row(id) is some(was) and state.submissions.row(id) is some(saved) {
      grading.same_visible_outcomes(current.groups, was.results, saved.results)
    }
  }

  plan(edit state, id, current.groups)
  mark_changes.settle(edit state, id.assignment, id.student, current)
}

// A verdict shows that the runner works, and a second breakdown points to the task.
fn is_runner_suspect(held: HeldJob, reported: Reports) -> Bool {
  held.task.breakdown is none and reported.all((_, report) => report.verdict == :runner_error)
}

// Ends the jobs and rests whose time is up, or as many as one change has room for.
pub fn end_due(edit state: State, now: Moment) {
  claim has_same_work(state, old state)
  claim if is_queued(old state) { is_queued(state) }

  for _ in 0..tasks_per_change {
    (id, end) = state.queue.next_end() else return
    if now < end { return }
    on_time_up(edit state, id, now)
  }
}

// Runs when a task's job expires or its rest is over.
fn on_time_up(edit state: State, id: TaskId, now: Moment) {
  claim has_same_work(state, old state)
  claim if is_queued(old state) and id.is_hidden { is_unnoticed(state, old state) }
  claim if is_queued(old state) { is_queued(state) }

  task = state.queue.get(id) else panic("a task that's due is there")
  if task.stage is :running(_) {
    rest(edit state.queue, id, "the runner didn't report in time", now)
  } else {
    state.queue.put(id, Task { ..task, stage: :waiting })
  }

  plan(edit state, id.submission, state.assignment(id.submission.assignment).suite.groups)
}

// Ends a job that broke down. It's only given the queue, so it can't touch a student's results.
fn rest(edit queue: Queue, id: TaskId, reason: Str, now: Moment) {
  task = queue.get(id) else panic("a job has a task")
  job = task.job() else panic("only a running task breaks down")
  count = (task.breakdown?.count else 0) + 1
  breakdown = Breakdown { count, runner: job.runner, reason }
  queue.put(id, Task { ..task, stage: :resting(now + rest_after(count)), breakdown })
}

// ## After the clock is set back

pub fn needs_retiming(state: State, now: Moment) -> Bool {
  not state.queue.timed_after(now, 1).is_empty() or not stale_pauses(state, now).is_empty()
}

// Counts from `now` the pauses, and some of the tasks, that were timed from a later moment.
pub fn retime(edit state: State, now: Moment) {
  claim identical(state, State {
    ..old state,
    queue: state.queue,
    paused_runners: state.paused_runners,
  })

  claim state.queue.has_same_lines(old state.queue)
  claim if is_queued(old state) { is_queued(state) }

  retime_tasks(edit state.queue, now)
  for (runner, until) in stale_pauses(state, now) {
    if until <= now {
      state.paused_runners.remove(runner)  // or the next step back would revive it
    } else {
      state.paused_runners.put(runner, now + runner_pause)
    }
  }
}

// Those that are over, and those that seem not to have begun.
fn stale_pauses(state: State, now: Moment) -> List<(Text, Moment)> {
  state.paused_runners.all().to_list().filter(((_, until)) => not now < until <= now + runner_pause)
}

fn retime_tasks(edit queue: Queue, now: Moment) {
  claim has_same_lanes(queue, old queue) and queue.has_same_lines(old queue)
  claim if (old queue).is_lined_up() { queue.is_lined_up() }

  for id in queue.timed_after(now, tasks_per_change) {
    task = queue.get(id) else panic("a task that's listed is there")
    queue.put(id, task.retimed(now))
  }
}
