// The three waits in grading: a job's lease, a task's rest after a breakdown and a runner's pause.
// This says how long each lasts and by which clock, and ends them on time.
import tasks
import server/rules
import server/saved_state { Tx }
import ./dispatch
import ./planning { has_same_lanes, has_same_work, is_queued }
import ./queue { Job, Queue, Stage, Task }
import ./state { database, State }

// ## Lengths

// A runner that's silent for this long has broken down.
const lease = 5m

// So has one that goes on renewing a job for this long.
const longest_job = 1h

// A broken runner fails faster than a good one works. Without this pause it would take every job.
const runner_pause = 10s

// A task is never given up. Its rests grow, so one that breaks every runner can't keep them busy.
pub table rest_after(breakdowns: Int) -> Duration {
  1     => 5s
  2     => 20s
  3     => 1m
  4..=9 => 5m
  else  => 30m
}

fn rest_length(task: Task) -> Duration { rest_after(task.breakdown?.count else 0) }

// For a job that's claimed or renewed `now`.
pub fn job_expiry(started_at: Moment, now: Moment) -> Moment {
  min(now + lease, started_at + longest_job)
}

// ## The clock, and the loop that watches it

// The time by which a change counts waits. `tx.now` stands still through a step back of up to a
// minute, so it won't do. Nor will server/jobs' `when_due`, which would then end rests early.
pub fn runner_time(tx: Tx) -> Moment { min(tx.now, Clock.now().round_down(1ms)) }

// How soon a step of the clock is noticed.
const check_every = 1s

// The loop edits this many at a time, since a task can be large and other writers have to wait.
const tasks_per_change = 200

// Runs until the server stops. It goes by the saved times alone, so it also finds a step that came
// before the server started.
pub fn run() {
  loop {
    has_ended_pause = not ended_pauses(database.state(), Clock.now()).is_empty()
    if has_ended_pause or needs_retiming(database.state(), Clock.now()) {
      database.change(rules.no_caller(), (state, tx) => {
        now = runner_time(tx)
        clear_ended_pauses(edit state, now)
        retime(edit state, now)
      })

      continue
    }

    left = database.state().queue.next_end().map(((_, end)) => end - Clock.now()) else forever
    if left <= 0s {
      database.change(rules.no_caller(), (state, tx) => end_due(edit state, runner_time(tx)))
    } else if tasks.sleep(min(left, check_every)) != :woke {
      return
    }
  }
}

// Ends the jobs and rests whose time is up, or as many as one change has room for.
pub fn end_due(edit state: State, now: Moment) {
  claim has_same_work(state, old state)
  claim if is_queued(old state) { is_queued(state) }

  for _ in 0..tasks_per_change {
    (id, end) = state.queue.next_end() else return
    if now < end { return }
    dispatch.on_time_up(edit state, id, now)
  }
}

// ## Pauses

pub fn pause(edit state: State, runner: Str, now: Moment) {
  state.paused_runners.put(runner, now + runner_pause)
}

pub fn is_paused(state: State, runner: Str, now: Moment) -> Bool {
  state.paused_runners.get(runner) is some(until) and now < until
}

fn ended_pauses(state: State, now: Moment) -> List<Text> {
  paused_where(state, until => until <= now)
}

// One that was kept would be revived if the clock were set back.
fn clear_ended_pauses(edit state: State, now: Moment) {
  for runner in ended_pauses(state, now) { state.paused_runners.remove(runner) }
}

// The runners whose pauses end at a time that's wanted.
fn paused_where(state: State, is_wanted: fn(Moment) -> Bool) -> List<Text> {
  var runners = List<Text>()
  for row in state.paused_runners.all() {
    if is_wanted(row.value()) { runners.push(row.key()) }
  }

  runners
}

// ## After the clock is set back
// A wait is saved as the time at which it ends, so a step back would lengthen it. One that seems
// not to have begun yet is counted again from now, which can't end it early.

// When a task's job was claimed or renewed, or its rest began. The queue has an index of these.
pub fn timed_from(task: Task) -> Moment? {
  match task.stage {
    :waiting => none
    :running(job) => max(job.started_at, job.expires_at - lease)
    :resting(until) => until - rest_length(task)
  }
}

fn paused_after(state: State, now: Moment) -> List<Text> {
  paused_where(state, until => until > now + runner_pause)
}

fn needs_retiming(state: State, now: Moment) -> Bool {
  not state.queue.timed_after(now, 1).is_empty() or not paused_after(state, now).is_empty()
}

// Counts from `now` the pauses, and some of the tasks, that were timed from a later moment.
fn retime(edit state: State, now: Moment) {
  claim identical(state, State {
    ..old state,
    queue: state.queue,
    paused_runners: state.paused_runners,
  })

  claim state.queue.has_same_lines(old state.queue)
  claim if is_queued(old state) { is_queued(state) }

  retime_tasks(edit state.queue, now)
  for runner in paused_after(state, now) { pause(edit state, runner, now) }
}

fn retime_tasks(edit queue: Queue, now: Moment) {
  claim has_same_lanes(queue, old queue) and queue.has_same_lines(old queue)
  claim if (old queue).is_lined_up() { queue.is_lined_up() }

  for id in queue.timed_after(now, tasks_per_change) {
    task = queue.get(id) else panic("a task that's listed is there")
    queue.put(id, retimed(task, now))
  }
}

// Whatever was counted from a moment after `now` is counted from `now`.
fn retimed(task: Task, now: Moment) -> Task {
  stage: Stage = match task.stage {
    :waiting => :waiting
    :running(job) => :running(Job {
      ..job,
      started_at: min(job.started_at, now),
      expires_at: min(job.expires_at, now + lease),
    })
    :resting(until) => :resting(min(until, now + rest_length(task)))
  }

  Task { ..task, stage }
}
