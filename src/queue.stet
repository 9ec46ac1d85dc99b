// The work that's left to do, and whose turn is next. Each course has a line of students for each
// lane. Its tables are private, so that the lines always match the tasks.
part queue_rules

import server/store
import ./grading { Part }
import ./state { AssignmentId, SubmissionId }
import ./timing

// Lanes are served in this order. Hidden tests come last, so their results never decide which
// visible tests go next.
pub type Lane = feedback | regrade | hidden

// A submission has a task for its visible tests, and another for its hidden ones.
pub data TaskId is Ordered { submission: SubmissionId, is_hidden: Bool }

pub fn TaskId.new(submission: SubmissionId, part: Part) -> TaskId {
  TaskId { submission, is_hidden: part == :hidden }
}

pub fn TaskId.part(self) -> Part {
  if @is_hidden { :hidden } else { :visible }
}

// Some tests that have been handed to a runner. `versions` has the version of each, by name.
pub data Job {
  id: Text,
  runner: Text,
  versions: Map<Text, Int>,
  started_at: Moment,
  expires_at: Moment,
}

// A task rests after a breakdown, and then waits again.
pub type Stage = waiting | running(Job) | resting(until: Moment)

// `count` is how many of a task's jobs have broken down in a row. The rest describes the last.
pub data Breakdown { count: Int, runner: Text, reason: Text }

pub data Task { sent_at: Moment, lane: Lane, stage: Stage = :waiting, breakdown: Breakdown? = none }

pub fn Task.job(self) -> Job? {
  if @stage is :running(job) { job } else { none }
}

// The runner that has its job. A job is over once it expires, even if its stage is yet to change.
pub fn Task.holder(self, now: Moment) -> Text? {
  if @stage is :running(job) and now < job.expires_at { job.runner } else { none }
}

// A course, a lane's name and a student.
type Seat = (Text, Text, Text)

fn seat(id: TaskId, lane: Lane) -> Seat {
  (id.submission.assignment.course, lane.name, id.submission.student)
}

data TaskIndexes {
  waiting: store.Index<(Text, Text, Text, Moment)>,  // by seat, and then by age
  job: store.Index<Text>,
  runner: store.Index<Text>,
  broken: store.Index<AssignmentId>,
  timed_from: store.Index<Moment>,  // when its job was claimed or renewed, or its rest began
  ends: store.Index<Moment>,        // when its job or its rest does
}

TaskIndexes is store.Indexes<TaskId, Task> {
  fn add_keys(edit self, id: TaskId, task: Task) {
    if task.breakdown is not none { @broken.add(id.submission.assignment) }
    if timing.timed_from(task) is some(start) { @timed_from.add(start) }
    match task.stage {
      :waiting => {
        (course, lane, student) = seat(id, task.lane)
        @waiting.add((course, lane, student, task.sent_at))
      }
      :running(job) => {
        @job.add_unique(job.id)
        @runner.add(job.runner)
        @ends.add(job.expires_at)
      }
      :resting(until) => @ends.add(until)
    }
  }
}

data PlaceIndexes { line: store.Index<(Text, Text, Int)> }

PlaceIndexes is store.Indexes<Seat, Int> {
  fn add_keys(edit self, key: Seat, place: Int) { @line.add_unique((key.0, key.1, place)) }
}

pub type Queue {
  tasks: store.Table<TaskId, Task, store.InMemory, TaskIndexes> = store.Table(),

  // A student has one place in a lane's line for as long as they have tasks waiting there.
  places: store.Table<Seat, Int, store.InMemory, PlaceIndexes> = store.Table(),
}

pub Queue is store.Tables

pub fn Queue.new() -> Queue { Queue {} }

pub fn Queue.get(self, id: TaskId) -> Task? { @tasks.get(id) }

pub fn Queue.find_job(self, job_id: Str) -> (TaskId, Task)? { @tasks.find(it => it.job, job_id) }

// The task whose job or rest ends first, and when.
pub fn Queue.next_end(self) -> (TaskId, Moment)? {
  (id, task) = try @tasks.all_by(it => it.ends).limit(1).to_list().first()
  match task.stage {
    :running(job) => (id, job.expires_at)
    :resting(until) => (id, until)
    :waiting => panic("a task that waits has no end")
  }
}

pub fn Queue.timed_after(self, now: Moment, limit: Int) -> List<TaskId> {
  @tasks.all_by(it => it.timed_from).after(now).limit(limit).keys()
}

// The tasks whose jobs count against a runner's limit.
pub fn Queue.held_by(self, runner: Str, now: Moment) -> List<TaskId> {
  claim every id: TaskId {
    result.has(id)
      == (@task(id)?.job() is some(job) and job.runner == runner and now < job.expires_at)
  }

  claim every i in 0..result.size {
    every j in 0..i { result[j] != result[i] }
  }

  given = @tasks.all_with_key(it => it.runner, runner).keys()
  given.filter(id => @tasks.read(id, task => task.holder(now) == runner) == true)
}

// Whether `rule` is true of each runner that has been given a task since `before`.
pub fn Queue.all_new_holders(self, before: Queue, now: Moment, rule: fn(Text) -> Bool) -> Bool {
  @tasks.all_changes(before.tasks, (_, earlier, later) => {
    runner = later?.holder(now) else return true
    earlier?.holder(now) == runner or rule(runner)
  })
}

// The tasks whose last job broke down. Copies of them all might not fit in a request's memory.
pub fn Queue.broken(self, assignment: AssignmentId) -> List<TaskId> {
  claim every id: TaskId {
    result.has(id) == (id.submission.assignment == assignment and @task(id)?.breakdown is not none)
  }

  @tasks.all_with_key(it => it.broken, assignment).keys()
}

// These two don't copy the task's job, which can be large.
pub fn Queue.last_breakdown(self, id: TaskId) -> Breakdown? {
  try @tasks.read(id, task => task.breakdown)
}

pub fn Queue.is_resting(self, id: TaskId) -> Bool {
  @tasks.read(id, task => task.stage is :resting(_)) == true
}

// The first student in the first lane that has any goes next, with their newest submission.
pub fn Queue.next(self, course: Str) -> (TaskId, Task)? {
  claim if result is some((id, task)) {
    identical(@task(id), some(task)) and @waits(id) and id.submission.assignment.course == course
  }

  claim if @is_lined_up() {
    every other: TaskId {
      if @waits(other) and other.submission.assignment.course == course {
        result is some((id, _)) and @goes_no_later(id, other)
      }
    }
  }

  @next_in(course, :feedback) else @next_in(course, :regrade) else @next_in(course, :hidden)
}

fn Queue.next_in(self, course: Str, lane: Lane) -> (TaskId, Task)? {
  claim if result is some((id, task)) {
    identical(@task(id), some(task))
      and task.stage is :waiting
      and task.lane == lane
      and id.submission.assignment.course == course
  }

  claim if @is_lined_up() {
    every other: TaskId {
      if @waits(other)
          and other.submission.assignment.course == course
          and @task(other)?.lane == lane {
        result is some((id, _)) and @goes_no_later(id, other)
      }
    }
  }

  prove every other: TaskId {
    if @waits(other)
        and other.submission.assignment.course == course
        and @task(other)?.lane == lane {
      @waits_at(other, seat(other, lane))
    }
  }

  @newest_task(try @first_in_line(course, lane)) else panic("a student in line has a task")
}

fn Queue.first_in_line(self, course: Str, lane: Lane) -> Seat? {
  claim if result is some(first) { first.0 == course and first.1 == lane.name }
  claim every key: Seat {
    if key.0 == course and key.1 == lane.name and @places.row(key) is some(place) {
      result is some(first)
        and @places.row(first) is some(front)
        and (key.2 == first.2 or front < place or not @has_distinct_places())
    }
  }

  [first] =
    @places.all_by(it => it.line).under((course, lane.name)).limit(1).keys() else return none
  first
}

// Starting a task uses up its student's turn. Any other change keeps their place.
pub fn Queue.put(edit self, id: TaskId, task: Task) {
  claim @task(id) == task and @differs_only_at(old self, id)
  claim if (old self).is_lined_up() { @is_lined_up() }
  claim @keeps_turns(old self, id)
  claim if id.is_hidden
      and not @waits_ahead_of_hidden(id)
      and not (old self).waits_ahead_of_hidden(id) {
    @looks_like(old self)
  }

  earlier = @tasks.get(id)
  if earlier == task { return }

  @tasks.put(id, task)
  if earlier is some(was) and was.stage is :waiting {
    if task.stage is :running(_) { @places.remove(seat(id, was.lane)) }
    @update_place(seat(id, was.lane))
  }

  if task.stage is :waiting { @update_place(seat(id, task.lane)) }
}

pub fn Queue.remove(edit self, id: TaskId) {
  claim @task(id) is none and @differs_only_at(old self, id)
  claim if (old self).is_lined_up() { @is_lined_up() }
  claim @keeps_turns(old self, id)
  claim if id.is_hidden
      and not @waits_ahead_of_hidden(id)
      and not (old self).waits_ahead_of_hidden(id) {
    @looks_like(old self)
  }

  earlier = @tasks.get(id) else return
  @tasks.remove(id)
  if earlier.stage is :waiting { @update_place(seat(id, earlier.lane)) }
}

fn Queue.update_place(edit self, key: Seat) {
  claim identical(@tasks, old @tasks) and @places.differs_only_at(old @places, key)
  claim (@places.row(key) is not none) == any id: TaskId { @waits_at(id, key) }
  claim if @places.row(key) is some(place) {
    if (old self).places.row(key) is some(was) { place == was } else { @is_last(key) }
  }

  if @newest_task(key) is none {
    @places.remove(key)
  } else if not @places.has(key) {
    last = @places.all_by(it => it.line).under((key.0, key.1)).reversed().limit(1).values()
    @places.insert(key, if last is [place] { place + 1 } else { 1 })
  }
}

fn Queue.newest_task(self, key: Seat) -> (TaskId, Task)? {
  claim if result is some((id, task)) { identical(@task(id), some(task)) and @waits_at(id, key) }
  claim every other: TaskId {
    if @waits_at(other, key) and @task(other) is some(older) {
      result is some((_, task)) and older.sent_at <= task.sent_at
    }
  }

  @tasks.all_by(it => it.waiting).under(key).reversed().limit(1).to_list().first()
}
