// The terms that queue.stet's claims use, and a proof of what must never happen. None of it runs.
part of queue

pub spec fn Queue.task(self, id: TaskId) -> Task? { @tasks.row(id) }

pub spec fn Queue.differs_only_at(self, before: Queue, id: TaskId) -> Bool {
  every other: TaskId { other == id or identical(@task(other), before.task(other)) }
}

spec fn Queue.waits(self, id: TaskId) -> Bool { @task(id)?.stage is some(:waiting) }

spec fn Queue.waits_at(self, id: TaskId, key: Seat) -> Bool {
  @task(id) is some(task)
    and task.stage is :waiting
    and key.0 == id.submission.assignment.course
    and key.1 == task.lane.name
    and key.2 == id.submission.student
}

// A student has a place in a line just when they have a task waiting there, and it's theirs alone.
pub spec fn Queue.is_lined_up(self) -> Bool {
  opaque

  @has_distinct_places() and every key: Seat {
    (@places.row(key) is not none) == any id: TaskId { @waits_at(id, key) }
  }
}

spec fn Queue.has_distinct_places(self) -> Bool {
  every key: Seat {
    every other: Seat {
      if other != key
          and other.0 == key.0
          and other.1 == key.1
          and @places.row(key) is some(place) {
        @places.row(other) != place
      }
    }
  }
}

// Everyone else in the line is ahead of this student.
spec fn Queue.is_last(self, key: Seat) -> Bool {
  every other: Seat {
    if other != key
        and other.0 == key.0
        and other.1 == key.1
        and @places.row(other) is some(ahead) {
      @places.row(key) is some(place) and ahead < place
    }
  }
}

// Feedback goes before regrading, and that before hidden tests. Within a lane, the student who is
// first in line goes first, with their newest submission.
spec fn Queue.goes_no_later(self, id: TaskId, other_id: TaskId) -> Bool {
  task = @task(id) else return false
  other = @task(other_id) else return false
  if task.lane != other.lane { return task.lane == :feedback or other.lane == :hidden }
  if id.submission.student == other_id.submission.student { return task.sent_at >= other.sent_at }

  @places.row(seat(id, task.lane)) is some(place)
    and @places.row(seat(other_id, other.lane)) is some(other_place)
    and place < other_place
}

// What a change to one task may do to the lines. Only its own student moves, and only in a lane
// where it waits or waited. They go to the back if they join a line or the task starts, and
// otherwise keep their place.
spec fn Queue.keeps_turns(self, before: Queue, id: TaskId) -> Bool {
  every key: Seat {
    if not @waits_at(id, key) and not before.waits_at(id, key) {
      @places.row(key) == before.places.row(key)
    } else if @places.row(key) is some(place) {
      has_started = before.waits_at(id, key) and @task(id)?.stage is some(:running(_))
      if before.places.row(key) is some(was) and not has_started {
        place == was
      } else {
        @is_last(key)
      }
    } else {
      true
    }
  }
}

// The same tasks are waiting, and everyone has the same place.
pub spec fn Queue.has_same_lines(self, before: Queue) -> Bool {
  (every id: TaskId {
    @task(id) == before.task(id) or not (@waits(id) or before.waits(id))
  }) and every key: Seat { @places.row(key) == before.places.row(key) }
}

// The two queues differ only in hidden tasks, and in the line for those.
pub spec fn Queue.looks_like(self, other: Queue) -> Bool {
  (every id: TaskId {
    identical(@task(id), other.task(id))
      or (id.is_hidden and not @waits_ahead_of_hidden(id) and not other.waits_ahead_of_hidden(id))
  })
    and every key: Seat {
      key.1 == Lane.hidden.name or @places.row(key) == other.places.row(key)
    }
}

pub spec fn Queue.waits_ahead_of_hidden(self, id: TaskId) -> Bool {
  @waits(id) and @task(id)?.lane != :hidden
}

// Hidden work never decides whose visible tests go next, or holds them up. A proof doesn't know the
// order of an index's ties, so this leaves out which of two submissions sent at one moment it is.
pub proof fn hidden_tasks_change_no_turn(one: Queue, other: Queue, course: Str) {
  require one.is_lined_up() and other.is_lined_up() and one.looks_like(other)

  claim if one.next(course) returns some((id, task)) and task.lane != :hidden {
    if other.next(course) returns found {
      found is some((other_id, other_task))
        and other_id.submission.student == id.submission.student
        and other_task.lane == task.lane
        and other_task.sent_at == task.sent_at
    }
  }
}

// A claim counts a key's jobs by `runner_time`, and the store's rule by `tx.now`, which can be
// later.
pub proof fn holds_no_more_later(queue: Queue, runner: Str, now: Moment, later: Moment) {
  require now <= later

  claim queue.held_by(runner, later).size <= queue.held_by(runner, now).size
}
