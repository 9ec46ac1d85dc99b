fn task_id(student: Str, number: Int, course: Str = "cs1") -> TaskId {
  assignment = AssignmentId { course, name: "hw" }
  TaskId { submission: SubmissionId { assignment, student, number }, is_hidden: false }
}

fn Queue.add(edit self, student: Str, number: Int, lane: Lane = :feedback, course: Str = "cs1") {
  task = Task { sent_at: Moment.from_seconds(number), lane }
  @put(task_id(student, number, course), task)
}

// Starts the next task, and returns its student and number.
fn Queue.serve(edit self) -> Text? {
  (id, task) = try @next("cs1")
  name = "{id.submission.student}{id.submission.number}"
  now = Moment.epoch()
  job = Job { id: name, runner: "", versions: Map(), started_at: now, expires_at: now }
  @put(id, Task { ..task, stage: :running(job) })
  name
}

fn Queue.serve_all(edit self) -> Text {
  var order = List<Text>()
  while @serve() is some(name) { order.push(name) }
  order.join(" ")
}

test "students take turns, however many submissions each has sent" {
  var queue = Queue()
  for number in 1..=3 { queue.add("ann", number) }
  queue.add("bo", 4)
  queue.add("cy", 5)
  queue.add("cy", 6)
  expect queue.serve_all() == "ann3 bo4 cy6 ann2 cy5 ann1"
}

test "feedback goes before regrading, and each course has its own lines" {
  var queue = Queue()
  queue.add("ann", 1, :hidden)
  queue.add("bo", 2, :regrade)
  queue.add("cy", 3, :feedback)
  queue.add("di", 4, :feedback, course: "cs2")
  expect queue.serve_all() == "cy3 bo2 ann1"
}

type Student = ann | bo | cy
type Step = add(Student, Lane) | drop_oldest | move_oldest(Lane) | serve
data Waiting { student: Student, lane: Lane, number: Int }

test "the queue agrees with plain lines of students" (steps: List<Step>) {
  var queue = Queue(), waiting = List<Waiting>(), lines = List<(Lane, Student)>()
  for number, step in steps {
    match step {
      :add(student, lane) => {
        queue.add(student.name, number, lane)
        waiting.push(Waiting { student, lane, number })
      }
      :drop_oldest => if waiting.first() is some(oldest) {
        queue.remove(task_id(oldest.student.name, oldest.number))
        waiting.remove(0)
      }
      :move_oldest(lane) => if waiting.first() is some(oldest) {
        queue.add(oldest.student.name, oldest.number, lane)
        waiting[0].lane = lane
      }
      :serve => {
        first = lines.min_by(((lane, _)) => Int(lane))
        chosen = waiting.last_where(each => first == (each.lane, each.student))
        expect queue.serve() == chosen.map(each => "{each.student.name}{each.number}")
        waiting.retain(each => chosen != each)
        lines.retain(each => first != each)
      }
    }

    lines.retain(place => waiting.any(each => place == (each.lane, each.student)))
    for each in waiting { lines.push_unique((each.lane, each.student)) }
  }
}
