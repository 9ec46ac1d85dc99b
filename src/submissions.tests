import json
import tasks
import server/scenarios { wait }
import ./scenes { hand_in, open_course, restart_after_power_loss, with_server }
import ./state { Allowance, Assignment }
import ./suite { Suite }

with scenarios

test "a submission survives a power loss, and the latest one counts" {
  with_server(() => {
    class = open_course("cs1")
    (ann, homework) = (class.add("ann"), class.assign())
    (first, second) = (hand_in(ann, homework), hand_in(ann, homework))
    restart_after_power_loss()

    expect ann.get("{first}/source").text_at("source") == "by ann"
    expect ann.get(first).json_at("counts") == "false"
      and ann.get(second).json_at("counts") == "true"
    expect ann.get("{homework}/submissions/ann").int_at("submissions.size") == 2
  })
}

test "submissions that arrive together each get a number" {
  with_server(() => {
    class = open_course("cs1")
    (ann, homework) = (class.add("ann"), class.assign())
    paths = simulate(only: [], () => tasks.map_index(3, _ => hand_in(ann, homework)))
    expect Set.of(paths).size == 3
  })
}

test "a student sees their own visible tests, and an instructor sees everything" {
  with_server(() => {
    class = open_course("cs1")
    (ann, bo, homework) = (class.add("ann"), class.add("bo"), class.assign())
    results = hand_in(ann, homework)
    expect ann.get(results).text_at("groups.0.tests.0.outcome") == "pending"
    expect not ann.get(results).contains("secret")
    expect class.instructor.get(results).text_at("groups.0.tests.1.name") == "secret-edge"
    for path in [results, "{results}/source", "{homework}/submissions/ann"] {
      expect bo.get(path).status() == 404
    }
  })
}

test "only a student submits, and not over five seconds after the deadline" {
  with_server(() => {
    class = open_course("cs1")
    (ann, homework) = (class.add("ann"), class.assign())
    expect class.instructor.post("{homework}/submissions", `{"source":""}`).status() == 403
    wait(59m, jumps: 2)
    expect ann.post("{homework}/submissions", `{"source":""}`).status() == 201
    wait(65s)
    expect ann.post("{homework}/submissions", `{"source":""}`).text_at("error") == "closed"
  })
}

test "a student can submit 500 times" {
  set_time_limit(2m)
  with_server(() => {
    class = open_course("cs1")
    (ann, homework) = (class.add("ann"), class.assign())
    for _ in 0..500 { _ = hand_in(ann, homework) }
    expect ann.post("{homework}/submissions", `{"source":""}`).text_at("error") == "too_many"
  })
}

test "a source can have 262,144 bytes, however few characters they make" {
  with_server(() => {
    class = open_course("cs1")
    (ann, path) = (class.add("ann"), "{class.assign()}/submissions")
    largest = "é".repeat(131_072)
    expect ann.post(path, json.object().put("source", "{largest}x").finish()).status() == 400

    accepted = ann.post(path, json.object().put("source", largest).finish())
    expect accepted.status() == 201 and accepted.int_at("number") == 1
    expect ann.get("{path}/ann/1/source").text_at("source") == largest
  })
}

// ## The deadline, to the millisecond

const noon = Moment.from_seconds(12 * 3_600)

fn homework_id() -> AssignmentId { AssignmentId { course: "cs1", name: "hw" } }

fn due_at_noon() -> State {
  var state = State {}
  state.assignments.put(homework_id(), Assignment { title: "HW", deadline: noon, suite: Suite {} })
  state
}

fn send(edit state: State, student: Str, arrived_at: Moment, turn: Moment) -> Receipt {
  accept(edit state, homework_id(), student, "code", arrived_at, turn)
}

test "a submission is in time if it arrives up to five seconds after the deadline" {
  var state = due_at_noon()
  expect send(edit state, "ann", noon - 50ms, turn: noon + 200ms)
    == Receipt { number: 1, sent_at: noon - 50ms, counts: true }
  expect send(edit state, "ann", noon + 5s, turn: noon + 6s).sent_at == noon + 5s
  expect send(edit state, "bob", noon + 5s + each(1ms, 1us), turn: noon + 6s) fails e
    and e.code == "closed"
}

test "a submission's turn has to come within ten seconds of the deadline" {
  var state = due_at_noon()
  expect send(edit state, "ann", noon, turn: noon + 10s).sent_at == noon
  expect send(edit state, "bob", noon, turn: noon + 10_001ms) fails e and e.code == "closed"
  expect state.submissions.size() == 1 and state.sources.size() == 1
  expect state.submitted(homework_id(), "bob") == 0
}

test "the rules on arrival and the ten seconds go by a student's own deadline" {
  var state = due_at_noon()
  two = noon + 2h
  state.allowances.put((homework_id(), "ann"), Allowance { extension: two })
  expect send(edit state, "ann", two + 5s, turn: two + 10s).sent_at == two + 5s
  expect send(edit state, "ann", two + 5_001ms, turn: two + 6s) fails e and e.code == "closed"
  expect send(edit state, "ann", two, turn: two + 10_001ms) fails e and e.code == "closed"
  expect send(edit state, "bob", noon, turn: noon + 10_001ms) fails e and e.code == "closed"
}

test "an extension that the deadline has overtaken takes no time away" {
  var state = due_at_noon()
  state.allowances.put((homework_id(), "ann"), Allowance { extension: noon - 1h })
  expect send(edit state, "ann", noon, turn: noon + 10s).sent_at == noon
}

test "the submission that's saved last counts, even if it arrived first" {
  var state = due_at_noon()
  _ = send(edit state, "ann", noon - 1s, turn: noon)
  expect send(edit state, "ann", noon - 2s, turn: noon).number == 2
  expect state.submitted(homework_id(), "ann") == 2
}
