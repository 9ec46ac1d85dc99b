// Submissions that reach a busy server around their deadline.
import json
import tasks
import server/scenarios { Reply, TestClient, set_disk_fault, wait }
import ./scenes { Class, open_course, with_server }

with scenarios

fn wait_until(time: Moment) { wait(time - Clock.now()) }

// Moves the deadline to a moment from now, and returns it.
fn due_soon(class: Class, homework: Str) -> Moment {
  deadline = Clock.now().round_up(1s) + 2s
  class.set_deadline(homework, "{deadline}")
  deadline
}

fn submit_at(time: Moment, student: TestClient, homework: Str) -> Reply {
  wait_until(time)
  student.post("{homework}/submissions", `{"source":""}`)
}

fn sent_at(reply: Reply) -> Moment { json.decode<Moment>(reply.json_at("sent_at")) }

// A scene's work takes no time. But on a slow disk, a change of 3 MB holds up the turns of those
// that follow it, for about five syncs.
fn make_large_correction(class: Class, homework: Str) {
  script = "x".repeat(65_536)
  tests = List.filled_by(50, i => "\{\"name\":\"t{i}\",\"script\":\"{script}\",\"hidden\":false}")
  group = "\{\"name\":\"all\",\"points\":1,\"tests\":[{tests.join(",")}]}"
  body = "\{\"revision\":1,\"groups\":[{group}]}"
  expect class.instructor.put("{homework}/groups", body).status() == 200
}

test "a submission that waits behind a correction is in time if it arrived in time" {
  with_server(() => {
    class = open_course("cs1")
    (ann, bob, homework) = (class.add("ann"), class.add("bob"), class.assign())
    deadline = due_soon(class, homework)
    wait_until(deadline - 90ms)
    set_disk_fault(:slow(100ms))
    (_, early, late) = tasks.all(
      () => make_large_correction(class, homework),
      () => submit_at(deadline - 50ms, ann, homework),
      () => submit_at(deadline + 1ms, bob, homework),
    )

    expect early.status() == 201 and deadline - 50ms <= sent_at(early) <= deadline - 48ms
    saved = ann.get("{homework}/submissions/ann/1")
    expect sent_at(saved) == sent_at(early) and saved.json_at("counts") == "true"
    expect late.status() == 409 and late.text_at("error") == "closed"
  })
}

test "a crowd that submits in the last moment is all in time" {
  set_time_limit(2m)
  with_server(() => {
    class = open_course("cs1")
    (students, homework) = ([class.add("ann"), class.add("bo")], class.assign())
    deadline = due_soon(class, homework)
    set_disk_fault(:slow(1s))
    replies = tasks.map_index(800, i => { submit_at(deadline - 500ms, students[i % 2], homework) })

    expect replies.count(reply => reply.status() == 201) == 800
  })
}
