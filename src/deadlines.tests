// Submissions that reach a busy server around their deadline.
import json
import random
import tasks
import server/scenarios { Reply, TestClient, main_host, set_disk_fault, wait }
import ./scenes { Class, open_course, with_server }

with scenarios

// `wait` counts whole milliseconds.
fn wait_until(time: Moment) { wait(time - Clock.now().round_down(1ms)) }

// Moves the deadline to a moment from now, and returns it.
fn due_soon(class: Class, homework: Str) -> Moment {
  deadline = Clock.now().round_up(1s) + 2s
  class.set_deadline(homework, "{deadline}")
  deadline
}

fn submit_at(time: Moment, student: TestClient, homework: Str) -> Reply {
  wait_until(time)
  student.post("{homework}/submissions", `{"source":""}`)
}

fn sent_at(reply: Reply) -> Moment { json.decode<Moment>(reply.json_at("sent_at")) }

// A scene's work takes no time. But on a slow disk, a change of 3 MB holds up the turns of those
// that follow it, for about five syncs.
fn make_large_correction(class: Class, homework: Str) {
  script = "x".repeat(65_536)
  tests = List.filled_by(50, i => "\{\"name\":\"t{i}\",\"script\":\"{script}\",\"hidden\":false}")
  group = "\{\"name\":\"all\",\"points\":1,\"tests\":[{tests.join(",")}]}"
  body = "\{\"revision\":1,\"groups\":[{group}]}"
  expect class.instructor.put("{homework}/groups", body).status() == 200
}

test "a submission that waits behind a correction is in time if it arrived in time" {
  with_server(() => {
    class = open_course("cs1")
    (ann, bob, homework) = (class.add("ann"), class.add("bob"), class.assign())
    deadline = due_soon(class, homework)
    wait_until(deadline - 90ms)
    set_disk_fault(:slow(100ms))
    (_, early, late) = tasks.all(
      () => make_large_correction(class, homework),
      () => submit_at(deadline - 50ms, ann, homework),
      () => submit_at(deadline + 5_001ms, bob, homework),
    )

    expect early.status() == 201 and deadline - 50ms <= sent_at(early) <= deadline - 48ms
    saved = ann.get("{homework}/submissions/ann/1")
    expect sent_at(saved) == sent_at(early) and saved.json_at("counts") == "true"
    expect late.status() == 409 and late.text_at("error") == "closed"
  })
}

test "a crowd that submits in the last moment is all in time" {
  set_time_limit(2m)
  with_server(() => {
    class = open_course("cs1")
    (students, homework) = ([class.add("ann"), class.add("bo")], class.assign())
    deadline = due_soon(class, homework)
    set_disk_fault(:slow(1s))
    replies = tasks.map_index(800, i => { submit_at(deadline - 500ms, students[i % 2], homework) })

    expect replies.count(reply => reply.status() == 201) == 800
  })
}

// A scene's work takes no time, so a pause stands for the server reading other people's uploads.
test "a submission that's sent in time is accepted, though the server is too busy to read it" {
  with_server(() => {
    class = open_course("cs1")
    (ann, homework) = (class.add("ann"), class.assign())
    deadline = due_soon(class, homework)
    wait_until(deadline - 300ms)
    (_, reply) =
      tasks.all(() => main_host().pause(2s), () => submit_at(deadline - 250ms, ann, homework))
    expect reply.status() == 201 and sent_at(reply) > deadline
  })
}

// The network takes up to this long to deliver a request.
const in_transit = 3ms

// Draws how slow the disk is, whether a correction is under way, how long the server reads nothing,
// and when each student starts and ends their upload, which is around the deadline or five seconds
// later. All that may decide a reply is when the upload could be read, and how long it then waited.
test "a submission is judged by when it arrived, whatever it waits for" (seed: u64) {
  set_time_limit(2m)
  var rng = random.new(seed)
  sync_takes = 1ms * rng.below(4_000)
  is_corrected = rng.below(4) > 0
  uploads = List.filled_by(16, i => (1ms * rng.below(1_200) + 5s * (i % 2), 300ms * rng.below(2)))
  busy_for = 1ms * rng.below(7_000) * rng.below(2)
  read_after = 1ms * rng.below(12_000)

  with_server(() => {
    class = open_course("cs1")
    (ann, homework) = (class.add("ann"), class.assign())
    deadline = due_soon(class, homework)
    wait_until(deadline - 1s)
    set_disk_fault(:slow(sync_takes), optional: true)
    reads_from = deadline - 1s + busy_for
    (_, _, replies, marks) = tasks.all(
      () => if busy_for > 0s { main_host().pause(busy_for) },
      () => if is_corrected { make_large_correction(class, homework) },
      () => tasks.map_index(uploads.size, i => {
        (starts, takes) = uploads[i]
        wait(starts)
        readable = max(Clock.now().round_down(1ms) + takes, reads_from)
        client = ann.with_slow_body(takes).with_timeout(1m)
        reply = client.post("{homework}/submissions", `{"source":""}`)
        (readable, reply, Clock.now())
      }),
      () => {
        wait_until(deadline + read_after)
        class.instructor.with_timeout(1m).get("{homework}/marks")
      },
    )

    set_disk_fault(:ok)
    var accepted = 0
    for (readable, reply, answered) in replies {
      if reply.status() == 201 {
        expect readable <= sent_at(reply) <= min(readable + in_transit, deadline + 5s)
        expect sent_at(ann.get("{homework}/submissions/ann/{reply.int_at("number")}"))
          == sent_at(reply)
        accepted += 1
      } else {
        expect reply.status() == 409 and reply.text_at("error") == "closed"
        expect readable + in_transit > deadline + 5s or answered > deadline + 10s
      }
    }

    expect ann.get("{homework}/submissions/ann").int_at("submissions.size") == accepted

    // Nothing is graded, so the marks can only be final if Ann is left with no submission.
    expect marks.json_at("final") == "false" or accepted == 0
  })
}
