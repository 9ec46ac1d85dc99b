import random
import tasks
import server/scenarios { becomes_true, DiskFault, main_host, move_clock, set_disk_fault, wait }
import ./scenes { hand_in, open_course, restart_after_power_loss, run_all, with_server }

with scenarios

test "marks come from each student's last submission, and are final once all are in" {
  with_server(() => {
    class = open_course("cs1")
    (ann, runner, homework) = (class.add("ann"), class.add_runner(), class.assign())
    _ = class.add("bo")
    _ = hand_in(ann, homework)
    _ = run_all(runner)
    expect class.instructor.get("{homework}/marks").json_at("final") == "false"

    _ = hand_in(ann, homework)
    wait(61m, jumps: 2)
    waiting = class.instructor.get("{homework}/marks")
    expect waiting.json_at("marks.0.mark") == "null" and waiting.json_at("final") == "false"

    _ = run_all(runner, failing: ["secret-large"])
    marks = class.instructor.get("{homework}/marks")
    expect marks.json_at("marks.0")
      == `{"student":"ann","submission":2,"mark":10.25,"final":true,"released":false}`
    expect marks.json_at("marks.1")
      == `{"student":"bo","submission":null,"mark":0.00,"final":true,"released":false}`
    expect marks.json_at("final") == "true" and ann.get("{homework}/marks").status() == 403
  })
}

test "release shows a student their hidden results and their mark, and closes the assignment" {
  with_server(() => {
    class = open_course("cs1")
    (ann, homework) = (class.add("ann"), class.assign())
    results = hand_in(ann, homework)
    _ = run_all(class.add_runner(), failing: ["secret-edge"])
    expect class.instructor.post("{homework}/release", "").status() == 409

    wait(61m, jumps: 2)
    expect ann.post("{homework}/release", "").status() == 403
    expect ann.get(results).text_at("groups.1.outcome") == "passed"
    expect class.instructor.post("{homework}/release", "").status() == 200

    seen = ann.get(results)
    expect seen.text_at("groups.0.tests.1.output") == "secret-edge failed"
    expect seen.text_at("groups.1.outcome") == "skipped" and seen.json_at("mark") == "0.25"

    later = `{"deadline":"2027-03-02T10:00:00Z"}`
    expect class.instructor.put("{homework}/deadline", later).status() == 409
    move_clock(-30m)
    expect ann.post("{homework}/submissions", `{"source":""}`).status() == 409
  })
}

test "marks aren't final while a submission that came in time is being saved" {
  with_server(() => {
    class = open_course("cs1")
    (ann, homework) = (class.add("ann"), class.assign())
    class.set_deadline(homework, "{Clock.now() + 1s}")
    set_disk_fault(:slow(13s))
    (_, marks) = tasks.all(
      () => hand_in(ann.with_timeout(1m), homework),
      () => {
        wait(12s)
        class.instructor.with_timeout(1m).get("{homework}/marks")
      },
    )

    expect marks.json_at("final") == "false"
  })
}

// Students submit on both sides of a deadline, or of the five seconds that follow it. The
// instructor fetches the marks around the deadline and around ten seconds later.
test "marks that are called final stay as they are" (seed: u64) {
  set_time_limit(2m)
  var rng = random.new(seed)
  sync_takes = 1ms * rng.below(3_000) + 10s * rng.below(2)
  submits_from = 5s * rng.below(2)
  submits_at = List.filled_by(3, _ => submits_from + 1ms * rng.below(2_000))
  reads_at = List.filled_by(16, i => 1ms * rng.below(3_000) + 10s * (i % 2))

  with_server(() => {
    class = open_course("cs1")
    (students, runner, homework) =
      ([class.add("ann"), class.add("bo")], class.add_runner(), class.assign())
    _ = hand_in(students[0], homework)
    _ = run_all(runner)
    class.set_deadline(homework, "{Clock.now() + 1s}")

    set_disk_fault(:slow(sync_takes), optional: true)
    (_, lists) = tasks.all(
      () => tasks.map_index(submits_at.size, i => {
        wait(submits_at[i])
        students[i % 2].with_timeout(1m).post("{homework}/submissions", `{"source":""}`)
      }),
      () => tasks.map_index(reads_at.size, i => {
        wait(reads_at[i])
        class.instructor.with_timeout(1m).get("{homework}/marks")
      }),
    )

    set_disk_fault(:ok)
    wait(12s)
    _ = run_all(runner, failing: ["lint"])
    settled = class.instructor.get("{homework}/marks")
    expect settled.json_at("final") == "true"
    for list in lists {
      if list.json_at("final") == "true" { expect list.body == settled.body }
    }
  })
}

test "marks can be read while the disk is full or failing, and are only final if they were before" {
  (fault, was_final) = (each(DiskFault.full, DiskFault.error), each(false, true))
  with_server(() => {
    class = open_course("cs1")
    (ann, homework) = (class.add("ann"), class.assign())
    _ = hand_in(ann, homework)
    _ = run_all(class.add_runner())
    move_clock(61m)
    if was_final {
      expect class.instructor.get("{homework}/marks").json_at("final") == "true"
    }

    set_disk_fault(fault)
    expect class.instructor.put("{homework}/tests/adds", `{"script":""}`).status() >= 500
    marks = class.instructor.get("{homework}/marks")
    expect marks.json_at("marks.0.mark") == "30.75" and marks.json_at("final") == "{was_final}"

    set_disk_fault(:ok)
    expect becomes_true(
      1m,
      () => class.instructor.get("{homework}/marks").json_at("final") == "true",
    )
  })
}

test "marks are final, and can be released, from just over ten seconds after the deadline" {
  with_server(() => {
    class = open_course("cs1")
    (ann, homework) = (class.add("ann"), class.assign())
    main_host().set_clock_speed(0)  // The server's clock stands at this submission's `sent_at`.
    class.set_deadline(homework, ann.get(hand_in(ann, homework)).text_at("sent_at"))
    _ = run_all(class.add_runner())

    move_clock(10s)
    expect class.instructor.get("{homework}/marks").json_at("final") == "false"
    refused = class.instructor.post("{homework}/release", "")
    expect refused.status() == 409 and refused.text_at("error") == "still_open"

    move_clock(1ms)
    expect class.instructor.get("{homework}/marks").json_at("final") == "true"
    expect class.instructor.post("{homework}/release", "").status() == 200
  })
}

test "a deadline that's moved to an hour ago makes the marks final at once" {
  with_server(() => {
    class = open_course("cs1")
    (ann, homework) = (class.add("ann"), class.assign())
    _ = hand_in(ann, homework)
    _ = run_all(class.add_runner())
    class.set_deadline(homework, "{Clock.now() - 1h}")
    marks = class.instructor.get("{homework}/marks")
    expect marks.json_at("final") == "true" and marks.json_at("marks.0.mark") == "30.75"
    expect class.instructor.post("{homework}/release", "").status() == 200
  })
}

test "once marks are final, setting the clock back lets no submission in" {
  with_server(() => {
    class = open_course("cs1")
    (ann, homework) = (class.add("ann"), class.assign())
    move_clock(61m)
    expect class.instructor.get("{homework}/marks").json_at("final") == "true"
    move_clock(-5m)
    expect ann.post("{homework}/submissions", `{"source":""}`).status() == 409
  })
}

// The clock jumps to either side of the deadline, the server restarts, and the instructor changes
// the assignment. Ann tries to submit after each step.
test "once marks are final, only moving the deadline lets a submission in" (seed: u64) {
  set_time_limit(2m)
  var rng = random.new(seed)
  with_server(() => {
    class = open_course("cs1")
    (ann, runner, homework) = (class.add("ann"), class.add_runner(), class.assign())
    var deadline = Clock.now().round_down(1s) + 30m, is_past = false, is_final = false
    class.set_deadline(homework, "{deadline}")
    for step in 0..16 {
      match rng.below(8) {
        0..=2 => {
          move_clock(if is_past { -1h } else { 1h })
          is_past = not is_past
        }
        3 => { restart_after_power_loss() }
        4 => _ = class.fix(homework, "adds", "version {step}")
        5 => class.set_deadline(homework, "{deadline}")
        6 => {
          deadline += 1s
          class.set_deadline(homework, "{deadline}")
          is_final = false
        }
        else => {}
      }

      if rng.below(2) == 0 {
        _ = run_all(runner)
        listed = class.instructor.get("{homework}/marks").json_at("final")
        is_final = is_final or is_past
        expect listed == "{is_final}"
      }

      status = ann.post("{homework}/submissions", `{"source":""}`).status()
      expect status == if is_past or is_final { 409 } else { 201 }
    }
  })
}
