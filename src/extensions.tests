import json
import random
import tasks
import server/scenarios { DiskFault, set_disk_fault, main_host, TestClient }
import ./scenes {
  at, Class, open_course, outcome, restart_after_kill, restart_after_power_loss, run_all,
  server_time, set_clock, sign_up, two_groups, with_server,
}

with scenarios

// Three students, and an assignment that's due at 12:00:00.
data Day {
  class: Class,
  homework: Text,
  runner: TestClient,
  ann: TestClient,
  bob: TestClient,
  cy: TestClient,
}

fn with_day(scene: fn(Day)) {
  with_server(() => {
    class = open_course("cs1")
    (cy, ann, bob) = (class.add("cy"), class.add("ann"), class.add("bob"))
    (homework, runner) = (class.assign(groups: two_groups), class.add_runner())
    class.set_deadline(homework, "{at("12:00:00")}")
    main_host().set_clock_speed(0)
    scene(Day { class, homework, runner, ann, bob, cy })
  })
}

fn until(time: Str) -> Text { json.object().put("deadline", at(time)).finish() }

fn Day.extend(self, name: Str, time: Str) -> Text {
  outcome(@class.instructor.put("{@homework}/extensions/{name}", until(time)))
}

fn Day.withdraw(self, name: Str) -> Text {
  outcome(@class.instructor.delete("{@homework}/extensions/{name}"))
}

fn Day.move_deadline(self, time: Str) -> Text {
  outcome(@class.instructor.put("{@homework}/deadline", until(time)))
}

fn Day.extensions(self) -> List<(Text, Moment)> {
  body = @class.instructor.get("{@homework}/extensions").body
  json.decode_strict<Extensions>(body).extensions.map(each => (each.student, each.deadline))
}

// Every test passes, and is run at once.
fn Day.submit(self, student: TestClient) -> Text {
  reply = student.post("{@homework}/submissions", `{"source":""}`)
  _ = run_all(@runner)
  outcome(reply)
}

const hold_back = `{"hold_back":true}`

// Returns who is held back, or else the refusal.
fn Day.release(self, body: Str = "") -> Text {
  reply = @class.instructor.post("{@homework}/release", body)
  if reply.status() == 200 { reply.json_at("held_back") } else { outcome(reply) }
}

// Whether the student is shown their first submission's hidden result and mark. It's both or
// neither.
fn Day.has_results(self, student: TestClient) -> Bool {
  sheet = student.get("{@homework}/submissions/{student.name}/1")
  is_released = json.decode<Bool>(@seen_by(student, "released"))
  expect sheet.text_at("groups.0.outcome") == "passed"
  expect sheet.contains("secret") == is_released and sheet.contains("mark") == is_released
  if is_released { expect sheet.json_at("mark") == "15.00" }
  is_released
}

// Each student's mark, and whether it's final or released. Then whether the whole list is final.
fn Day.marks(self) -> Text {
  listed = @class.instructor.get("{@homework}/marks")
  lines = List.filled_by(listed.int_at("marks.size"), i => {
    var line = "{listed.text_at("marks.{i}.student")} {listed.json_at("marks.{i}.mark")}"
    for flag in ["final", "released"] {
      if json.decode<Bool>(listed.json_at("marks.{i}.{flag}")) { line.add(" {flag}") }
    }

    line
  })

  "{lines.join(", ")}: {if json.decode<Bool>(listed.json_at("final")) { "final" } else { "open" }}"
}

// The list of assignments has to say the same as the assignment does.
fn Day.seen_by(self, student: TestClient, field: Str) -> Text {
  value = student.get(@homework).json_at(field)
  expect student.get("{@class.path}/assignments").json_at("assignments.0.{field}") == value
  value
}

fn Day.deadline_of(self, student: TestClient) -> Moment {
  json.decode<Moment>(@seen_by(student, "my_deadline"))
}

// ## Giving time

test "an extension is an instructor's to give, to a student, for later than the deadline" {
  with_day(day => {
    expect day.extend("ann", "12:00:00") == "409 not_later"
    path = "{day.homework}/extensions"
    given = day.class.instructor.put("{path}/ann", until("12:00:00.001"))
    expect given.status() == 200
    expect json.decode_strict<Extension>(given.body)
      == Extension { student: "ann", deadline: at("12:00:00.001") }

    stranger = sign_up("dee")
    for name in ["cs1-prof", "dee", "nobody"] {
      expect day.extend(name, "14:00:00") == "404 not_found"
        and day.extend(name, "11:00:00") == "404 not_found"
      expect day.withdraw(name) == "404 not_found"
    }

    expect day.withdraw("bob") == "404 not_found"
    for (caller, status) in [(day.ann, 403), (stranger, 404)] {
      expect caller.get(path).status() == status and caller.delete("{path}/ann").status() == status
      expect caller.put("{path}/ann", until("14:00:00")).status() == status
    }

    expect day.withdraw("ann") == "204" and day.withdraw("ann") == "404 not_found"
  })
}

test "a student's deadline is the later of the assignment's and their extension" {
  with_day(day => {
    expect day.extend("cy", "15:00:00") == "200"
    expect day.extend("cy", "13:00:00") == "200" and day.extend("ann", "14:00:00") == "200"
    expect day.move_deadline("13:30:00") == "200"
    expect day.deadline_of(day.cy) == at("13:30:00")
    expect day.extensions() == [("ann", at("14:00:00")), ("cy", at("13:00:00"))]

    expect day.move_deadline("12:00:00") == "200"
    expect day.deadline_of(day.cy) == at("13:00:00")
    expect not day.class.instructor.get(day.homework).contains("my_deadline")
  })
}

test "a student who is removed or made an instructor loses their extensions in that course" {
  is_removed = each(true, false)
  with_day(day => {
    other_class = open_course("cs2")
    second = Day { ..day, homework: day.class.assign("second") }
    elsewhere = Day { ..day, class: other_class, homework: other_class.assign() }
    elsewhere.class.enroll("ann")
    for one in [day, second, elsewhere] { expect one.extend("ann", "14:00:00") == "200" }
    expect day.extend("bob", "13:00:00") == "200"

    day.class.enroll("bob")
    if is_removed { day.class.remove("ann") } else { day.class.enroll("ann", "instructor") }
    day.class.enroll("ann")
    expect day.extensions() == [("bob", at("13:00:00"))] and second.extensions() == []
    expect elsewhere.extensions() == [("ann", at("14:00:00"))]
  })
}

// ## Submitting

// submissions.tests has one that arrives at exactly 14:00:05, and has its turn at 14:00:10.
test "only the student who has an extension can submit after the deadline" {
  with_day(day => {
    unextended = (day.bob.get(day.homework).body, day.bob.get("{day.class.path}/assignments").body)
    expect day.extend("ann", "14:00:00") == "200"
    expect unextended
      == (day.bob.get(day.homework).body, day.bob.get("{day.class.path}/assignments").body)
    for (student, own) in [(day.ann, "14:00:00"), (day.bob, "12:00:00")] {
      expect json.decode<Moment>(day.seen_by(student, "deadline")) == at("12:00:00")
      expect day.deadline_of(student) == at(own)
    }

    set_clock("13:00:00")
    expect day.submit(day.ann) == "201" and day.submit(day.bob) == "409 closed"
    set_clock("14:00:04.999")
    expect day.submit(day.ann) == "201"
    set_clock("14:00:05.001")
    expect day.submit(day.ann) == "409 closed"
  })
}

test "the five seconds for reading show in `sent_at`, and don't put off a final mark" {
  with_day(day => {
    set_clock("12:00:04.999")
    expect day.submit(day.ann) == "201"
    expect day.ann.get("{day.homework}/submissions/ann/1").json_at("sent_at")
      == json.encode(at("12:00:04.999"))
    set_clock("12:00:05.001")
    expect day.submit(day.ann) == "409 closed"

    set_clock("12:00:10")
    expect day.marks().starts_with("ann 15.00,")
    set_clock("12:00:10.001")
    expect day.marks().starts_with("ann 15.00 final,")
  })
}

test "a plain release waits until every student's time is over" {
  with_day(day => {
    expect day.extend("ann", "14:00:00") == "200"
    set_clock("14:00:10")
    expect day.release() == "409 still_open"
    set_clock("14:00:10.001")
    expect day.release() == "[]"

    set_clock("13:00:00")
    expect day.submit(day.ann) == "409 closed" and day.release() == "[]"
    expect day.extend("ann", "11:00:00") == "409 released" and day.withdraw("bob") == "409 released"
    expect day.extend("cs1-prof", "14:00:00") == "404 not_found"
  })
}

// ## Final marks

test "a new extension undoes final for that student alone, until their time is over" {
  with_day(day => {
    expect day.submit(day.bob) == "201"
    set_clock("12:30:00")
    expect day.marks() == "ann 0.00 final, bob 15.00 final, cy 0.00 final: final"

    expect day.extend("ann", "14:00:00") == "200"
    expect day.marks() == "ann 0.00, bob 15.00 final, cy 0.00 final: open"
    expect day.submit(day.bob) == "409 closed"
    set_clock("13:00:00")
    expect day.submit(day.ann) == "201"

    set_clock("14:00:10")
    expect day.marks() == "ann 15.00, bob 15.00 final, cy 0.00 final: open"
    set_clock("14:00:10.001")
    expect day.marks() == "ann 15.00 final, bob 15.00 final, cy 0.00 final: final"
  })
}

test "withdrawing an extension undoes no submission, and ends the student's time at once" {
  with_day(day => {
    expect day.extend("ann", "14:00:00") == "200"
    set_clock("12:30:00")
    expect day.submit(day.ann) == "201"
    set_clock("13:00:00")
    expect day.withdraw("ann") == "204"

    expect day.ann.get("{day.homework}/submissions/ann/1").json_at("counts") == "true"
    expect day.marks() == "ann 15.00 final, bob 0.00 final, cy 0.00 final: final"
    expect day.submit(day.ann) == "409 closed" and day.release() == "[]"
  })
}

// Ann's extension was to 14:00, her line was final, and the clock has been set back.
fn with_ann_final(scene: fn(Day)) {
  with_day(day => {
    expect day.extend("ann", "14:00:00") == "200"
    set_clock("15:00:00")
    expect day.marks().ends_with(": final")
    set_clock("11:00:00")
    scene(day)
  })
}

test "a final mark outlasts every change that leaves the student's own deadline where it was" {
  with_ann_final(day => {
    expect day.extend("ann", "14:00:00") == "200" and day.submit(day.ann) == "409 closed"
    expect day.move_deadline("13:00:00") == "200" and day.submit(day.ann) == "409 closed"
    expect day.marks() == "ann 0.00 final, bob 0.00, cy 0.00: open"

    expect day.move_deadline("14:00:00") == "200" and day.submit(day.ann) == "409 closed"
    expect day.withdraw("ann") == "204" and day.submit(day.ann) == "409 closed"
    day.class.remove("ann")
    day.class.enroll("ann")
    expect day.submit(day.ann) == "409 closed" and day.submit(day.bob) == "201"
  })
}

test "moving a student's own deadline lets them in again, even once it's moved back" {
  by_extension = each(true, false)
  with_ann_final(day => {
    if by_extension {
      expect day.extend("ann", "13:00:00") == "200" and day.extend("ann", "14:00:00") == "200"
    } else {
      expect day.move_deadline("14:30:00") == "200" and day.move_deadline("12:00:00") == "200"
    }

    expect day.submit(day.ann) == "201"
  })
}

test "while the disk is full or failing, an extension that has run out isn't called final" {
  fault = each(DiskFault.full, DiskFault.error)
  with_day(day => {
    expect day.extend("ann", "14:00:00") == "200"
    set_clock("13:00:00")
    listed = day.marks()
    set_disk_fault(fault)
    expect day.class.instructor.put("{day.homework}/tests/adds", `{"script":"x"}`).status() >= 500
    set_clock("15:00:00")
    expect day.marks() == listed and listed == "ann 0.00, bob 0.00 final, cy 0.00 final: open"
  })
}

// ## Holding students back

test "a release can hold back the students whose time isn't over, until a later one" {
  with_day(day => {
    expect day.extend("cy", "16:00:00") == "200" and day.extend("ann", "14:00:00") == "200"
    for student in [day.ann, day.bob, day.cy] { expect day.submit(student) == "201" }
    set_clock("12:00:10")
    expect day.release(hold_back) == "409 still_open"

    set_clock("13:00:00")
    for plain in ["", "\{}", `{"hold_back":false}`, "false"] {
      expect day.release(plain) == "409 still_open"
    }

    expect not day.has_results(day.bob)
    expect day.release(hold_back) == `["ann","cy"]`
    expect day.seen_by(day.class.instructor, "released") == "true"
    expect day.has_results(day.bob) and not day.has_results(day.ann)
    expect day.submit(day.ann) == "201" and day.submit(day.bob) == "409 closed"
    expect day.extend("bob", "14:00:00") == "409 released"
    expect day.move_deadline("14:00:00") == "409 released"
    expect day.extend("ann", "14:30:00") == "200"

    restart_after_kill()
    set_clock("15:00:00")
    expect day.marks() == "ann 15.00 final, bob 15.00 final released, cy 15.00: open"
    expect not day.has_results(day.ann)
    expect day.release() == "409 still_open" and not day.has_results(day.ann)
    expect day.release(hold_back) == `["cy"]`
    expect day.has_results(day.ann) and not day.has_results(day.cy)
    expect day.withdraw("ann") == "409 released"

    set_clock("16:00:10.001")
    expect day.release() == "[]"
    expect day.marks()
      == "ann 15.00 final released, bob 15.00 final released, cy 15.00 final released: final"
  })
}

// Ann's extension is to 14:00, and it's 13:00.
fn with_ann_held_back(scene: fn(Day)) {
  with_day(day => {
    expect day.extend("ann", "14:00:00") == "200"
    set_clock("12:30:00")
    expect day.submit(day.ann) == "201"
    set_clock("13:00:00")
    expect day.release(hold_back) == `["ann"]`
    scene(day)
  })
}

test "a student stays held back when they're removed and put back, and a newcomer never is" {
  with_ann_held_back(day => {
    day.class.remove("ann")
    day.class.enroll("ann")
    expect day.extensions() == [] and day.deadline_of(day.ann) == at("12:00:00")
    expect day.submit(day.ann) == "409 closed" and not day.has_results(day.ann)
    expect day.extend("ann", "14:00:00") == "200" and day.submit(day.ann) == "201"

    set_clock("13:30:00")
    dee = day.class.add("dee")
    expect day.extend("dee", "14:00:00") == "409 released"
      and day.seen_by(dee, "released") == "true"
  })
}

test "a later release reaches a student who is off the roster" {
  with_ann_held_back(day => {
    day.class.remove("ann")
    expect day.release() == "[]"
    day.class.enroll("ann")
    expect day.has_results(day.ann) and day.extend("ann", "14:00:00") == "409 released"
  })
}

test "setting the clock back takes no release back" {
  with_ann_held_back(day => {
    set_clock("15:00:00")
    expect day.release(hold_back) == "[]"
    set_clock("13:00:00")
    expect day.release(hold_back) == "[]" and day.has_results(day.ann)
    expect day.submit(day.ann) == "409 closed"
  })
}

test "a release whose body can't be read releases nothing" {
  with_day(day => {
    set_clock("13:00:00")
    for bad in [`{"hold_back":"yes"}`, `{"holdback":true}`, "true", "\{"] {
      expect day.release(bad).starts_with("400 ")
      expect day.ann.post("{day.homework}/release", bad).status() == 403
    }

    expect day.seen_by(day.ann, "released") == "false"
  })
}

// ## Any order of events

// A student, in a plain model of the rules in README.md and NOTES.md. `is_final` is what the last
// list of marks promised them, which lasts until their own deadline moves.
data Pupil {
  client: TestClient,
  extension: Moment? = none,
  is_final: Bool = false,
  is_released: Bool = false,
}

// `is_closed` means that the assignment's own ten seconds have been seen to be over.
data Walk {
  day: Day,
  pupils: List<Pupil>,
  deadline: Moment = at("12:00:00"),
  now: Moment = at("11:00:00"),
  is_closed: Bool = false,
  is_released: Bool = false,
}

fn Walk.own(self, pupil: Pupil) -> Moment { max(@deadline, pupil.extension else @deadline) }

fn Walk.is_over(self, pupil: Pupil) -> Bool {
  pupil.is_released
    or pupil.is_final
    or @now > @own(pupil) + 10s
    or (@is_closed and @own(pupil) == @deadline)
}

// While the store is open, its time stands still through a step back of up to a minute from its
// last change. So this makes a change.
fn Walk.jump(edit self, time: Str) {
  set_clock(time)
  _ = @day.class.add_runner()
  if not @now - 1m <= at(time) < @now { @now = at(time) }
}

fn Walk.extend(edit self, who: Size, time: Str) {
  reply = @day.extend(@pupils[who].client.name, time)
  if @pupils[who].is_released {
    expect reply == "409 released"
  } else if at(time) <= @deadline {
    expect reply == "409 not_later"
  } else {
    expect reply == "200"
    @pupils[who].extension = at(time)
  }
}

fn Walk.withdraw(edit self, who: Size) {
  edit pupil = @pupils[who]
  reply = @day.withdraw(pupil.client.name)
  if pupil.is_released {
    expect reply == "409 released"
  } else {
    expect reply == if pupil.extension.take() is none { "404 not_found" } else { "204" }
  }
}

fn Walk.move_deadline(edit self, time: Str) {
  expect @day.move_deadline(time) == if @is_released { "409 released" } else { "200" }
  if not @is_released and at(time) != @deadline { (@deadline, @is_closed) = (at(time), false) }
}

fn Walk.release(edit self, holds_back: Bool) {
  reply = @day.release(if holds_back { hold_back } else { "" })
  waiting = @pupils.filter(pupil => not @is_over(pupil)).map(pupil => pupil.client.name)
  if (not @is_closed and @now <= @deadline + 10s) or (not holds_back and not waiting.is_empty()) {
    expect reply == "409 still_open"
    return
  }

  expect reply == json.encode(waiting)
  (@is_closed, @is_released) = (true, true)
  for edit pupil in @pupils { pupil.is_released = not waiting.has(pupil.client.name) }
}

fn Walk.list_marks(edit self) {
  if @now > @deadline + 10s { @is_closed = true }
  for who in 0..@pupils.size { @pupils[who].is_final = @is_over(@pupils[who]) }
  lines = @pupils.map(pupil => {
    final = if pupil.is_final { " final" } else { "" }
    "{pupil.client.name} 15.00{final}{if pupil.is_released { " released" } else { "" }}"
  })

  is_final = @is_closed and @pupils.all(pupil => pupil.is_final)
  expect @day.marks() == "{lines.join(", ")}: {if is_final { "final" } else { "open" }}"
}

fn Walk.check(self) {
  for pupil in @pupils {
    expect @day.deadline_of(pupil.client) == @own(pupil)
    expect @day.has_results(pupil.client) == pupil.is_released
    is_in_time = @now < @own(pupil) + 5s and not @is_over(pupil)
    expect @day.submit(pupil.client) == if is_in_time { "201" } else { "409 closed" }
  }

  expect @day.extensions() == @pupils.filter_map(pupil => (pupil.client.name, try pupil.extension))
}

// There are few deadlines, so that they often tie, and the clock jumps back as often as forward.
test "deadlines, final marks and releases agree with a plain model" (seed: u64) {
  set_time_limit(5m)
  var rng = random.new(seed)
  with_day(day => {
    var walk = Walk { day, pupils: [Pupil { client: day.ann }, Pupil { client: day.bob }] }
    day.class.remove("cy")
    set_clock("11:00:00")
    for pupil in walk.pupils { expect day.submit(pupil.client) == "201" }
    for step in 0..40 {
      (who, hour) = (rng.below(2), 12 + rng.below(3))
      earlier = walk.pupils.map(pupil => walk.own(pupil))
      match rng.below(20) {
        0..=4 => walk.jump(["{hour - 1}:30:00", "{hour}:00:10", "{hour}:00:10.001"][rng.below(3)])
        5..=8 => walk.extend(who, "{hour}:00:00")
        9 => walk.withdraw(who)
        10 => {
          name = walk.pupils[who].client.name
          if rng.below(2) == 0 {
            day.class.remove(name)
          } else {
            day.class.enroll(name, "instructor")
          }

          day.class.enroll(name)
          walk.pupils[who].extension = none
        }
        11..=13 => walk.move_deadline("{hour}:00:00")
        14 => {
          restart_after_power_loss()
          walk.now = server_time()
        }
        15..=17 if step >= 20 => walk.release(holds_back: rng.below(3) > 0)
        else => walk.list_marks()
      }

      for each in 0..walk.pupils.size {
        if walk.own(walk.pupils[each]) != earlier[each] { walk.pupils[each].is_final = false }
      }

      walk.check()
    }
  })
}

test "a submission that races a withdrawal, a release and the marks is counted or refused" {
  with_ann_held_back(day => {
    instructor = day.class.instructor
    (sent, _, released, listed) = simulate(
      only: [],
      () => tasks.all(
        () => day.ann.post("{day.homework}/submissions", `{"source":""}`),
        () => day.withdraw("ann"),
        () => day.release(hold_back),
        () => instructor.get("{day.homework}/marks"),
      ),
    )

    // Nothing has graded the new one, so a line that has it can't be final.
    expect outcome(sent) is "201" | "409 closed"
    expect sent.status() == 409 or listed.json_at("marks.0.final") == "false"
    expect day.ann.get("{day.homework}/submissions/ann").int_at("submissions.size")
      == if sent.status() == 201 { 2 } else { 1 }
    expect day.has_results(day.ann) == (released == "[]") and day.submit(day.ann) == "409 closed"
  })
}
