// Plays the same random term in two courses that differ only in what happens to hidden jobs, and
// compares all that their students are sent, and the order of their visible jobs.
import json
import random
import server/scenarios { TestClient, wait }
import ./edits { cases, edit_at_random, first_groups, Group }
import ./scenes { Claimed, Class, hand_in, open_course, sign_up, try_claim, with_server }

with scenarios

data Held { job: Claimed, runner: TestClient }

// `rng` makes the same choices in both courses, and `secret_rng` doesn't.
data World {
  class: Class,
  homework: Text,
  students: List<TestClient>,
  runner: TestClient,
  rng: random.Rng,
  secret_rng: random.Rng,
  groups: List<Group> = first_groups(),
  submissions: List<(Size, Text)> = [],
  visible_jobs: List<Held> = [],
  hidden_jobs: List<Held> = [],
  jobs_claimed: Int = 0,
  seen: List<Text> = [],
}

fn World.new(course: Str, students: List<TestClient>, seed: u64, secret_seed: u64) -> World {
  class = open_course(course)
  for student in students { class.enroll(student.name) }
  homework = class.assign(groups: json.encode(first_groups()))
  class.set_deadline(homework, "2028-01-01T00:00:00Z")
  World {
    class,
    homework,
    students,
    runner: class.add_runner(),
    rng: random.new(seed),
    secret_rng: random.new(secret_seed),
  }
}

// ## What happens in both

fn World.submit(edit self, student: Size) {
  path = "{@homework}/submissions"
  body = json.object().put("source", "{@submissions.size}").finish()
  number = @students[student].post(path, body).int_at("number")
  @submissions.push((student, "{path}/{@students[student].name}/{number}"))
}

// Returns whether it got a visible job.
fn World.claim_job(edit self) -> Bool {
  job = try_claim(@runner) else return false
  held = Held { job, runner: @runner }

  // That key may now be full, and how busy the runners are does show.
  @jobs_claimed += 1
  if @jobs_claimed % 16 == 0 { @runner = @class.add_runner() }

  if cases(@groups).any(each => each.hidden and job.tests.has(each.name)) {
    @hidden_jobs.push(held)
    return false
  }

  @seen.push(job.summary())
  @visible_jobs.push(held)
  true
}

fn World.report_visible(edit self) {
  if @visible_jobs.is_empty() { return }

  Held { job, runner } = @visible_jobs.remove(@rng.below(@visible_jobs.size))
  failing = job.tests.filter(_ => @rng.below(6) == 0)
  expect job.report(runner, failing.map(name => name[..])) == 204
}

fn World.finish_visible(edit self) {
  while not @visible_jobs.is_empty() or @claim_job() { @report_visible() }
}

fn World.put_groups(self) {
  revision = @class.instructor.get(@homework).int_at("revision")
  body = json.object().put("revision", revision).put("groups", @groups).finish()
  expect @class.instructor.put("{@homework}/groups", body).status() == 200
}

fn World.fix_hidden_test(edit self) {
  for edit group in @groups {
    for edit each in group.tests {
      if each.hidden and @rng.below(2) == 0 { each.script += "!" }
    }
  }

  @put_groups()
}

// ## What differs

// A hidden job is judged, breaks down, is renewed or is left to expire.
fn World.work_in_secret(edit self) {
  if @hidden_jobs.is_empty() { return }

  Held { job, runner } = @hidden_jobs.remove(@secret_rng.below(@hidden_jobs.size))
  match @secret_rng.below(6) {
    0 => expect runner.post("{job.path}/renew", "").status() == 200
    1 => {
      expect Claimed { ..job, tests: [] }.report(runner) == 204
      @runner = @class.add_runner()  // That one is paused, and how busy the runners are does show.
    }
    else => {
      failing = job.tests.filter(_ => @secret_rng.below(2) == 0)
      expect job.report(runner, failing.map(name => name[..])) == 204
    }
  }
}

// ## What students see

fn World.look(edit self, student: Size, path: Str) {
  reply = @students[student].get(path)
  @seen.push("{path.trim_prefix(@class.path)}: {reply.status()} {without_times(reply.body)}")
}

// The second course is played later.
fn without_times(body: Str) -> Text {
  (before, rest) = body.cut_text(`"sent_at":"`)
  before + without_times((rest else return body).cut('"').1 else "")
}

fn World.look_everywhere(edit self) {
  for student in 0..@students.size {
    @look(student, "{@class.path}/assignments")
    for rest in ["", "/groups", "/marks", "/breakdowns", "/corrections", "/corrections/2"] {
      @look(student, "{@homework}{rest}")
    }

    for owner in copy @students { @look(student, "{@homework}/submissions/{owner.name}") }
    for (_, path) in copy @submissions { @look(student, path) }
  }
}

// Returns what the students saw. Ann's first hidden test fails in just one of the courses.
fn World.play(edit self, fails_first: Bool) -> List<Text> {
  @submit(0)
  @finish_visible()
  Held { job, runner } = @hidden_jobs.remove(0)
  expect job.report(runner, if fails_first { ["t1"] } else { [] }) == 204
  outcome = @class.instructor.get(@submissions[0].1).text_at("groups.0.tests.1.outcome")
  expect outcome == if fails_first { "failed" } else { "passed" }

  for _ in 0..80 {
    match @rng.below(24) {
      0..=2 => @submit(max(@rng.below(4) - 1, 0))
      3 => @fix_hidden_test()
      4 | 5 => {
        edit_at_random(edit @groups, edit @rng)
        @put_groups()
      }
      6 => {
        // Hidden jobs expire, and their rests end.
        while not @visible_jobs.is_empty() { @report_visible() }
        wait(20m, jumps: 2)
        @hidden_jobs.clear()
      }
      7..=15 => _ = @claim_job()
      16..=19 => @report_visible()
      else => @work_in_secret()
    }

    (student, path) = @submissions[@rng.below(@submissions.size)]
    @look(student, path)
  }

  @look_everywhere()
  @finish_visible()
  @look_everywhere()
  @seen
}

test "before release, nothing that students see depends on hidden jobs" (seed: u64) {
  set_time_limit(5m)
  with_server(() => {
    students = ["ann", "bo", "cy"].map(name => sign_up(name))
    var one = World("cs1", students, seed, seed +% 1)
    first = one.play(fails_first: false)
    var other = World("cs2", students, seed, seed +% 2)
    second = other.play(fails_first: true)
    for at in 0..min(first.size, second.size) { expect first[at] == second[at] }
    expect first.size == second.size
  })
}
