// Grading goes on when the server's clock is set back.
import json
import random
import server/scenarios { DiskFault, main_host, move_clock, set_disk_fault, TestClient, wait }
import ./scenes {
  claim_job, Claimed, hand_in, one_test, open_course, restart_after_kill, try_claim, two_groups,
  with_server,
}

with scenarios

fn break_down(runner: TestClient) {
  expect runner.post("{claim_job(runner).path}/report", `{"results":{}}`).status() == 204
}

test "a pause, a retry and a silent runner's job don't wait for the clock to catch up" {
  (restarts, reports) = (each(false, true), each(false, true))
  with_server(() => {
    class = open_course("cs1")
    (runner, other) = (class.add_runner(), class.add_runner("other"))
    _ = hand_in(class.add("ann"), class.assign(groups: two_groups))
    break_down(runner)
    move_clock(-1h)
    if restarts { restart_after_kill() }
    wait(2s)
    expect try_claim(runner) is none
    wait(18s)
    retry = claim_job(runner)
    expect retry.tests == ["adds"]

    move_clock(-1h)
    if reports {
      wait(1m)
      expect retry.report(runner) == 204
    } else {
      wait(6m)
      expect claim_job(other).tests == ["adds"]
    }
  })
}

test "a pause that's over isn't revived" {
  with_server(() => {
    class = open_course("cs1")
    runner = class.add_runner()
    _ = hand_in(class.add("ann"), class.assign())
    break_down(runner)
    wait(12s)
    move_clock(each(-5s, -1h))
    expect try_claim(runner) is not none
  })
}

test "a job can still be renewed for just an hour, and its `expires_at` goes by the clock" {
  step = each(-50s, -5h)
  with_server(() => {
    class = open_course("cs1")
    runner = class.add_runner()
    _ = hand_in(class.add("ann"), class.assign())
    renewal = "{claim_job(runner).path}/renew"
    move_clock(step)
    for _ in 0..14 {
      expires_at = json.decode<Moment>(runner.post(renewal, "").json_at("expires_at"))
      expect 299s < expires_at - main_host().run_function(() => Clock.now()) <= 5m
      wait(4m)
    }

    expect runner.post(renewal, "").status() == 200
    wait(245s)
    expect runner.post(renewal, "").status() == 404
  })
}

test "a job that expires while the disk is failing is retried once it works" {
  fault = each(DiskFault.full, DiskFault.error)
  with_server(() => {
    class = open_course("cs1")
    runner = class.add_runner()
    _ = hand_in(class.add("ann"), class.assign(groups: one_test))
    _ = claim_job(runner)
    set_disk_fault(fault)
    wait(9m)
    set_disk_fault(:ok)
    wait(2m)
    expect try_claim(runner) is not none
  })
}

// ## Any step, at any time

table Kind     | length: Duration {
  pause        | 10s
  first_retry  | 5s
  second_retry | 20s
  job          | 5m
  renewed_job  | 5m
}

// One wait, in a course of its own.
data Watch {
  kind: Kind,
  runner: TestClient,
  other: TestClient,
  job: Claimed? = none,
  began: MonotonicTime = MonotonicTime.distant_future(),
  is_over: Bool = false,
}

// Does all but the request that begins the wait.
fn Watch.new(kind: Kind) -> Watch {
  class = open_course(kind.name)
  (student, homework) = (class.add("{kind.name}-student"), class.assign(groups: one_test))
  var watch = Watch { kind, runner: class.add_runner(), other: class.add_runner("other") }
  _ = hand_in(student, homework)
  match kind {
    :pause => _ = hand_in(student, homework)
    :second_retry => break_down(class.add_runner("third"))
    :renewed_job => watch.job = claim_job(watch.runner)
    :first_retry | :job => {}
  }

  watch
}

fn Watch.job_path(self) -> Text { @job?.path else panic("it has a job") }

fn Watch.begin(edit self) {
  @began = Clock.monotonic()
  match @kind {
    :pause | :first_retry | :second_retry => break_down(@runner)
    :job => @job = claim_job(@runner)
    :renewed_job => expect @runner.post("{@job_path()}/renew", "").status() == 200
  }
}

fn Watch.check(edit self, last_step: MonotonicTime) {
  if @is_over or Clock.monotonic() < @began { return }

  @is_over = match @kind {
    :pause => try_claim(@runner) is not none
    :first_retry | :second_retry => try_claim(@other) is not none
    :job | :renewed_job => @runner.get(@job_path()).status() == 404
  }

  if @is_over {
    expect Clock.monotonic() - @began >= @kind.length
  } else {
    expect Clock.monotonic() - max(@began, last_step) <= @kind.length + 5s
  }
}

// Draws when each wait begins, and when and how far the clock is set back, twice. The store treats
// a step of up to a minute differently, so half of them are that small.
test "however the clock is set back, no wait ends early or over five seconds late" (seed: u64) {
  set_time_limit(5m)
  var rng = random.new(seed)
  begins_at = Kind.all.map(_ => rng.below(20))
  steps_at = [rng.below(25), rng.below(60)]
  with_server(() => {
    var watches = Kind.all.map(kind => Watch(kind)), last_step = Clock.monotonic(), second = 0
    wait(6s)
    while watches.any(watch => not watch.is_over) {
      if steps_at.has(second) {
        move_clock(-1s * rng.below([60, 60, 400, 100_000][rng.below(4)]))
        last_step = Clock.monotonic()
        if rng.below(3) == 0 { restart_after_kill() }
      }

      for at, edit watch in watches {
        if begins_at[at] == second { watch.begin() }
        watch.check(last_step)
      }

      wait(1s)
      second += 1
    }
  })
}
