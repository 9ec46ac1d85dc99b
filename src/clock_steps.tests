// Grading goes on when the server's clock is set back.
import server/scenarios { kill, move_clock, start, TestClient, wait }
import ./scenes { claim_job, hand_in, open_course, try_claim, two_groups, with_server }

with scenarios

fn break_down(runner: TestClient) {
  expect runner.post("{claim_job(runner).path}/report", `{"results":{}}`).status() == 204
}

fn restart() {
  kill()
  start([])
}

test "a pause, a retry and a silent runner's job don't wait for the clock to catch up" {
  (restarts, reports) = (each(false, true), each(false, true))
  with_server(() => {
    class = open_course("cs1")
    (runner, other) = (class.add_runner(), class.add_runner("other"))
    _ = hand_in(class.add("ann"), class.assign(groups: two_groups))
    break_down(runner)
    move_clock(-1h)
    if restarts { restart() }
    wait(2s)
    expect try_claim(runner) is none
    wait(18s)
    retry = claim_job(runner)
    expect retry.tests == ["adds"]

    move_clock(-1h)
    if reports {
      wait(1m)
      expect retry.report(runner) == 204
    } else {
      wait(6m)
      expect claim_job(other).tests == ["adds"]
    }
  })
}
