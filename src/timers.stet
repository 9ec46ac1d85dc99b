// Ends jobs and rests on time, even if the clock is set back. They're saved as the times at which
// they end, as pauses are, so a step back would lengthen them. One that seems not to have begun yet
// is counted again from now, which can't end it early.
import tasks
import server/rules
import server/saved_state { Tx }
import ./dispatch
import ./state { database }

// How soon a step of the clock is noticed.
const check_every = 1s

// The time by which pauses, rests and jobs are counted. `tx.now` stands still through a step back
// of up to a minute, so it won't do. Nor will `jobs.when_due`, which would then end rests early.
pub fn runner_time(tx: Tx) -> Moment { min(tx.now, Clock.now().round_down(1ms)) }

// Runs until the server stops. It goes by the saved times alone, so it also finds a step that came
// before the server started.
pub fn run() {
  loop {
    if dispatch.needs_retiming(database.state(), Clock.now()) {
      database.change(rules.no_caller(), (state, tx) => {
        dispatch.retime(edit state, runner_time(tx))
      })

      continue
    }

    left = database.state().queue.next_end().map(((_, end)) => end - Clock.now()) else forever
    if left <= 0s {
      database.change(rules.no_caller(), (state, tx) => {
        dispatch.end_due(edit state, runner_time(tx))
      })
    } else if tasks.sleep(min(left, check_every)) != :woke {
      return
    }
  }
}
