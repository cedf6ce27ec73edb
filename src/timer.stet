// Moves each call on to the next person once it has rung for long enough, and moves waiting calls
// as shifts and cover begin and end, or their time runs out.
import shared_state
import tasks
import ./background
import ./exchange { Live, Present }
import ./notices { CallId }

// Every ring lasts longer than this, so one that begins during a sleep can't be due before it ends.
const max_sleep = 250ms

pub fn run() {
  loop {
    now = Clock.monotonic()
    var wake_at = now + max_sleep
    for (id, deadline) in shared_state.read(Live, live => live.ring_deadlines()) {
      if deadline <= now {
        _ = background.attempt("call {id} couldn't move on", () => time_out(id))
      } else {
        wake_at = min(wake_at, deadline)
      }
    }

    _ = background.attempt("waiting calls couldn't move", exchange.review_waiting_calls)
    if tasks.sleep(wake_at - Clock.monotonic()) is not :woke { return }
  }
}

fn time_out(id: CallId) {
  present = Present.current()
  shared_state.change(Live, (live, tx) => live.time_out(edit tx, id, present))
}
