// Moves each call on to the next person once it has rung for long enough.
import shared_state
import tasks
import ./exchange { Live, Present }
import ./notices { CallId }

// Every ring lasts `ring_time`, so one that begins during a sleep can't be due before it ends.
pub fn run(ring_time: Duration) {
  loop {
    now = Clock.monotonic()
    var wake_at = now + ring_time
    for (id, deadline) in shared_state.read(Live, live => live.ring_deadlines()) {
      if deadline <= now { time_out(id) } else { wake_at = min(wake_at, deadline) }
    }

    if tasks.sleep(wake_at - Clock.monotonic()) is not :woke { return }
  }
}

// A panic in a background task would end the server, and everyone else's calls with it.
fn time_out(id: CallId) {
  tasks.isolated(() => {
    present = Present.current()
    shared_state.change(Live, (live, tx) => live.time_out(edit tx, id, present))
  }) catch stop {
    Log.line("call {id} couldn't move on: {stop}")
  }
}
