// Moves each call on to the next person once it has rung for long enough, and moves waiting calls
// as shifts and cover begin and end, or their time runs out.
import shared_state
import tasks
import ./exchange { Live, Present }
import ./notices { CallId }

// Every ring lasts longer than this, so one that begins during a sleep can't be due before it ends.
const max_sleep = 250ms

pub fn run() {
  loop {
    now = Clock.monotonic()
    var wake_at = now + max_sleep
    for (id, deadline) in shared_state.read(Live, live => live.ring_deadlines()) {
      if deadline <= now { time_out(id) } else { wake_at = min(wake_at, deadline) }
    }

    move_line()
    if tasks.sleep(wake_at - Clock.monotonic()) is not :woke { return }
  }
}

// A panic in a background task would end the server, and everyone else's calls with it.
fn time_out(id: CallId) {
  tasks.isolated(() => {
    present = Present.current()
    shared_state.change(Live, (live, tx) => live.time_out(edit tx, id, present))
  }) catch stop {
    Log.line("call {id} couldn't move on: {stop}")
  }
}

fn move_line() {
  tasks.isolated(exchange.move_line) catch stop { Log.line("waiting calls couldn't move: {stop}") }
}
