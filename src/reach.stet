// Drops phones that have gone out of range. A short write never waits, so its time limit is no
// help, and TCP by itself goes on trying for a quarter of an hour.
import net
import sockets { Sockets }
import tasks
import ./background
import ./phones { Session }
import ./sign_ins { SignIns }

const look_interval = 1s
const system_default = 0s

// A phone that has yet to acknowledge something. It has had `delivered` bytes ever `since`.
data Stall { since: MonotonicTime, delivered: Int, limit: Duration }

// Returns how long TCP may go on trying, which it counts from the first thing that was missed. A
// phone that's back within 60s has to be reached, and one that isn't has to be gone by 90s.
//
// One fixed limit can't do that. TCP doubles its pause after each try, so its last try within the
// minute may come at 30s, and the next only after the limit. But it always wakes at the limit, and
// tries once more if that has been raised meanwhile. So the limit has two steps:
// - 65s is the minute, and 5s in which to raise it. That's needed because the watcher only looks
//   once a second, so it may see both the stall and the minute's end a second late.
// - 75s is set once the minute is over. TCP then tries again at 65s, which reaches a phone that
//   came back in time, and gives it 10s to answer. That leaves 15s to spare before the 90s.
fn time_limit(stalled_for: Duration) -> Duration {
  if stalled_for < 60s { 65s } else { 75s }
}

pub fn watch() {
  var stalls = Map<Session, Stall>()
  while tasks.sleep(look_interval) is :woke {
    stalls = background.attempt(
      "can't tell which phones are out of reach",
      () => look_at_everyone(stalls),
    ) else continue
  }
}

fn look_at_everyone(earlier: Map<Session, Stall>) -> Map<Session, Stall> {
  var stalls = Map<Session, Stall>()
  for session, sign_in in SignIns.all() {
    // Its own task may be too busy with a slow request to see that TCP has given up.
    if earlier.has(session) and Net.peek(sign_in.socket) is :broken {
      sign_ins.sign_out(session)
    } else if look_at(sign_in.socket, earlier.get(session)) is some(stall) {
      stalls[session] = stall
    }
  }

  stalls
}

// Keeps the socket's time limit up to date. Returns none if all that it was sent has arrived.
fn look_at(socket: net.Conn, earlier: Stall?) -> Stall? {
  unacked = Net.unacked_bytes(socket)
  if unacked == 0 {
    // A limit would also cut short the keepalive probes of a phone that's only silent.
    if earlier is not none { set_limit(socket, system_default) }
    return none
  }

  (now, delivered) = (Clock.monotonic(), Net.bytes_written(socket) - unacked)
  since = if earlier is some(stall) and stall.delivered == delivered { stall.since } else { now }
  limit = time_limit(now - since)
  if limit != earlier?.limit { set_limit(socket, limit) }
  Stall { since, delivered, limit }
}

fn set_limit(socket: net.Conn, limit: Duration) {
  if Sockets.set_option(socket, :user_timeout, :time(limit)) is :failed(why) {
    Log.line("can't limit how long a phone may be out of reach: {why}")
  }
}
