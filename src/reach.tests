// Plays outages on a model of Linux's TCP, since the simulated network loses no packets.
// slow/out_of_range.py tries the real thing.
import fake_net

// The first pause between tries, and when the watcher first looks, in tenths of a second.
type FirstPause = Int where 2 <= it <= 30
type FirstLook = Int where 1 <= it <= 10

// Times are from the first thing that the phone missed.
type Fate = reached(Duration) | dropped(Duration)

fn limit_of(socket: net.Conn) -> Duration {
  :ok(:time(limit)) = Sockets.get_option(socket, :user_timeout) else panic("it has no such option")
  limit
}

fn look_with(socket: net.Conn, stall: Stall?, written: Int, delivered: Int) -> Stall? {
  Net.unacked_bytes.answer_next(written - delivered)
  if written > delivered { Net.bytes_written.answer_next(written) }
  look_at(socket, stall)
}

// `growth` is how many more bytes the phone is sent each second.
fn play_outage(
  length: Duration,
  first_pause: FirstPause,
  first_look: FirstLook,
  growth: u8,
) -> Fate {
  :ok(socket) = Sockets.open(:ipv4) else panic("there are no sockets")
  var stall: Stall? = none, pause = 100ms * first_pause, next_try = pause
  for tick in 1..1_000 {
    _ = Timer.sleep(100ms)
    now = 100ms * tick
    written = 120 + Int(growth) * (tick / 10)
    if tick % 10 == first_look % 10 { stall = look_with(socket, stall, written, 100) }

    if now < next_try { continue }
    limit = limit_of(socket)
    give_up_at = if limit == 0s { 15m } else { 100ms * first_pause + limit }
    if now >= give_up_at { return :dropped(now) }
    if now >= length {
      expect look_with(socket, stall, written, written) is none and limit_of(socket) == 0s
      return :reached(now)
    }

    pause = pause * 2
    next_try = min(now + pause, give_up_at)
  }

  panic("the phone is still dialed in")
}

test "a phone that's back within the minute is reached, and one that never is goes in 60 to 90s" (
  first_pause: FirstPause,
  first_look: FirstLook,
  growth: u8,
) with fake_net {
  for length in [1s, 31s, 60s] {
    expect play_outage(length, first_pause, first_look, growth) is :reached(_)
  }

  expect play_outage(1h, first_pause, first_look, growth) is :dropped(after) and 60s <= after <= 90s
}

test "a phone that's reached and lost again between two looks has a new minute" with fake_net {
  :ok(socket) = Sockets.open(:ipv4) else panic("there are no sockets")
  var stall: Stall? = none
  for delivered in [100, 120] {
    for second in 0..65 {
      stall = look_with(socket, stall, delivered + 20, delivered)
      expect limit_of(socket) == if second < 60 { 65s } else { 75s }
      _ = Timer.sleep(1s)
    }
  }
}
