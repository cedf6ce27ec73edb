import sim
import system { FakeLog }

test "work that panics is logged, and the next piece still runs" with Log = FakeLog.new() {
  sim.allow_panics(1)
  expect attempt<Int>("call 7 couldn't move on", () => panic("a bug")) is none
  expect attempt("call 8 couldn't move on", () => 8) == 8
  expect Log.lines is [line] and line.starts_with("call 7 couldn't move on: ")
}
