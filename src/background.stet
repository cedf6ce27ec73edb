// A panic in a background task would end the server, and everyone's calls with it. This lets it end
// just one piece of work.
import tasks

// Returns the work's result. If it panics, this logs `failure` with the cause, and returns none.
pub fn attempt<R: Copy + Owned>(failure: LogLine, work: concurrent fn() -> R) -> R? {
  tasks.isolated(work) catch stop {
    Log.line("{failure}: {stop}")
    return none
  }
}
