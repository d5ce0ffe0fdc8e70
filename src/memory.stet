// Near the process's memory limit, the runtime stops connections to make room. That doesn't help if
// the engine is what holds the memory, since nothing limits the engine.
import error
import runtime
import serving { Split }
import tasks
import server/config

// A snapshot or a burst of requests soon gives its memory back, so a shortage has to last.
const seconds_of_shortage = 3

// Runs `serve` for as long as there's enough memory to answer, and fails if there isn't.
pub fn serve_while_enough(serve: fn() -> Bool) -> Bool {
  if is_short() { fail shortage() }

  (has_served, has_run_short) = tasks.race(serve, wait_for_shortage)
  if has_run_short { fail shortage() }
  has_served
}

// Returns false if it's canceled first.
fn wait_for_shortage() -> Bool {
  var seconds = 0
  while tasks.sleep(1s) is :woke {
    seconds = if is_short() { seconds + 1 } else { 0 }
    if seconds == seconds_of_shortage { return true }
  }

  false
}

// From Split.last, the runtime stops even the task that accepts connections. Memory is short a
// little before that, since a new connection has to fit in what's left.
fn is_short() -> Bool {
  limit = runtime.read(:memory_limit) else return false
  used = runtime.read(:memory) else return false
  used > Split.last.of(limit) - limit / 64
}

fn shortage() -> error.Error {
  config.exit_error(1, "memory is too short to answer anyone. Raise its limit, or STET_MEMORY")
}
