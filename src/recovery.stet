// Turns a stop, such as a panic or running out of memory, into an ordinary failure.
import runtime
import tasks
import ./index_file { Destination }

pub data OldCodeDied {}

pub OldCodeDied is Shown {
  fn text(self) -> Text {
    "the process for the old builder and the old lookups died, so nothing was saved"
  }
}

// Runs a whole command, and returns its exit code. If the old code's process dies, its call panics.
// That can't be caught closer to the call, since `io.update` runs no isolated task.
pub fn run<E: Copy>(saves_to: Destination?, command: concurrent fn() -> u8 fails E) -> u8 {
  tasks.isolated(command) catch tasks.StopReport(stop) {
    // A call of the old code panics there, and only if its process has ended.
    has_died = runtime.last_stop() is some(details) and details.file.starts_with("std/foreign")

    // A stop closes the run's files before its drafts can remove themselves.
    if saves_to is some(to) { index_file.remove_drafts(to) }
    if has_died { fail OldCodeDied {} }
    fail stop
  }
}
