// What the command does when standard output is lost, as it is to `| head` or a full disk.
//
// The report just ends there. A job with a sheet to save goes on without it, and any other stops.
// Either way the loss is reported once, when the job is over.
import io

// `lost` is why the first write failed. Nothing is written after that, so a report has no gaps.
pub type Output { pub readonly must_finish: Bool, lost: io.Error? = none }

// This ends a job that needn't finish once its output is lost.
pub data Abandoned {}

pub fn Output.new(must_finish: Bool) -> Output { Output { must_finish } }

pub fn Output.write(edit self, text: Str) {
  claim @must_finish == old @must_finish
  claim fails == (not @must_finish and io.write_stdout failed _)

  if @lost is not none { return }
  io.write_stdout(text) catch e {
    @lost = e
    if not @must_finish { fail Abandoned {} }
  }
}

// Prints the message for lost output, if it has one, and returns the exit code, or 0 if none was
// lost.
pub fn Output.report_loss(self) -> u8 {
  error = @lost else return 0
  if error.reason is :closed { return 141 }  // The reader has left, as `head` does.
  io.report(1, "drumrace: output was lost: {error}")
}

// Like `io.save_or_print`, but a file that's lost with standard output fails as any other does.
// That call would end the command on the spot, with no message, if the reader had left.
pub fn save_or_print(path: Path, contents: Str) {
  if names_standard_output(path) {
    io.write_stdout(contents) catch e { fail io.error(path, e.reason) }
  } else {
    io.save_or_print(path, add => add(contents))
  }
}

// These are the names that `io.save_or_print` prints for.
fn names_standard_output(path: Path) -> Bool { path.display() is "/dev/stdout" | "/dev/fd/1" }
