// Standard output, for a job that may have to go on without it.
import io

// `lost` is why the first write failed. Nothing is written after that, so a report has no gaps.
pub type Output { pub readonly must_finish: Bool, pub readonly lost: io.Error? = none }

pub fn Output.new(must_finish: Bool) -> Output { Output { must_finish } }

// If the job has to finish, a failure is only kept in `lost`.
pub fn Output.write(edit self, text: Str) {
  claim @must_finish == old @must_finish
  claim fails == (not @must_finish and io.write_stdout failed _)

  if @lost is not none { return }
  io.write_stdout(text) catch e {
    if not @must_finish { fail e }
    @lost = e
  }
}
