// Gets a coding sheet from or to the file that the command line names.
import cli
import io
import system
import ./layout { Layout }
import ./output
import ./program { Program }
import ./sheet

pub type SheetError =
  | unreadable(io.Error)
  | refused(file: Text, sheet.Refusal)
  | unwritable(io.Error)

// Prints the message, and returns the exit code.
pub fn SheetError.report(self) -> u8 {
  match self {
    :unreadable(e) => io.report(2, "drumrace: can't read the sheet {e}")
    :unwritable(e) => io.report(1, "drumrace: can't write the sheet {e}")
    :refused(file, refusal) =>
      io.report(2, "drumrace: {file}: {system.unquoted_line(refusal.message())}")
  }
}

pub fn load(file: cli.File, program: Program) -> Layout {
  claim if succeeds {
    program.can_use(result) and every io.read(_, _) returned contents { sheet.is_intact(contents) }
  }

  contents = io.read(file.path()) catch e { fail SheetError.unreadable(e) }
  sheet.read(program, contents) catch refusal { fail SheetError.refused(file.text(), refusal) }
}

pub fn save(file: cli.File, contents: Str) {
  output.save_or_print(file.path(), contents) catch e { fail SheetError.unwritable(e) }
}
