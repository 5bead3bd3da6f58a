// These tests run the real main on a simulated machine. Those in command/ do too, and have the
// sheets and the whole reports.
import system { FakeDisk, FakeEnv, FakeStdout }
import server/scenarios { CommandResult, read_file, run_command, start_command, write_file }

pub fn with_tool(scene: fn()) { scenarios.run(main, autostart: false, scene) }

test "the annealed layout wins the race" with scenarios {
  with_tool(() => {
    result = run_command("--month 10 --moves 4000")
    expect result.exit_code == 0 and result.stderr == ""
    for wanted in [
      "  Program: an almanac for 1957 at 51.48°N 0°E, GMT+0\n",
      "  Tried 4,000 moves in ",
      "  Tue  8 Oct  05:38  06:12  17:23  17:56  11:11 100% (######) FULL MOON 21:44\n",
      "  Both layouts printed the same 34 lines.\n",
      "  The annealed layout is ",
      "WHERE THE REVOLUTIONS WENT\n",
    ] {
      expect result.stdout.contains(wanted)
    }
  })
}

// Returns the naive and the annealed figure in each row of a table, ending with its totals.
fn figures(report: Str, heading: Str) -> List<(Int, Int)> {
  lines = report.lines()
  top = lines.find_where(line => line.starts_with("  {heading}")) else panic("it has the table")
  rows = lines[top + 1..].split_where(line => line.is_empty())[0]
  rows.map(row => (number_in(row[30..40]), number_in(row[40..50])))
}

fn number_in(text: Str) -> Int {
  text.trim().replace(",", "").to_int() else panic("it's a number")
}

test "the printed tables account for each revolution once" with scenarios {
  with_tool(() => {
    report = run_command("--month 2 --moves {each(0, 1, 3000)}").stdout
    (by_cause, by_routine) = (figures(report, "By cause"), figures(report, "By routine"))
    expect by_cause.size == 5 + 1 and by_routine.size == 9 + 1
    (naive, annealed) = by_cause[5]
    expect annealed <= naive and by_routine[9] == (naive, annealed)
    for rows in [by_cause[..5], by_routine[..9]] {
      expect rows.sum(row => row.0) == naive and rows.sum(row => row.1) == annealed
    }

    // The race's last frame is when the naive layout finishes, at 16 ms a revolution.
    seconds = naive * 16 / 1000
    last_frame = report.lines().last_where(line => line.contains("  naive     █"))
    expect last_frame?.first_bytes(9) == "  0:{seconds / 60}:{(seconds % 60).zero_pad(2)}"
  })
}

test "with no moves it's a dead heat" with scenarios {
  with_tool(() => {
    stdout = run_command("--month 2 --moves 0 --latitude -33.9 --longitude -70.6 --zone -4").stdout
    expect stdout.contains("33.9°S 70.6°W, GMT-4\n") and stdout.contains("It's a dead heat.\n")
  })
}

test "a number that's out of range is refused" with scenarios {
  with_tool(() => {
    expect run_command("{each("", "--month 2 ")}--latitude 90.5") == CommandResult {
      exit_code: 2,
      stderr: "drumrace: --latitude: must be from -90 to 90 (see --help)\n",
    }

    for arguments in [
      "--latitude nan",
      "--longitude -181",
      "--zone 15",
      "--year 1899",
      "--year 2101",
      "--month 0",
      "--month 13",
      "--moves -1",
      "--worst 0",
    ] {
      result = run_command(arguments)
      expect result.exit_code == 2 and result.stdout == ""
    }
  })
}

test "the annealer's options can't go with a sheet, even at their defaults" with scenarios {
  with_tool(() => {
    write_file("my.sheet", "")
    (option, value) = each(("--seed", 1), ("--moves", 10_000_000), ("--moves", 0))
    expect run_command("--month 2 --race my.sheet {option} {value}") == CommandResult {
      exit_code: 2,
      stderr: "drumrace: {option} can't be given with --race (see --help)\n",
    }
  })
}

test "a sheet can't be both raced and annealed from" with scenarios {
  with_tool(() => {
    write_file("my.sheet", "")
    more = each("", " --moves 5", " --seed 5")
    expect run_command("--month 2 --from my.sheet --race my.sheet{more}") == CommandResult {
      exit_code: 2,
      stderr: "drumrace: --from can't be given with --race (see --help)\n",
    }
  })
}

test "a reader that goes away ends the command quietly" with scenarios {
  with_tool(() => {
    process = start_command("--month 2 --moves 0")
    process.close_output()
    expect process.wait_for_exit(1m) == 141
  })
}

test "a sheet is saved though the report has no reader" with scenarios {
  with_tool(() => {
    expect run_command("--month 2 --moves 3000 --save read.sheet").exit_code == 0
    process = start_command("--month 2 --moves 3000 --save unread.sheet")
    process.close_output()
    expect process.wait_for_exit(1m) == 141 and process.stderr() == ""
    expect read_file("unread.sheet") is some(saved) and saved == read_file("read.sheet")
  })
}

test "the same sheet is saved, whichever of the report's writes is the first to be lost"
    with Env = FakeEnv.new(),
      Stdout, Console = FakeStdout.new(),
      Fs, Disk, FileInfo, FileControl = FakeDisk.new() {
  Fs.files["old.sheet"] = copy "5 61:5".bytes
  job = each("--moves 3000", "--from old.sheet --moves 3000", "--race old.sheet")
  Env.arguments = "--month 2 {job} --save my.sheet".words().map(word => "{word}")
  expect main() == 0
  wanted = io.read("my.sheet")
  io.remove("my.sheet")

  writes = Stdout.write_unbuffered.calls.size
  written = each(0..writes)
  (reason, exit_code) = each((system.FsError.closed, 141), (system.FsError.full, 1))
  for _ in 0..written { Stdout.write_unbuffered.answer_next(:done) }
  Stdout.write_unbuffered.answer_next(:failed(reason))
  expect main() == exit_code
  expect io.read("my.sheet") == wanted

  // The report just ends, and doesn't go on after a gap.
  expect Stdout.write_unbuffered.calls.size == writes + written + 1
}
