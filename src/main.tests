// These tests run the real main on a simulated machine.
import system { FakeDisk, FakeEnv, FakeStdout }
import server/scenarios { CommandResult, read_file, run_command, start_command, write_file }
import ./from_reports
import ./month_reports
import ./sheet_reports

pub fn with_tool(scene: fn()) { scenarios.run(main, autostart: false, scene) }

test "the annealed layout wins the race" with scenarios {
  with_tool(() => {
    result = run_command("--month 10 --moves 4000")
    expect result.exit_code == 0 and result.stderr == ""
    for wanted in [
      "  Program: an almanac for 1957 at 51.48°N 0°E, GMT+0\n",
      "  Tried 4,000 moves in ",
      "  Tue  8 Oct  05:38  06:12  17:23  17:56  11:11 100% (######) FULL MOON 21:44\n",
      "  Both layouts printed the same 34 lines.\n",
      "  The annealed layout is ",
      "WHERE THE REVOLUTIONS WENT\n",
    ] {
      expect result.stdout.contains(wanted)
    }
  })
}

// Returns the naive and the annealed figure in each row of a table, ending with its totals.
fn figures(report: Str, heading: Str) -> List<(Int, Int)> {
  lines = report.lines()
  top = lines.find_where(line => line.starts_with("  {heading}")) else panic("it has the table")
  rows = lines[top + 1..].split_where(line => line.is_empty())[0]
  rows.map(row => (number_in(row[30..40]), number_in(row[40..50])))
}

fn number_in(text: Str) -> Int {
  text.trim().replace(",", "").to_int() else panic("it's a number")
}

test "the printed tables account for each revolution once" with scenarios {
  with_tool(() => {
    report = run_command("--month 2 --moves {each(0, 1, 3000)}").stdout
    (by_cause, by_routine) = (figures(report, "By cause"), figures(report, "By routine"))
    expect by_cause.size == 5 + 1 and by_routine.size == 9 + 1
    (naive, annealed) = by_cause[5]
    expect annealed <= naive and by_routine[9] == (naive, annealed)
    for rows in [by_cause[..5], by_routine[..9]] {
      expect rows.sum(row => row.0) == naive and rows.sum(row => row.1) == annealed
    }

    // The race's last frame is when the naive layout finishes, at 16 ms a revolution.
    seconds = naive * 16 / 1000
    last_frame = report.lines().last_where(line => line.contains("  naive     █"))
    expect last_frame?.first_bytes(9) == "  0:{seconds / 60}:{(seconds % 60).zero_pad(2)}"
  })
}

test "with no moves it's a dead heat" with scenarios {
  with_tool(() => {
    stdout = run_command("--month 2 --moves 0 --latitude -33.9 --longitude -70.6 --zone -4").stdout
    expect stdout.contains("33.9°S 70.6°W, GMT-4\n") and stdout.contains("It's a dead heat.\n")
  })
}

test "a number that's out of range is refused" with scenarios {
  with_tool(() => {
    expect run_command("--latitude 90.5") == CommandResult {
      exit_code: 2,
      stderr: "drumrace: --latitude: must be from -90 to 90 (see --help)\n",
    }

    for arguments in [
      "--latitude nan",
      "--longitude -181",
      "--zone 15",
      "--year 1899",
      "--year 2101",
      "--month 0",
      "--month 13",
      "--moves -1",
      "--worst 0",
    ] {
      result = run_command(arguments)
      expect result.exit_code == 2 and result.stdout == ""
    }
  })
}

test "a reader that goes away ends the command quietly" with scenarios {
  with_tool(() => {
    process = start_command("--month 2 --moves 0")
    process.close_output()
    expect process.wait_for_exit(1m) == 141
  })
}

const losing_sheet =
  "3708 60:62\n3709 60:63\n3710 61:00\n3711 61:01\n3 62:02\n5 62:04\n7 62:06\n9 62:08\n"
    + "12 62:11\n14 62:13\n2554 63:20\n2550 63:21\n2556 63:19\n"

test "a sheet is raced as it stands, and may lose" with scenarios {
  with_tool(() => {
    write_file("my.sheet", losing_sheet)
    expect run_command("--month 2 --race my.sheet")
      == CommandResult { stdout: sheet_reports.losing }
  })
}

test "the annealer's options can't go with a sheet, even at their defaults" with scenarios {
  with_tool(() => {
    write_file("my.sheet", "")
    (option, value) = each(("--seed", 1), ("--moves", 10_000_000), ("--moves", 0))
    expect run_command("--month 2 --race my.sheet {option} {value}") == CommandResult {
      exit_code: 2,
      stderr: "drumrace: {option} can't be given with --race (see --help)\n",
    }
  })
}

test "a sheet that moves nothing ties, and shows the naive layout's costliest waits"
    with scenarios {
  with_tool(() => {
    write_file("my.sheet", "; nothing is moved\n\n")
    expect run_command("--month 2 --race my.sheet --worst 11")
      == CommandResult { stdout: sheet_reports.dead_heat }
  })
}

test "a sheet that's written by hand can win" with scenarios {
  with_tool(() => {
    write_file(
      "my.sheet",
      "; two constants, each just after its instruction\r\n2278 60:8\r\n"
        + "\t2276\t060:03 ; was 35:36\r\n\r\n; two words trade places\r\n"
        + "  14 00:07 ;    143     4749  halt\r\n7 0:14\r\n2279 60:12\r\n5 61:00\r\n3165 62:50",
    )

    launch = "--year 1969 --month 7 --latitude 28.6 --longitude -80.6 --zone -4"
    expect run_command("{launch} --race my.sheet --worst 3")
      == CommandResult { stdout: sheet_reports.winning }
  })
}

test "a sheet can be saved over the one that was raced" with scenarios {
  with_tool(() => {
    write_file("my.sheet", "5 61:5")
    expect run_command("--month 2 --race my.sheet --save my.sheet").exit_code == 0
    saved = read_file("my.sheet") else panic("it was saved")
    lines = saved.lines()
    expect lines.size == 3774 and lines.count(line => line.ends_with(" start")) == 1
    expect lines[4] == "   4 00:04 ;    143     8866  load 33:02+i next 61:05 (printing times)"
    expect lines[2554] == "2554 39:58 ;    896    27392  variable 0"
  })
}

test "a sheet that can't be written is reported, after the race" with scenarios {
  with_tool(() => {
    write_file("my.sheet", "\n")
    expect run_command("--month 2 --race my.sheet --worst 11 --save lost/a") == CommandResult {
      exit_code: 1,
      stdout: sheet_reports.dead_heat,
      stderr: "drumrace: can't write the sheet \"lost/a\": no such file or folder\n",
    }
  })
}

test "an older sheet is replaced whole, or left as it was" with scenarios {
  set_time_limit(120s)
  with_tool(() => {
    write_file("my.sheet", "5 61:5")
    scenarios.check_all_or_nothing("--month 2 --race my.sheet --save my.sheet")
  })
}

test "two runs can save to one file at once" with scenarios {
  set_time_limit(120s)
  with_tool(() => {
    write_file("a.sheet", "5 61:5")
    write_file("b.sheet", "5 62:9")
    scenarios.check_concurrent(
      "--month 2 --race a.sheet --save my.sheet",
      "--month 2 --race b.sheet --save my.sheet",
    )
  })
}

test "with no moves, annealing from a sheet races the sheet's own layout" with scenarios {
  with_tool(() => {
    write_file(
      "my.sheet",
      "; tuned by hand\n2276 60:03\n2278 60:08\n2279 60:12\n14 00:07\n7 00:14\n5 61:00\n"
        + "3165 62:50\n",
    )

    launch = "--year 1969 --month 7 --latitude 28.6 --longitude -80.6 --zone -4"
    expect run_command("{launch} --from my.sheet --moves 0 --save my.sheet --worst 3")
      == CommandResult { stdout: from_reports.tuned_by_hand }
  })
}

test "a sheet that ties with the naive layout is the one that's raced and saved" with scenarios {
  with_tool(() => {
    write_file("my.sheet", "2554 63:58 ; another track, and the same sector\n")
    expect run_command("--month 2 --from my.sheet --moves 0 --seed 5 --save new.sheet --worst 2")
      == CommandResult { stdout: from_reports.tied }
    expect run_command("--month 3 --race new.sheet --worst 2")
      == CommandResult { stdout: from_reports.tied_and_raced_again }
  })
}

test "annealing from a sheet that loses is no slower than the naive layout" with scenarios {
  with_tool(() => {
    write_file("my.sheet", losing_sheet)
    result = run_command("--month 2 --from my.sheet --moves 0")
    expect result.exit_code == 0
    for wanted in [
      "        sheet              {"█".repeat(40)} 56,530\n",
      "The best layout waits for 56,432 revolutions.\n",
      "It's a dead heat.\n",
    ] {
      expect result.stdout.contains(wanted)
    }
  })
}

test "a sheet can't be both raced and annealed from" with scenarios {
  with_tool(() => {
    write_file("my.sheet", "")
    more = each("", " --moves 5", " --seed 5")
    expect run_command("--month 2 --from my.sheet --race my.sheet{more}") == CommandResult {
      exit_code: 2,
      stderr: "drumrace: --from can't be given with --race (see --help)\n",
    }
  })
}

test "a month has its year's sunrises, quarters and minutes" with scenarios {
  with_tool(() => {
    (arguments, contents, stdout) = each(
      (
        "--year 2030 --month 3 --latitude -81.5 --longitude 15.6 --zone 1",
        "; nothing is moved\n",
        month_reports.grazing_sunrise,
      ),
      (
        "--year 2026 --month 4 --latitude 84.72 --longitude 15.6 --zone 1",
        "\n",
        month_reports.unbroken_day,
      ),
      (
        "--year 2040 --month 7 --zone -10.340823",
        "; two constants\r\n2276 60:03\r\n2278 60:08 ; the last byte is a CR\r",
        month_reports.quarter_at_midnight,
      ),
      (
        "--year 2002 --month 12 --latitude 37.85 --longitude 102.62 --zone 8",
        ";",
        month_reports.on_the_half_minute,
      ),
    )

    write_file("my.sheet", contents)
    expect run_command("{arguments} --race my.sheet") == CommandResult { stdout }
  })
}

test "a sheet is saved though the report has no reader" with scenarios {
  with_tool(() => {
    expect run_command("--month 2 --moves 3000 --save read.sheet").exit_code == 0
    process = start_command("--month 2 --moves 3000 --save unread.sheet")
    process.close_output()
    expect process.wait_for_exit(1m) == 141 and process.stderr() == ""
    expect read_file("unread.sheet") is some(saved) and saved == read_file("read.sheet")
  })
}

test "the same sheet is saved, whichever of the report's writes is the first to be lost"
    with Env = FakeEnv.new(),
      Stdout, Console = FakeStdout.new(),
      Fs, Disk, FileInfo, FileControl = FakeDisk.new() {
  Fs.files["old.sheet"] = copy "5 61:5".bytes
  job = each("--moves 3000", "--from old.sheet --moves 3000", "--race old.sheet")
  Env.arguments = "--month 2 {job} --save my.sheet".words().map(word => "{word}")
  expect main() == 0
  wanted = io.read("my.sheet")
  io.remove("my.sheet")

  writes = Stdout.write_unbuffered.calls.size
  written = each(0..writes)
  (reason, exit_code) = each((system.FsError.closed, 141), (system.FsError.full, 1))
  for _ in 0..written { Stdout.write_unbuffered.answer_next(:done) }
  Stdout.write_unbuffered.answer_next(:failed(reason))
  expect main() == exit_code
  expect io.read("my.sheet") == wanted

  // The report just ends, and doesn't go on after a gap.
  expect Stdout.write_unbuffered.calls.size == writes + written + 1
}
