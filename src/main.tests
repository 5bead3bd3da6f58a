// These tests run the real main on a simulated machine.
import server/scenarios { CommandResult, run_command, start_command }

fn with_tool(scene: fn()) { scenarios.run(main, autostart: false, scene) }

test "the annealed layout wins the race" with scenarios {
  with_tool(() => {
    result = run_command("--month 10 --moves 4000")
    expect result.exit_code == 0 and result.stderr == ""
    for wanted in [
      "  Program: an almanac for 1957 at 51.48°N 0°E, GMT+0\n",
      "  Tried 4,000 moves in ",
      "  Tue  8 Oct  05:38  06:12  17:23  17:56  11:11 100% (######) FULL MOON 21:44\n",
      "  Both layouts printed the same 34 lines.\n",
      "  The annealed layout is ",
      "WHERE THE REVOLUTIONS WENT\n",
    ] {
      expect result.stdout.contains(wanted)
    }
  })
}

test "with no moves it's a dead heat" with scenarios {
  with_tool(() => {
    stdout = run_command("--month 2 --moves 0 --latitude -33.9 --longitude -70.6 --zone -4").stdout
    expect stdout.contains("33.9°S 70.6°W, GMT-4\n") and stdout.contains("It's a dead heat.\n")
  })
}

test "a number that's out of range is refused" with scenarios {
  with_tool(() => {
    expect run_command("--latitude 90.5") == CommandResult {
      exit_code: 2,
      stderr: "drumrace: --latitude: must be from -90 to 90 (see --help)\n",
    }

    for arguments in [
      "--latitude nan",
      "--longitude -181",
      "--zone 15",
      "--year 1899",
      "--year 2101",
      "--month 0",
      "--month 13",
      "--moves -1",
    ] {
      result = run_command(arguments)
      expect result.exit_code == 2 and result.stdout == ""
    }
  })
}

test "a reader that goes away ends the command quietly" with scenarios {
  with_tool(() => {
    process = start_command("--month 2 --moves 0")
    process.close_output()
    expect process.wait_for_exit(1m) == 141
  })
}
