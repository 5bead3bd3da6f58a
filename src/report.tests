import ./emulator { Line }

// A run that prints two pages of two days, at a steady pace.
fn steady_run(elapsed: Size) -> Account {
  texts = ["March", "Mon 30 Mar", "Tue 31 Mar", "", "April", "Wed  1 Apr", "Thu  2 Apr", ""]
  Account {
    lines: List.filled_by(8, n => Line { text: texts[n], finished: elapsed * (n + 1) / 8 }),
    elapsed,
    by_cause: [],
    by_routine: [],
    by_wait: [],
  }
}

fn steady_race() -> Race {
  Race { naive: steady_run(960_000), rival: steady_run(480_000), origin: :annealed }
}

test "the race chart shows how far each side has got" {
  expect race_chart(steady_race()) == """

    THE RACE
      0:00:30  naive     █████                                   |
               annealed  ██████████                              | 30 Mar

      0:01:00  naive     ██████████                              | 30 Mar
               annealed  ████████████████████                    | 31 Mar

      0:01:30  naive     ███████████████                         | 31 Mar
               annealed  ██████████████████████████████          | 1 Apr

      0:02:00  naive     ████████████████████                    | 31 Mar
               annealed  ████████████████████████████████████████| finished

      0:04:00  naive     ████████████████████████████████████████| finished
               annealed  ████████████████████████████████████████| finished

      The annealed layout is 2.00 times as fast, and wins by 0:02:00.

    """
}

test "when a sheet loses, the chart follows the naive layout's quarters" {
  race = Race { naive: steady_run(480_000), rival: steady_run(960_000), origin: :sheet }
  expect race_chart(race) == """

    THE RACE
      0:00:30  naive     ██████████                              | 30 Mar
               sheet     █████                                   |

      0:01:00  naive     ████████████████████                    | 31 Mar
               sheet     ██████████                              | 30 Mar

      0:01:30  naive     ██████████████████████████████          | 1 Apr
               sheet     ███████████████                         | 31 Mar

      0:02:00  naive     ████████████████████████████████████████| finished
               sheet     ████████████████████                    | 31 Mar

      0:04:00  naive     ████████████████████████████████████████| finished
               sheet     ████████████████████████████████████████| finished

      The naive layout is 2.00 times as fast, and wins by 0:02:00.

    """
}

test "only the first page is shown, unless all are asked for" {
  first = "\nTHE ALMANAC\n  March\n  Mon 30 Mar\n  Tue 31 Mar\n\n"
  verdict = "  Both layouts printed the same 8 lines."
  expect almanac_pages(steady_race(), false) == "{first}{verdict} To see the rest, add --full.\n"
  expect almanac_pages(steady_race(), true)
    == "{first}  April\n  Wed  1 Apr\n  Thu  2 Apr\n\n{verdict}\n"
}

test "every fourth stage of the cooling is shown" {
  stage = Stage { number: 8, temperature: 99.6, tried: 200, kept: 50, cost: 64_000 }
  expect cooling_stage(stage, 640_000) == "          100         25%  ████ 1,000\n"
  expect cooling_stage(Stage { ..stage, number: 9 }, 640_000) == ""
}
