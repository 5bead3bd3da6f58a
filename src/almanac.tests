import ./emulator { Machine }
import ./samples

fn pages(request: Request) -> List<Text> { samples.printed_naively(build(request)) }

test "a month has a heading, a line for each day and a blank line" {
  lines = pages(Request { year: 1957, month: 10 })
  expect lines.size == 34 and lines[0] == "October 1957" and lines[33] == ""
  expect lines[5].starts_with("Fri  4 Oct") and lines[32].starts_with("Thu 31 Oct")
  expect date_of(lines[5]) == "4 Oct" and lines.count(line => date_of(line) is not none) == 31
}

test "February is longer in a leap year" {
  (year, last_day) = each((1900, "Wed 28 Feb"), (2000, "Tue 29 Feb"), (1957, "Thu 28 Feb"))
  lines = pages(Request { year, month: 2 })
  expect lines[lines.size - 2].starts_with(last_day)
}

test "a year has every date once, in order" {
  lines = pages(Request { year: 1956 })
  dates = Date { year: 1956, month: 1, day: 1 }.through(Date { year: 1956, month: 12, day: 31 })
  expect lines.size == 366 + 12 * 3
  for n, date in dates {
    weekday = "Sun Mon Tue Wed Thu Fri Sat".words().list()[n % 7]
    month = time.month_names[date.month - 1]
    expect lines[n + 3 * date.month - 1][..10]
      == "{weekday}{"{date.day}".pad_start(3)} {month[..3]}"
    expect lines[n + 3 * date.month - 2 - date.day] == "{month} 1956"
  }
}

// A day's line, and what was in the accumulator after each instruction that went to make it.
data WorkedDay { line: Text, workings: List<i32> }

fn worked_days(request: Request) -> List<WorkedDay> {
  program = build(request)
  var machine = Machine.new(program.image(program.naive_layout()))
  var days = List<WorkedDay>(), workings = List<i32>(), line_start = 0
  while not machine.has_halted {
    _ = machine.step()
    workings.push(machine.accumulator)
    line = machine.printed[line_start..].strip_suffix("\n") else continue
    day = WorkedDay { line: line.utf8_lossy(), workings: replace(edit workings, []) }
    if date_of(day.line) is not none { days.push(day) }
    line_start = machine.printed.size
  }

  days
}

// A number's last bit only shows in print at a few places, which a drawn request would seldom hit.
// So the workings have to agree too.
test "a day has the same line, by the same sums, in its month and in its year" (
  year: Year,
  month: Month,
  place: Place,
) {
  alone = worked_days(Request { year, month, place })
  whole_year = worked_days(Request { year, place })
  expect alone.size == time.days_in_month(year, month)
  for n, day in alone {
    wanted = whole_year[Date { year, month, day: n + 1 }.day_of_year() - 1]
    expect day.line == wanted.line
    expect day.workings == wanted.workings
  }
}

// A coding sheet knows words only by their numbers.
test "a request changes the program's numbers, and nothing else" (request: Request) {
  (program, usual) = (build(request), build(Request { year: 1957 }))
  expect program.numbers.size == usual.numbers.size
  expect Program { ..program, numbers: usual.numbers } == usual
}

expect date_of("Fri") is none
