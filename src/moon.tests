import time { Date, Month }
import ./almanac { Request, Year, greenwich }
import ./samples

// Returns the moon's part of each day's line.
fn moon_column(year: Year, month: Month?, place: Place = greenwich) -> List<Text> {
  lines = samples.printed_naively(almanac.build(Request { year, month, place }))
  lines.filter(line => line.contains("%")).map(line => "{line[46..]}")
}

fn minute_at_end(line: Str) -> Int {
  clock = line.last_bytes(5)
  60 * (clock[..2].to_int() else panic("no hour")) + (clock[3..].to_int() else panic("no minute"))
}

// All but the first and the last are eclipses. Those two are Meeus's worked examples.
test "well-known phases are within three minutes" {
  (year, month, day, name, clock) = each(
    (1977, 2, 18, "NEW MOON", "03:37"),
    (1999, 8, 11, "NEW MOON", "11:08"),
    (2000, 1, 21, "FULL MOON", "04:40"),
    (2017, 8, 21, "NEW MOON", "18:30"),
    (2018, 7, 27, "FULL MOON", "20:20"),
    (2024, 4, 8, "NEW MOON", "18:21"),
    (2044, 1, 21, "LAST QUARTER", "23:47"),
  )

  line = moon_column(year, month)[day - 1]
  expect line.contains(name) and (minute_at_end(line) - minute_at_end(clock)).abs() <= 3
}

test "a time zone can move a phase to another day" {
  in_greenwich = moon_column(2024, 4)[7]
  in_sydney = moon_column(2024, 4, Place { latitude: -33.9, longitude: 151.2, zone: 10.0 })[8]
  expect in_sydney.contains("NEW MOON")
  expect (minute_at_end(in_greenwich) + 600 - 1440 - minute_at_end(in_sydney)).abs() <= 1
}

test "the picture is turned round in the south" {
  expect moon_column(2024, 4)[11].ends_with("(.....#) waxing crescent")
  expect moon_column(2024, 4, Place { ..greenwich, latitude: -1.0 })[11].contains("(#.....)")
}

test "the phases follow each other, and the lit share agrees" (year: Year, month: Month) {
  cycle = ["NEW", "waxing c", "FIRST", "waxing g", "FULL", "waning g", "LAST", "waning c"]
  lit_ranges = [(0, 2), (0, 50), (50, 63), (50, 100), (98, 100), (50, 100), (37, 50), (0, 50)]
  var previous: Int? = none
  for line in moon_column(year, month) {
    stage = cycle.find_where(name => line.contains(name)) else panic("no phase in {line}")
    lit = line[..3].trim().to_int() else panic("no percentage in {line}")
    expect lit_ranges[stage].0 <= lit <= lit_ranges[stage].1
    expect (line.count("#") * 100 - lit * 6).abs() <= 70
    if previous is some(last) {
      expect stage == (last + 1) % 8 or (stage == last and stage % 2 == 1)
    }

    previous = stage
  }
}

// Returns when the nth quarter after the new moon of 6 January 2000 falls, in days from noon on
// 1 January. It's Meeus's chapter 49, a series for the time, which the program doesn't use.
fn quarter_time(n: Int) -> F64 {
  months = F64(n) / 4.0
  squared = (months / 1236.85).powi(2)
  sun = (2.5534 + 29.1053567 * months).to_radians()
  moon = (201.5643 + 385.81693528 * months + 0.0107582 * squared).to_radians()
  node = (160.7108 + 390.67050284 * months - 0.0016118 * squared).to_radians()

  // Each row has an angle, and its amplitudes in days at new moon, a half moon and full moon.
  corrections = [
    (moon, [-0.40720, -0.62801, -0.40614]),
    (sun, [0.17241, 0.17172, 0.17302]),
    (2.0 * moon, [0.01608, 0.00862, 0.01614]),
    (2.0 * node, [0.01039, 0.00804, 0.01043]),
    (moon - sun, [0.00739, 0.00454, 0.00734]),
    (moon + sun, [-0.00514, -0.01183, -0.00515]),
    (2.0 * sun, [0.00208, 0.00204, 0.00209]),
    (moon - 2.0 * node, [-0.00111, -0.00180, -0.00111]),
    (moon + 2.0 * node, [-0.00057, -0.00070, -0.00057]),
    (2.0 * moon + sun, [0.00056, 0.00027, 0.00056]),
    (3.0 * moon, [-0.00042, -0.00040, -0.00042]),
    (sun + 2.0 * node, [0.00042, 0.00032, 0.00042]),
    (sun - 2.0 * node, [0.00038, 0.00032, 0.00038]),
    (2.0 * moon - sun, [-0.00024, -0.00034, -0.00024]),
  ]

  quarter = n.floor_mod(4)
  var days = 5.09766 + 29.530588861 * months + 0.00015437 * squared
  for (argument, amplitudes) in corrections {
    days += amplitudes[[0, 1, 2, 1][quarter]] * argument.sin()
  }

  days + [0.0, 1.0, 0.0, -1.0][quarter] * (0.00306 - 0.00038 * sun.cos() + 0.00026 * moon.cos())
}

test "every quarter is within three minutes of another method's" (year: Year, month: Month) {
  first_day = Date { year, month, day: 1 }.day_number() - 10_957
  var found = 0
  for day, line in moon_column(year, month) {
    if not line.contains(":") { continue }
    printed = F64(first_day + day) - 0.5 + F64(minute_at_end(line)) / 1440.0
    n = ((printed - 5.1) / 29.530588861 * 4.0).round().to_int() else panic("a date is finite")
    expect line.contains(["NEW", "FIRST", "FULL", "LAST"][n.floor_mod(4)])
    expect printed.is_near(quarter_time(n), 3.0 / 1440.0)
    found += 1
  }

  expect found >= 3
}
