import time { Month }
import ./almanac { Request, Year, greenwich }
import ./samples

// Returns the moon's part of each day's line.
fn moon_column(year: Year, month: Month?, place: Place = greenwich) -> List<Text> {
  lines = samples.printed_naively(almanac.build(Request { year, month, place }))
  lines.filter(line => line.contains("%")).map(line => "{line[46..]}")
}

fn minute_at_end(line: Str) -> Int {
  clock = line.last_bytes(5)
  60 * (clock[..2].to_int() else panic("no hour")) + (clock[3..].to_int() else panic("no minute"))
}

// All but the first and the last are eclipses. Those two are Meeus's worked examples.
test "well-known phases are within three minutes" {
  (year, month, day, name, clock) = each(
    (1977, 2, 18, "NEW MOON", "03:37"),
    (1999, 8, 11, "NEW MOON", "11:08"),
    (2000, 1, 21, "FULL MOON", "04:40"),
    (2017, 8, 21, "NEW MOON", "18:30"),
    (2018, 7, 27, "FULL MOON", "20:20"),
    (2024, 4, 8, "NEW MOON", "18:21"),
    (2044, 1, 21, "LAST QUARTER", "23:47"),
  )

  line = moon_column(year, month)[day - 1]
  expect line.contains(name) and (minute_at_end(line) - minute_at_end(clock)).abs() <= 3
}

test "a time zone can move a phase to another day" {
  in_greenwich = moon_column(2024, 4)[7]
  in_sydney = moon_column(2024, 4, Place { latitude: -33.9, longitude: 151.2, zone: 10.0 })[8]
  expect in_sydney.contains("NEW MOON")
  expect (minute_at_end(in_greenwich) + 600 - 1440 - minute_at_end(in_sydney)).abs() <= 1
}

test "the picture is turned round in the south" {
  expect moon_column(2024, 4)[11].ends_with("(.....#) waxing crescent")
  expect moon_column(2024, 4, Place { ..greenwich, latitude: -1.0 })[11].contains("(#.....)")
}

test "the phases follow each other, and the lit share agrees" (year: Year, month: Month) {
  cycle = ["NEW", "waxing c", "FIRST", "waxing g", "FULL", "waning g", "LAST", "waning c"]
  lit_ranges = [(0, 2), (0, 50), (50, 63), (50, 100), (98, 100), (50, 100), (37, 50), (0, 50)]
  var previous: Int? = none
  for line in moon_column(year, month) {
    stage = cycle.find_where(name => line.contains(name)) else panic("no phase in {line}")
    lit = line[..3].trim().to_int() else panic("no percentage in {line}")
    expect lit_ranges[stage].0 <= lit <= lit_ranges[stage].1
    expect (line.count("#") * 100 - lit * 6).abs() <= 70
    if previous is some(last) {
      expect stage == (last + 1) % 8 or (stage == last and stage % 2 == 1)
    }

    previous = stage
  }
}
