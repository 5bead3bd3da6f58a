import time { Month }
import ./almanac { Request, Year }
import ./samples

// Returns each day's dawn, sunrise, sunset, dusk and daylight, as they're printed.
fn columns(year: Year, month: Month, place: Place) -> List<List<Text>> {
  lines = samples.printed_naively(almanac.build(Request { year, month, place }))
  lines[2..lines.size - 1].map(line => line.words().list()[3..8].map(word => "{word}"))
}

fn minutes(clock: Str) -> Int? { 60 * (try clock[..2].to_int()) + (try clock[3..].to_int()) }

test "London's longest and shortest days" {
  london = Place { latitude: 51.5074, longitude: -0.1278, zone: 0.0 }
  expect columns(2021, 6, Place { ..london, zone: 1.0 })[20][1..]
    == ["04:43", "21:22", "22:09", "16:38"]
  expect columns(2021, 12, london)[20][1..] == ["08:04", "15:54", "16:34", "07:50"]
}

test "the midnight sun and the polar night" {
  tromso = Place { latitude: 69.65, longitude: 18.96, zone: 1.0 }
  expect columns(1957, 6, tromso)[20] == ["--:--", "--:--", "--:--", "--:--", "24:00"]

  midwinter = columns(1957, 12, tromso)[20]
  expect midwinter[1..3] == ["--:--", "--:--"] and midwinter[4] == "00:00"
  expect minutes(midwinter[0]) is not none and minutes(midwinter[3]) is not none
}

// The sun's altitude in degrees, by way of right ascension and sidereal time, which the program
// doesn't use. `days` are from noon on 1 January 2000.
fn altitude(place: Place, days: F64) -> F64 {
  anomaly = (357.529 + 0.98560028 * days).to_radians()
  longitude = (
    280.459 + 0.98564736 * days + 1.915 * anomaly.sin() + 0.02 * (2.0 * anomaly).sin()
  ).to_radians()
  tilt = (23.439 - 0.00000036 * days).to_radians()
  right_ascension = (tilt.cos() * longitude.sin()).atan2(longitude.cos())
  declination = (tilt.sin() * longitude.sin()).asin()
  hour = (280.46061837 + 360.98564736629 * days + place.longitude).to_radians() - right_ascension
  latitude = place.latitude.to_radians()
  (latitude.sin() * declination.sin() + latitude.cos() * declination.cos() * hour.cos()).asin()
    .to_degrees()
}

// Up to 55 degrees from the equator, a time has to be within a minute. Nearer the poles the sun can
// graze the horizon for hours, so there it has to be within a fifth of a degree.
fn expect_true_times(year: Year, month: Month, place: Place) {
  for day, printed in columns(year, month, place) {
    midnight =
      F64(Date { year, month, day: day + 1 }.day_number() - 10_957) - 0.5 - place.zone / 24.0
    noon = midnight + (0.5 - place.longitude / 360.0 + place.zone / 24.0).floor_mod(1.0)
    for column, (target, side) in [(-6.0, -1.0), (-0.833, -1.0), (-0.833, 1.0), (-6.0, 1.0)] {
      if minutes(printed[column]) is some(minute) {
        // The clock doesn't say which day it means, so take the one nearest six o'clock.
        six = noon + side / 4.0
        when = six + (midnight + F64(minute) / 1440.0 - six + 0.5).floor_mod(1.0) - 0.5
        expect altitude(place, when).is_near(target, 0.2)
        if place.latitude.abs() <= 55.0 {
          expect altitude(place, when + side / 1440.0)
            < target
            < altitude(place, when - side / 1440.0)
        }
      } else {
        expect altitude(place, noon) < target + 0.2
          or altitude(place, noon + side / 2.0) > target - 0.2
      }
    }

    if minutes(printed[1]) is some(rise) and minutes(printed[2]) is some(set) {
      daylight = minutes(printed[4]) else panic("daylight is always printed")
      expect (set - rise - daylight + 2).floor_mod(1440) <= 4
    }
  }
}

type WholeLatitude = Int where -90 <= it <= 90
type WholeLongitude = Int where -180 <= it <= 180
type WholeZone = Int where -12 <= it <= 14

test "the sun is on the horizon at the printed times" (
  year: Year,
  month: Month,
  north: WholeLatitude,
  east: WholeLongitude,
  zone: WholeZone,
) {
  expect_true_times(year, month, Place {
    latitude: F64(north),
    longitude: F64(east),
    zone: F64(zone),
  })
}

test "the same, where the times are hardest to find" {
  (month, latitude, longitude, zone) = each(
    (6, 64.15, -21.94, 0.0),  // Reykjavik, where the sun sets after midnight
    (5, 69.65, 18.96, 1.0),   // Tromso, as the midnight sun begins
    (2, 78.22, 15.65, 1.0),   // Svalbard, as the polar night ends
    (3, 89.5, 0.0, 0.0),
    (9, -90.0, 0.0, 12.0),
    (3, 1.87, -157.4, 14.0),  // Kiritimati, whose clocks are a day ahead of the sun
  )

  expect_true_times(1957, month, Place { latitude, longitude, zone })
}

test "the sun doesn't set on a day that it never rose" {
  mcmurdo = Place { latitude: -77.85, longitude: 166.67, zone: 12.0 }
  days = columns(2024, 8, mcmurdo)
  expect days[0][4] == "00:00"
  expect days.find_where(day => day[1] != "--:--") == days.find_where(day => day[2] != "--:--")
}

test "at a pole, the sun rises and sets once a year" {
  pole = Place { latitude: each(90.0, -90.0), longitude: 0.0, zone: 12.0 }
  days = List.filled_by(12, n => columns(1957, n + 1, pole)).join([])
  for column in 0..4 { expect days.count(day => day[column] != "--:--") == 1 }
}
