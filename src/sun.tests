import time { Date, Month }
import ./almanac { Request, Year }
import ./samples

// Returns each day's dawn, sunrise, sunset, dusk and daylight, as they're printed.
fn columns(year: Year, month: Month, place: Place) -> List<List<Text>> {
  lines = samples.printed_naively(almanac.build(Request { year, month, place }))
  lines[2..lines.size - 1].map(line => line.words().list()[3..8].map(word => "{word}"))
}

fn minutes(clock: Str) -> Int? { 60 * (try clock[..2].to_int()) + (try clock[3..].to_int()) }

test "London's longest and shortest days" {
  london = Place { latitude: 51.5074, longitude: -0.1278, zone: 0.0 }
  expect columns(2021, 6, Place { ..london, zone: 1.0 })[20][1..]
    == ["04:43", "21:22", "22:09", "16:38"]
  expect columns(2021, 12, london)[20][1..] == ["08:04", "15:54", "16:34", "07:50"]
}

test "the midnight sun and the polar night" {
  tromso = Place { latitude: 69.65, longitude: 18.96, zone: 1.0 }
  expect columns(1957, 6, tromso)[20] == ["--:--", "--:--", "--:--", "--:--", "24:00"]

  midwinter = columns(1957, 12, tromso)[20]
  expect midwinter[1..3] == ["--:--", "--:--"] and midwinter[4] == "00:00"
  expect minutes(midwinter[0]) is not none and minutes(midwinter[3]) is not none
}

// The sun's altitude in degrees, by way of right ascension and sidereal time, which the program
// doesn't use. `days` are from noon on 1 January 2000.
fn altitude(place: Place, days: F64) -> F64 {
  anomaly = (357.529 + 0.98560028 * days).to_radians()
  longitude = (
    280.459 + 0.98564736 * days + 1.915 * anomaly.sin() + 0.02 * (2.0 * anomaly).sin()
  ).to_radians()
  tilt = (23.439 - 0.00000036 * days).to_radians()
  right_ascension = (tilt.cos() * longitude.sin()).atan2(longitude.cos())
  declination = (tilt.sin() * longitude.sin()).asin()
  hour = (280.46061837 + 360.98564736629 * days + place.longitude).to_radians() - right_ascension
  latitude = place.latitude.to_radians()
  (latitude.sin() * declination.sin() + latitude.cos() * declination.cos() * hour.cos()).asin()
    .to_degrees()
}

// Near the poles the sun can graze the horizon for hours, so it's judged by altitude, in degrees.
const tolerance = 0.05

// Returns when the sun is due north or south, on the day that begins at `midnight`.
fn true_noon(place: Place, midnight: F64) -> F64 {
  mean = midnight + (0.5 - place.longitude / 360.0 + place.zone / 24.0).floor_mod(1.0)
  equator = Place { ..place, latitude: 0.0 }
  mean + (altitude(equator, mean + 0.25) - altitude(equator, mean - 0.25)) / 720.0
}

// Checks an event, and returns when it is. `side` is -1 if the sun comes up, and 1 if it goes down.
// Up to 55 degrees from the equator, it has to be within a minute.
fn checked_time(place: Place, midnight: F64, minute: Int, target: F64, side: F64) -> F64 {
  // The clock doesn't say which day it means. It's the one nearest six o'clock, except at a pole.
  noon = true_noon(place, midnight)
  six = noon + side / 4.0
  usual = six + (midnight + F64(minute) / 1440.0 - six + 0.5).floor_mod(1.0) - 0.5
  when = if (usual - noon).abs() < 0.51 and altitude(place, usual).is_near(target, 0.2) {
    usual
  } else {
    usual - side
  }

  // Rounding to the minute can put a time half a minute out.
  around = [-0.5, 0.5].map(shift => altitude(place, when + shift / 1440.0))
  expect altitude(place, when).is_near(target, 0.2) and (when - noon).abs() < 0.51
  expect around.any(it => it < target + tolerance) and around.any(it => it > target - tolerance)
  if place.latitude.abs() <= 55.0 {
    expect altitude(place, when + side / 1440.0) < target < altitude(place, when - side / 1440.0)
  }

  when
}

// Reads a month as its reader would, who takes the sun to be up from each rise to the next set, and
// down from each set to the next rise. That has to be true of the sky. Dawn and dusk go likewise.
fn expect_true_times(year: Year, month: Month, place: Place) {
  days = columns(year, month, place)
  for (target, up, down) in [(-0.833, 1, 2), (-6.0, 0, 3)] {
    var is_up: Bool? = none
    for day, printed in days {
      midnight =
        F64(Date { year, month, day: day + 1 }.day_number() - 10_957) - 0.5 - place.zone / 24.0
      noon = true_noon(place, midnight)
      rise = minutes(printed[up]).map(minute => checked_time(place, midnight, minute, target, -1.0))
      set = minutes(printed[down]).map(minute => checked_time(place, midnight, minute, target, 1.0))

      // The events take turns.
      if rise is not none {
        expect is_up != true
        is_up = true
      }

      if set is not none {
        expect is_up != false
        is_up = false
      }

      // The hours of light are those between the events, or else all of the day or none of it.
      if up == 1 {
        light = minutes(printed[4]) else panic("daylight is always printed")
        if rise is none and set is none {
          expect light == 0 or light == 1440
          expect is_up != (light == 0)
          is_up = light == 1440
        } else {
          expect F64(light).is_near(1440.0 * ((set else noon + 0.5) - (rise else noon - 0.5)), 2.0)
        }
      }

      // No event is left out. If there's been none yet, the sun is on one side all day.
      moments = List.filled_by(25, hour => noon + F64(hour - 12) / 24.0)
      for moment in moments {
        height = altitude(place, moment) - target
        if height.abs() <= tolerance { continue }
        if rise is none and set is none {
          expect is_up != (height < 0.0)
          is_up = height > 0.0
        } else if [rise, set].all(event => event.map(time => time.is_near(moment, 0.001)) != true) {
          expect (height > 0.0) == ((rise else noon - 1.0) < moment < (set else noon + 1.0))
        }
      }
    }
  }
}

type WholeLatitude = Int where -90 <= it <= 90
type WholeLongitude = Int where -180 <= it <= 180
type WholeZone = Int where -12 <= it <= 14

test "the sun is on the horizon at the printed times" (
  year: Year,
  month: Month,
  north: WholeLatitude,
  east: WholeLongitude,
  zone: WholeZone,
) {
  expect_true_times(year, month, Place {
    latitude: F64(north),
    longitude: F64(east),
    zone: F64(zone),
  })
}

type Day = Int where 1 <= it <= 28
type Thousandths = Int where -30 <= it <= 30

test "the sun's times are true where it only just reaches the horizon or twilight" (
  year: Year,
  month: Month,
  day: Day,
  nudge: Thousandths,
  east: WholeLongitude,
  zone: WholeZone,
) {
  pole = Place { latitude: each(90.0, -90.0), longitude: F64(east), zone: F64(zone) }
  midnight = F64(Date { year, month, day }.day_number() - 10_957) - 0.5 - pole.zone / 24.0
  noon = true_noon(pole, midnight)

  // Each degree from the pole lifts the sun by a degree at noon, and lowers it by one at midnight.
  target = each(-0.833, -6.0)
  distance = max(target - altitude(pole, noon), altitude(pole, noon + 0.5) - target)
  latitude = (1.0 - (distance + F64(nudge) / 1000.0).abs() / 90.0) * pole.latitude
  expect_true_times(year, month, Place { ..pole, latitude })
}

test "the sun's times are true where they're hardest to find" {
  (month, latitude, longitude, zone) = each(
    (6, 64.15, -21.94, 0.0),  // Reykjavik, where the sun sets after midnight
    (5, 69.65, 18.96, 1.0),   // Tromso, as the midnight sun begins
    (2, 78.22, 15.65, 1.0),   // Svalbard, as the polar night ends
    (3, 89.5, 0.0, 0.0),
    (3, 89.9, 0.0, 0.0),
    (9, -90.0, 0.0, 12.0),
    (3, 1.87, -157.4, 14.0),  // Kiritimati, whose clocks are a day ahead of the sun
  )

  expect_true_times(1957, month, Place { latitude, longitude, zone })
}

test "the sun doesn't set on a day that it never rose" {
  mcmurdo = Place { latitude: -77.85, longitude: 166.67, zone: 12.0 }
  days = columns(2024, 8, mcmurdo)
  expect days[0][4] == "00:00"
  expect days.find_where(day => day[1] != "--:--") == days.find_where(day => day[2] != "--:--")
}

test "at a pole, the sun rises and sets once a year" {
  pole = Place { latitude: each(90.0, -90.0), longitude: 0.0, zone: 12.0 }
  days = List.filled_by(12, n => columns(1957, n + 1, pole)).join([])
  for column in 0..4 { expect days.count(day => day[column] != "--:--") == 1 }
}
