// The part of the almanac program that finds dawn, sunrise, sunset and dusk.
import time { Date }
import ./builder { Builder, Operand }
import ./numerics { angle, fraction, keep, sine }
import ./orbit { Dial }
import ./typing { Typist, print_text }

pub type Latitude = F64 where -90.0 <= it <= 90.0, "must be from -90 to 90"
pub type Longitude = F64 where -180.0 <= it <= 180.0, "must be from -180 to 180"
pub type Zone = F64 where -12.0 <= it <= 14.0, "must be from -12 to 14"

// North and east are positive. The zone is how many hours the clocks are ahead of Greenwich.
pub data Place { latitude: Latitude, longitude: Longitude, zone: Zone }

// An event is when the sun's center passes an altitude, in degrees.
table Event | altitude: F64 | is_morning: Bool {
  dawn      | -6.0          | true
  sunrise   | -0.833        | true
  sunset    | -0.833        | false
  dusk      | -6.0          | false
}

pub const column_headings = "   Dawn   Rise    Set   Dusk  Light"

// The dials are set for mean noon, which is `noon` days after the clocks' midnight.
pub type Sun { latitude: F64, obliquity: F64, noon: F64, longitude: Dial, anomaly: Dial }

pub fn Sun.new(edit code: Builder, place: Place, first_day: Date) -> Sun {
  noon = (0.5 - place.longitude / 360.0 + place.zone / 24.0).floor_mod(1.0)
  start = orbit.midnight(first_day, place.zone) + noon
  Sun {
    latitude: place.latitude.to_radians(),
    obliquity: (23.439291 - 0.000000356 * start).to_radians(),
    noon,
    longitude: Dial.new(edit code, orbit.sun_longitude, start),
    anomaly: Dial.new(edit code, orbit.sun_anomaly, start),
  }
}

// Prints the day's events and the hours of daylight, and moves on to the next day.
pub fn Sun.print_day(self, edit code: Builder, typist: Typist) {
  hour_angles = Event.all.map(event => @print_event(edit code, typist, event))

  code.routine_is(Event.sunset.name)
  print_text(edit code, "  ")
  code.load(hour_angles[Int(Event.sunrise)])
  code.add(hour_angles[Int(Event.sunset)])
  typist.print_duration(edit code)

  @longitude.advance(edit code)
  @anomaly.advance(edit code)
}

// Returns the word that holds the event's hour angle.
fn Sun.print_event(self, edit code: Builder, typist: Typist, event: Event) -> Operand {
  code.routine_is(event.name)
  print_text(edit code, "  ")

  // The time depends on where the sun is at that time, so guess six o'clock and improve it twice.
  guess = fraction(if event.is_morning { -0.25 } else { 0.25 })
  rough = @estimate(edit code, event, guess)
  estimate = @estimate(edit code, event, rough.time)

  // An hour angle of exactly no turn or half a turn means that the event doesn't happen.
  code.load(estimate.hour_angle)
  code.mask(:constant(numerics.fraction_word(0.5) - 1))
  is_missing = code.if_zero()
  code.load(estimate.time)
  code.add(fraction(@noon))
  typist.print_time(edit code)
  done = code.jump()
  code.land(is_missing)
  print_text(edit code, "--:--")
  code.land(done)

  estimate.hour_angle
}

// Both are fractions of a day. `time` is from mean noon, and `hour_angle` is from true noon.
type Estimate { time: Operand, hour_angle: Operand }

// Finds when the event would happen if the sun stayed where it is at the time `guess`.
fn Sun.estimate(self, edit code: Builder, event: Event, guess: Operand) -> Estimate {
  @anomaly.load_after(edit code, guess)
  ahead_of_mean = two_harmonics(edit code, angle(1.914602), angle(0.019993))
  @longitude.load_after(edit code, guess)
  code.add(ahead_of_mean)
  longitude = keep(edit code)

  // The equation of time. The shift turns an angle into a fraction of a turn.
  code.shift_left(1)
  _ = two_harmonics(edit code, angle(-2.4657), angle(0.0531))
  code.add(ahead_of_mean)
  code.shift_right(2)
  true_noon = keep(edit code)

  code.load(longitude)
  hour_angle = @hour_angle(edit code, event.altitude)
  if event.is_morning { code.negate() }
  code.add(true_noon)
  Estimate { time: keep(edit code), hour_angle }
}

// Takes an angle x to `first` sin x + `second` sin 2x, and returns the word that also holds it.
fn two_harmonics(edit code: Builder, first: Operand, second: Operand) -> Operand {
  x = keep(edit code)
  sine(edit code)
  code.multiply(first)
  sum = keep(edit code)
  code.load(x)
  code.shift_left(1)
  sine(edit code)
  code.multiply(second)
  code.add(sum)
  keep(edit code)
}

// Takes the sun's longitude to the fraction of a turn between noon and when it's at this altitude,
// and returns the word that also holds it. That's 0 if it stays lower, and half if it stays higher.
fn Sun.hour_angle(self, edit code: Builder, altitude: F64) -> Operand {
  sine(edit code)
  code.multiply(fraction(@obliquity.sin()))
  sine_of_declination = keep(edit code)

  // The declination is small enough for this series to give its cosine.
  code.multiply(sine_of_declination)
  numerics.polynomial(edit code, [-5.0 / 128.0, -1.0 / 16.0, -1.0 / 8.0, -0.5, 1.0])
  code.multiply(fraction(@latitude.cos()))
  swing = keep(edit code)

  // The hour angle's cosine is the climb over the swing.
  code.load(sine_of_declination)
  code.multiply(fraction(-@latitude.sin()))
  code.add(fraction(altitude.to_radians().sin()))
  climb = keep(edit code)
  code.add(swing)
  stays_higher = code.if_negative()
  code.load(climb)
  code.subtract(swing)
  crosses = code.if_negative()
  code.load(fraction(0.0))
  stayed_lower = code.jump()

  code.land(stays_higher)
  code.load(fraction(0.5))
  stayed_higher = code.jump()

  code.land(crosses)
  code.load(climb)
  code.divide(swing)
  numerics.arc_cosine(edit code)
  code.land(stayed_lower)
  code.land(stayed_higher)
  keep(edit code)
}
