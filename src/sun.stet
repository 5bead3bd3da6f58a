// The part of the almanac program that finds dawn, sunrise, sunset and dusk.
import ./builder { Builder, Jump, Operand }
import ./numerics { angle, fraction, keep, sine }
import ./orbit { Dial, Start }
import ./typing { Typist, print_text }

pub type Latitude = F64 where -90.0 <= it <= 90.0, "must be from -90 to 90"
pub type Longitude = F64 where -180.0 <= it <= 180.0, "must be from -180 to 180"
pub type Zone = F64 where -12.0 <= it <= 14.0, "must be from -12 to 14"

// North and east are positive. The zone is how many hours the clocks are ahead of Greenwich.
pub data Place { latitude: Latitude, longitude: Longitude, zone: Zone }

// An event is when the sun's center passes an altitude, in degrees.
table Event | altitude: F64 | is_rising: Bool {
  dawn      | -6.0          | true
  sunrise   | -0.833        | true
  sunset    | -0.833        | false
  dusk      | -6.0          | false
}

pub const column_headings = "   Dawn   Rise    Set   Dusk  Light"

// Where the sun is among the stars at some moment. If it stayed there, half the sine of its
// altitude would be `middle`, plus `swing` times the cosine of its hour angle. Halves are used so
// that a difference fits in a fraction. `true_noon` is the fraction of a day after mean noon.
type Position { middle: Operand, swing: Operand, true_noon: Operand }

// The dials are set for mean noon, which is `noon` days after the clocks' midnight. `last_night` is
// the position at the midnight that starts the day.
pub type Sun {
  latitude: F64,
  obliquity: F64,
  noon: F64,
  longitude: Dial,
  anomaly: Dial,
  last_night: Position,
}

pub fn Sun.new(edit code: Builder, place: Place, start: Start) -> Sun {
  noon = (0.5 - place.longitude / 360.0 + place.zone / 24.0).floor_mod(1.0)
  Sun {
    latitude: place.latitude.to_radians(),
    obliquity: (23.439291 - 0.000000356 * (start.new_year + noon)).to_radians(),
    noon,
    longitude: Dial.new(edit code, orbit.sun_longitude, start, time_of_day: noon),
    anomaly: Dial.new(edit code, orbit.sun_anomaly, start, time_of_day: noon),
    last_night: Position {
      middle: code.variable(),
      swing: code.variable(),
      true_noon: code.variable(start.true_noon),
    },
  }
}

// Works out the midnight that starts the day, from the true noon of the one before. A day needs
// this unless it follows `print_day`, which has already found that midnight.
pub fn Sun.find_last_night(self, edit code: Builder) {
  code.routine_is("sun's orbit")
  @last_night.set(edit code, @position(edit code, fraction(-0.5)))
}

// Moves on to the next day, with no printing. That day's `find_last_night` is still to come.
pub fn Sun.skip_day(self, edit code: Builder) {
  @find_last_night(edit code)
  @advance(edit code)
}

// Loads the true noon of the latest midnight that was worked out.
pub fn Sun.load_true_noon(self, edit code: Builder) { code.load(@last_night.true_noon) }

fn Position.set(self, edit code: Builder, other: Position) {
  assign(edit code, @middle, other.middle)
  assign(edit code, @swing, other.swing)
  assign(edit code, @true_noon, other.true_noon)
}

fn assign(edit code: Builder, variable: Operand, value: Operand) {
  code.load(value)
  code.store(variable)
}

// Prints the day's events and the hours of daylight, and moves on to the next day.
pub fn Sun.print_day(self, edit code: Builder, typist: Typist) {
  code.routine_is("sun's orbit")
  noon = @position(edit code, fraction(0.0))
  tonight = @position(edit code, fraction(0.5))
  hour_angles = Event.all.map(event => @print_event(edit code, typist, event, noon, tonight))
  print_light(edit code, typist, noon, hour_angles)

  code.routine_is("sun's orbit")
  @last_night.set(edit code, tonight)
  @advance(edit code)
}

// Prints the Light column, from each event's hour angle.
fn print_light(edit code: Builder, typist: Typist, noon: Position, hour_angles: [Operand]) {
  // These few instructions have no row of their own in the report. They measure the daylight that
  // sunset ends, so they're charged to that.
  code.routine_is(Event.sunset.name)
  print_text(edit code, "  ")

  // The sun is up, or else down, all the way from noon to the event on each side.
  code.load(hour_angles[Int(Event.sunrise)])
  code.add(hour_angles[Int(Event.sunset)])
  around_noon = keep(edit code)
  code.load(noon.sighting(edit code, Event.sunset, fraction(1.0)).height)
  is_dark = code.if_negative()
  code.load(around_noon)
  done = code.jump()
  code.land(is_dark)
  code.load(fraction(1.0))
  code.subtract(around_noon)
  code.land(done)
  typist.print_duration(edit code)
}

fn Sun.advance(self, edit code: Builder) {
  @longitude.advance(edit code)
  @anomaly.advance(edit code)
}

// An event happens if the sun is on one side of its altitude at noon, and on the other at midnight.
// Each midnight is worked out once, for the days on both sides of it, so risings and settings
// always take turns. Returns the word that holds how far the event is from true noon, as a fraction
// of a day, or a half if there's none.
fn Sun.print_event(
  self,
  edit code: Builder,
  typist: Typist,
  event: Event,
  noon: Position,
  tonight: Position,
) -> Operand {
  code.routine_is(event.name)
  print_text(edit code, "  ")
  far = Sighting { cosine: code.variable(), height: code.variable() }
  side = code.variable()  // -1 for the morning, and 1 for the evening

  // If the sun is down at noon, it can only have set that morning, or rise that evening. Both
  // happen near a pole, where the seasons move it further than the hours do.
  near = noon.sighting(edit code, event, fraction(1.0))
  is_down = code.if_negative()
  @choose_midnight(edit code, event, tonight, event.is_rising, far, side)
  chosen = code.jump()
  code.land(is_down)
  @choose_midnight(edit code, event, tonight, not event.is_rising, far, side)
  code.land(chosen)
  is_missing = if_on_the_same_side(edit code, near, far)

  // Guess from the two ends, see where the sun is by then, and guess again in the part that's left.
  guess = cosine_between(edit code, near, far)
  numerics.arc_cosine(edit code)
  code.multiply(side)
  then = @position(edit code, keep(edit code))
  seen = then.sighting(edit code, event, guess)
  is_further = if_on_the_same_side(edit code, near, seen)
  far.set(edit code, near)
  code.land(is_further)
  _ = cosine_between(edit code, seen, far)
  numerics.arc_cosine(edit code)
  hour_angle = keep(edit code)

  code.multiply(side)
  code.add(then.true_noon)
  code.add(fraction(@noon))
  typist.print_time(edit code)
  done = code.jump()
  code.land(is_missing)
  print_text(edit code, "--:--")
  assign(edit code, hour_angle, fraction(0.5))
  code.land(done)

  hour_angle
}

// Sets `far` and `side` for the midnight at one end of the day.
fn Sun.choose_midnight(
  self,
  edit code: Builder,
  event: Event,
  tonight: Position,
  is_morning: Bool,
  far: Sighting,
  side: Operand,
) {
  midnight = if is_morning { @last_night } else { tonight }
  far.set(edit code, midnight.sighting(edit code, event, fraction(-1.0)))
  assign(edit code, side, fraction(if is_morning { -1.0 } else { 1.0 }))
}

// `height` is negative if the sun is below an event's altitude when its hour angle has this cosine.
type Sighting { cosine: Operand, height: Operand }

// Leaves the height in the accumulator too.
fn Position.sighting(self, edit code: Builder, event: Event, cosine: Operand) -> Sighting {
  code.load(cosine)
  code.multiply(@swing)
  code.add(@middle)
  code.subtract(fraction(event.altitude.to_radians().sin() / 2.0))
  Sighting { cosine, height: keep(edit code) }
}

fn Sighting.set(self, edit code: Builder, other: Sighting) {
  assign(edit code, @cosine, other.cosine)
  assign(edit code, @height, other.height)
}

fn if_on_the_same_side(edit code: Builder, a: Sighting, b: Sighting) -> Jump {
  code.load(a.height)
  code.shift_right(31)
  sign = keep(edit code)
  code.load(b.height)
  code.shift_right(31)
  code.subtract(sign)
  code.if_zero()
}

// Loads the cosine at which a straight line between two sightings has no height, and returns the
// word that also holds it. They have to be on opposite sides, so it's always between theirs.
fn cosine_between(edit code: Builder, a: Sighting, b: Sighting) -> Operand {
  code.load(a.height)
  code.subtract(b.height)
  drop = keep(edit code)
  code.load(a.height)
  code.divide(drop)
  share = keep(edit code)

  // The cosines' difference may be 2, which doesn't fit, so each is scaled by itself.
  code.multiply(a.cosine)
  left_behind = keep(edit code)
  code.load(share)
  code.multiply(b.cosine)
  code.subtract(left_behind)
  code.add(a.cosine)
  keep(edit code)
}

// Finds the position at a fraction of a day after true noon, which is much as it was last night.
fn Sun.position(self, edit code: Builder, after_noon: Operand) -> Position {
  code.load(after_noon)
  code.add(@last_night.true_noon)
  days = keep(edit code)
  @anomaly.load_after(edit code, days)
  ahead_of_mean = two_harmonics(edit code, angle(1.914602), angle(0.019993))
  @longitude.load_after(edit code, days)
  code.add(ahead_of_mean)
  longitude = keep(edit code)

  // The equation of time. The shift turns an angle into a fraction of a turn.
  code.shift_left(1)
  _ = two_harmonics(edit code, angle(-2.4657), angle(0.0531))
  code.add(ahead_of_mean)
  code.shift_right(2)
  true_noon = keep(edit code)

  code.load(longitude)
  sine(edit code)
  code.multiply(fraction(@obliquity.sin()))
  sine_of_declination = keep(edit code)

  // The declination is small enough for this series to give its cosine.
  code.multiply(sine_of_declination)
  numerics.polynomial(edit code, [-5.0 / 128.0, -1.0 / 16.0, -1.0 / 8.0, -0.5, 1.0])
  code.multiply(fraction(@latitude.cos() / 2.0))
  swing = keep(edit code)

  code.load(sine_of_declination)
  code.multiply(fraction(@latitude.sin() / 2.0))
  Position { middle: keep(edit code), swing, true_noon }
}

// Takes an angle x to `first` sin x + `second` sin 2x, and returns the word that also holds it.
fn two_harmonics(edit code: Builder, first: Operand, second: Operand) -> Operand {
  x = keep(edit code)
  sine(edit code)
  code.multiply(first)
  sum = keep(edit code)
  code.load(x)
  code.shift_left(1)
  sine(edit code)
  code.multiply(second)
  code.add(sum)
  keep(edit code)
}
