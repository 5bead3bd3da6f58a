// The part of the almanac program that follows the moon's phase. The phase is the elongation: the
// angle by which the moon's longitude is ahead of the sun's.
import math { tau }
import ./builder { Builder, Label, Operand }
import ./numerics { angle, fraction, keep }
import ./orbit { Dial, Start }
import ./sun { Place }
import ./typing { Phrases, Typist, print_text }

pub const column_headings = "  Moon tonight"

// Each term is an amplitude in degrees, times the sine of a sum of multiples of these motions.
const motions = [orbit.mean_elongation, orbit.sun_anomaly, orbit.moon_anomaly, orbit.moon_from_node]

// These are the largest terms in Meeus's table 47.A. The two that depend on the sun's anomaly alone
// also take away the sun's own unevenness.
const terms: List<([Int; 4], F64)> = [
  ([0, 0, 1, 0], 6.288774),
  ([0, 1, 0, 0], -0.185116 - 1.914602),
  ([2, 0, -1, 0], 1.274027),
  ([2, 0, 0, 0], 0.658314),
  ([0, 0, 2, 0], 0.213618),
  ([0, 0, 0, 2], -0.114332),
  ([2, 0, -2, 0], 0.058793),
  ([2, -1, -1, 0], 0.057066),
  ([2, 0, 1, 0], 0.053322),
  ([2, -1, 0, 0], 0.045758),
  ([0, 1, -1, 0], -0.040923),
  ([1, 0, 0, 0], -0.034720),
  ([0, 1, 1, 0], -0.030383),
  ([0, 2, 0, 0], -0.002069 - 0.019993),
  ([2, 0, 0, -2], 0.015327),
  ([0, 0, 1, 2], -0.012528),
  ([0, 0, 1, -2], 0.010980),
  ([4, 0, -1, 0], 0.010675),
  ([0, 0, 3, 0], 0.010034),
  ([4, 0, -2, 0], 0.008548),
  ([2, 1, -1, 0], -0.007888),
  ([2, 1, 0, 0], -0.006766),
  ([1, 0, -1, 0], -0.005163),
  ([1, 1, 0, 0], 0.004987),
  ([2, -1, 1, 0], 0.004036),
  ([2, 0, 2, 0], 0.003994),
  ([4, 0, 0, 0], 0.003861),
  ([2, 0, -3, 0], 0.003665),
  ([0, 1, -2, 0], -0.002689),
  ([2, 0, -1, 2], -0.002602),
]

// The sine table is good enough for a term that's smaller than this.
const small_amplitude = 0.05

const quarter_names: List<Text> = ["NEW MOON ", "FIRST QUARTER ", "FULL MOON ", "LAST QUARTER "]

const shape_names: List<Text> = [
  "waxing crescent", "waxing gibbous", "waning gibbous", "waning crescent",
]

// The dials are set for the midnight that starts the day, and `last_night` is the phase then.
// `phase_after` takes a fraction of a day to the phase at that time.
pub type Moon { dials: List<Dial>, phase_after: Label, last_night: Operand, is_southern: Bool }

pub fn Moon.new(edit code: Builder, place: Place, start: Start) -> Moon {
  dials = motions.map(motion => Dial.new(edit code, motion, start, time_of_day: 0.0))
  Moon {
    phase_after: phase_subroutine(edit code, dials),
    dials,
    last_night: code.variable(),
    is_southern: place.latitude < 0.0,
  }
}

fn phase_subroutine(edit code: Builder, dials: [Dial]) -> Label {
  sines = numerics.sine_table(edit code)
  code.routine_is("moon's orbit")
  entry = code.subroutine()
  days = keep(edit code)
  angles = dials.map(dial => {
    dial.load_after(edit code, days)
    keep(edit code)
  })

  var sum = angles[0]
  for (multiples, amplitude) in terms {
    load_combination(edit code, angles, multiples)
    if amplitude.abs() < small_amplitude {
      numerics.rough_sine(edit code, sines)
    } else {
      numerics.sine(edit code)
    }

    code.multiply(angle(amplitude))
    code.add(sum)
    sum = keep(edit code)
  }

  code.add(angle(orbit.aberration))
  code.resume()
  entry
}

// Loads a sum of multiples of the angles. The first multiple that isn't zero has to be positive.
fn load_combination(edit code: Builder, angles: [Operand], multiples: [Int]) {
  first = multiples.find_where(multiple => multiple != 0) else panic("a term has an angle")
  doublings = multiples[first].bit_width() - 1
  code.load(angles[first])
  if doublings > 0 { code.shift_left(u16(doublings)) }

  for n, multiple in multiples {
    left = if n == first { multiple - (1 << doublings) } else { multiple }
    for _ in 0..left.abs() {
      if left > 0 { code.add(angles[n]) } else { code.subtract(angles[n]) }
    }
  }
}

// The first day needs this. After that, each day's `tonight` is the next one's `last_night`.
pub fn Moon.find_last_night(self, edit code: Builder) {
  code.routine_is("moon's phase")
  code.load(fraction(0.0))
  code.call(@phase_after)
  code.store(@last_night)
}

// Prints the phase at the day's end, and the time of any quarter, and moves on to the next day.
pub fn Moon.print_day(self, edit code: Builder, typist: Typist) {
  code.routine_is("moon's phase")
  code.load(fraction(1.0))
  code.call(@phase_after)
  tonight = keep(edit code)
  @print_disc(edit code, typist, tonight)

  // The top two bits of an angle say which quarter of the turn it's in.
  code.load(tonight)
  code.mask(angle(270.0))
  quarter = keep(edit code)
  code.subtract(@last_night)
  has_passed = code.if_negative()
  same_moment = code.if_zero()
  @print_quarter(edit code, typist, quarter, tonight)
  done = code.jump()
  code.land(has_passed)
  code.land(same_moment)
  print_by_phase(edit code, tonight, shape_names)
  code.land(done)

  code.load(tonight)
  code.store(@last_night)
  for dial in @dials { dial.advance(edit code) }
}

// Prints how much of the disc is lit, as a percentage and as a picture.
fn Moon.print_disc(self, edit code: Builder, typist: Typist, phase: Operand) {
  print_text(edit code, " ")
  code.load(phase)
  code.subtract(angle(90.0))
  numerics.sine(edit code)
  code.shift_right(1)
  code.add(fraction(0.505))  // The extra half percent rounds it.
  code.multiply(:constant(100))
  typist.small_numbers.print(edit code)
  print_text(edit code, "% ")
  print_by_phase(edit code, phase, List.filled_by(64, n => @picture((F64(n) + 0.5) / 64.0)))
  print_text(edit code, " ")
}

// From the north, the moon waxes from the right. From the south, it's the other way round.
fn Moon.picture(self, turns: F64) -> Text {
  lit = (3.0 - 3.0 * (tau * turns).cos()).round().to_int(0, 6) else panic("a cosine is within 1")
  (bright, dark) = ("#".repeat(lit), ".".repeat(6 - lit))
  if (turns < 0.5) != @is_southern { "({dark}{bright})" } else { "({bright}{dark})" }
}

// Prints the name of the quarter that today reaches, and when.
fn Moon.print_quarter(
  self,
  edit code: Builder,
  typist: Typist,
  quarter: Operand,
  tonight: Operand,
) {
  print_by_phase(edit code, quarter, quarter_names)
  code.load(tonight)
  code.subtract(@last_night)
  speed = keep(edit code)

  // Suppose that the speed is steady, see where the moon is by then, and correct the time once.
  code.load(quarter)
  code.subtract(@last_night)
  code.divide(speed)
  guess = keep(edit code)
  code.call(@phase_after)
  code.negate()
  code.add(quarter)
  code.divide(speed)
  code.add(guess)

  // The sine table's steps could nudge a time to just before the day. One just after is 24:00.
  is_early = code.if_negative()
  done = code.jump()
  code.land(is_early)
  code.load(fraction(0.0))
  code.land(done)
  typist.print_duration(edit code)
}

// The texts share out a turn equally.
fn print_by_phase(edit code: Builder, phase: Operand, texts: [Text]) {
  require texts.size >= 2, texts.size.is_power_of_two()

  code.load(phase)
  code.shift_right(u16(33 - texts.size.bit_width()))
  code.mask(:constant(i32(texts.size - 1)))
  Phrases.new(edit code, texts).print(edit code)
}
