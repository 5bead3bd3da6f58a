// Mathematical routines for the Meridian. They're open subroutines: each use writes a fresh copy,
// with scratch words of its own, which takes its argument in the accumulator and leaves its answer
// there. The polynomials are from Hastings, "Approximations for Digital Computers" (1955).
//
// A *fraction* is a word in which 2^30 stands for 1. An *angle* is a word in which 2^32 stands for
// a full turn, so that angles wrap as words do.
import math { tau }
import ./builder { Builder, Operand }
import ./instruction { fraction_bits }

pub fn fraction_word(value: F64) -> i32 {
  i32(value.ldexp(fraction_bits).round().to_int() else panic("a fraction is between -2 and 2"))
}

pub fn angle_word(degrees: F64) -> i32 {
  turns = (degrees / 360.0).floor_mod(1.0)
  i32.wrap(turns.ldexp(32).round().to_int() else panic("an angle is finite"))
}

pub fn fraction(value: F64) -> Operand { :constant(fraction_word(value)) }
pub fn angle(degrees: F64) -> Operand { :constant(angle_word(degrees)) }

// Stores the accumulator in a new scratch word.
pub fn keep(edit code: Builder) -> Operand {
  scratch = code.variable()
  code.store(scratch)
  scratch
}

pub fn absolute(edit code: Builder) {
  is_negative = code.if_negative()
  done = code.jump()
  code.land(is_negative)
  code.negate()
  code.land(done)
}

// The coefficients start from the highest power's.
pub fn polynomial(edit code: Builder, coefficients: [F64]) {
  require coefficients.size >= 2

  x = keep(edit code)
  code.multiply(fraction(coefficients[0]))
  code.add(fraction(coefficients[1]))
  for coefficient in coefficients[2..] {
    code.multiply(x)
    code.add(fraction(coefficient))
  }
}

// Takes an angle to a fraction.
pub fn sine(edit code: Builder) {
  // Fold it to within a quarter turn of zero. Read as a fraction, it's then from -1 to 1.
  code.add(angle(90.0))
  absolute(edit code)
  code.subtract(angle(90.0))

  x = keep(edit code)
  code.multiply(x)
  polynomial(edit code, [-0.004362476, 0.079487663, -0.645920978, 1.570794852])
  code.multiply(x)
}

const sine_table_bits = 8
const sine_table_size = 1 << sine_table_bits

// Each entry is the sine at the middle of its share of the turn.
pub fn sine_table(edit code: Builder) -> Operand {
  code.indexed_table(List.filled_by(sine_table_size, entry => {
    fraction_word((tau * (F64(entry) + 0.5) / F64(sine_table_size)).sin())
  }))
}

// Like `sine`, in fewer words, but only good to two places.
pub fn rough_sine(edit code: Builder, sines: Operand) {
  code.shift_right(32 - sine_table_bits)
  code.mask(:constant(sine_table_size - 1))
  code.set_index()
  code.load(sines)
}

// Takes a fraction from 0 to 1. Newton's method comes down from 1, until a step is negligible.
pub fn square_root(edit code: Builder) {
  negligible = fraction(0.000004)
  square = keep(edit code)
  code.load(fraction(1.0))

  improve = code.here()
  root = keep(edit code)
  code.load(square)
  code.divide(root)
  code.subtract(root)
  code.shift_right(1)
  code.add(negligible)
  is_worth_it = code.if_negative()
  done = code.jump()
  code.land(is_worth_it)
  code.subtract(negligible)
  code.add(root)
  code.go_to(improve)

  code.land(done)
  code.load(root)
}

// Takes a fraction from -1 to 1, to a fraction of a turn from a half to 0.
pub fn arc_cosine(edit code: Builder) {
  cosine = keep(edit code)
  absolute(edit code)
  size = keep(edit code)
  polynomial(edit code, [-0.0187293, 0.0742610, -0.2121144, 1.5707288].map(term => term / tau))
  factor = keep(edit code)
  code.load(fraction(1.0))
  code.subtract(size)
  square_root(edit code)
  code.multiply(factor)
  acute = keep(edit code)

  code.load(cosine)
  is_obtuse = code.if_negative()
  code.load(acute)
  done = code.jump()
  code.land(is_obtuse)
  code.load(fraction(0.5))
  code.subtract(acute)
  code.land(done)
}
