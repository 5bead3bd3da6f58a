// Routines that print. A word holds up to four characters.
import ./builder { Builder, Label, Operand }
import ./numerics { fraction }

const characters_per_word = 4

// Returns the nth word of a text, which is blank if the text has ended.
fn packed(text: Str, n: Size) -> i32 {
  var word = u32(0)
  for at in n * characters_per_word..min((n + 1) * characters_per_word, text.size) {
    word = word << 8 | u32(text[at])
  }

  i32.wrap(word)
}

pub fn print_text(edit code: Builder, text: Str) {
  for n in 0..text.size.ceil_div(characters_per_word) {
    code.load(:constant(packed(text, n)))
    code.print()
  }
}

// Texts that are picked by number. Each table has the next four characters of all of them.
pub type Phrases { tables: List<Operand> }

pub fn Phrases.new(edit code: Builder, texts: [Text]) -> Phrases {
  var tables = List<Operand>()
  while texts.any(text => text.size > tables.size * characters_per_word) {
    tables.push(code.indexed_table(texts.map(text => packed(text, tables.size))))
  }

  Phrases { tables }
}

// Prints the text whose number is in the accumulator.
pub fn Phrases.print(self, edit code: Builder) {
  code.set_index()
  for table in @tables {
    code.load(table)
    code.print()
  }
}

pub const minutes_per_day = 1440

// The subroutines and tables that print numbers. `clock` takes 0 to 1,440 minutes and prints HH:MM.
// `small_numbers` has 0 to 100, in three columns.
pub data Typist { clock: Label, small_numbers: Phrases }

pub fn Typist.new(edit code: Builder) -> Typist {
  two_digits = Phrases.new(edit code, List.filled_by(60, n => n.zero_pad(2)))
  small_numbers = Phrases.new(edit code, List.filled_by(101, n => "{n}".pad_start(3)))

  code.routine_is("printing times")
  clock = code.subroutine()
  minutes = numerics.keep(edit code)
  code.multiply(fraction(1.0001 / 60.0))  // A little over, since the product is rounded down.
  hours = numerics.keep(edit code)
  two_digits.print(edit code)
  print_text(edit code, ":")
  code.load(hours)
  code.shift_left(6)
  code.multiply(fraction(-60.0 / 64.0))
  code.add(minutes)
  two_digits.print(edit code)
  code.resume()

  Typist { clock, small_numbers }
}

// Prints a fraction of a day to the nearest minute, so that a whole day is 24:00.
pub fn Typist.print_duration(self, edit code: Builder) {
  code.add(half_a_minute())
  code.multiply(:constant(minutes_per_day))
  code.call(@clock)
}

// Prints what a clock shows that fraction of a day after midnight, which may be on another day.
pub fn Typist.print_time(self, edit code: Builder) {
  code.add(half_a_minute())
  code.mask(:constant(numerics.fraction_word(1.0) - 1))
  code.multiply(:constant(minutes_per_day))
  code.call(@clock)
}

fn half_a_minute() -> Operand { fraction(0.5 / F64(minutes_per_day)) }
