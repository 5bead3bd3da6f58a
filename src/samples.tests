// Small programs that the tests of several modules share.
import random
import ./builder { Builder }
import ./drum
import ./emulator { Access, Accesses, Image, Line, Machine }
import ./layout { Layout }
import ./profile { Profile, Transition }
import ./program { Program }

// Prints "c!", "b!" and "a!", with a loop, a table, a variable and a subroutine.
pub fn countdown() -> Program {
  var code = Builder.new()
  code.routine_is("shout")
  shout = code.subroutine()
  code.print()
  code.load(:constant(0x21_0a))
  code.print()
  code.resume()

  code.routine_is("count")
  letters = code.indexed_table([97, 98, 99])
  left = code.variable(3)
  top = code.here()
  code.load(left)
  code.subtract(:constant(1))
  finished = code.if_negative()
  code.store(left)
  code.set_index()
  code.load(letters)
  code.call(shout)
  code.go_to(top)
  code.land(finished)
  code.halt()
  code.finish(top)
}

pub data Run { lines: List<Line>, elapsed: Size }

// Runs until the program halts, and tells `observe` of each access.
pub fn run(image: Image, observe: fn(Access)) -> Run {
  var machine = Machine.new(image)
  while not machine.has_halted {
    Accesses { fetch, operand } = machine.step()
    observe(fetch)
    if operand is some(access) { observe(access) }
  }

  Run { lines: machine.lines(), elapsed: machine.elapsed() }
}

pub fn printed(program: Program, layout: Layout) -> List<Text> {
  run(program.image(layout), _ => {}).lines.map(line => line.text)
}

pub fn printed_naively(program: Program) -> List<Text> { printed(program, program.naive_layout()) }

// The tables stay at their naive addresses.
pub fn shuffled_except_tables(program: Program, seed: Int) -> Layout {
  var layout = program.naive_layout(), rng = random.new(seed)
  loose = List.filled_by(drum.capacity, n => u16(n)).filter(word => {
    program.tables.all(table => not table.first <= word < table.first + table.size)
  })

  for n in 0..min(program.size(), loose.size) {
    layout.swap(loose[n], loose[rng.below(loose.size)])
  }

  layout
}

// Each table moves in one piece.
pub fn shuffled_with_tables(program: Program, seed: Int) -> Layout {
  var rng = random.new(seed)
  var ranks = List.filled_by(drum.capacity, _ => rng.below(1 << 60))
  for table in program.tables {
    rank = ranks[table.first]
    ranks[table.first..table.first + table.size].fill(rank)
  }

  var words = List.filled_by(drum.capacity, word => word), layout = program.naive_layout()
  words.sort_by_int(word => ranks[word])
  for at, word in words { layout.swap(layout.addresses[word], u16(at)) }
  layout
}

// Runs the code that `write` writes, and returns what it leaves in the accumulator.
pub fn evaluate(write: fn(edit Builder)) -> i32 {
  var code = Builder.new()
  code.routine_is("test")
  answer = code.variable()
  start = code.here()
  write(edit code)

  // Print it in base 16, with the letters a to p as digits.
  code.store(answer)
  for shift in reverse 0..8 {
    code.load(answer)
    code.shift_right(u16(4 * shift))
    code.mask(:constant(15))
    code.add(:constant(97))
    code.print()
  }

  code.load(:constant(10))
  code.print()
  code.halt()

  var bits = 0
  for digit in printed_naively(code.finish(start))[0].bytes { bits = 16 * bits + digit - 'a' }
  i32.wrap(bits)
}

// Runs a program, and adds up its waits.
pub fn emulated_waiting(program: Program, layout: Layout) -> Int {
  var waiting = 0
  _ = run(program.image(layout), access => waiting += access.wait)
  waiting
}

pub fn tables_are_whole(program: Program, layout: Layout) -> Bool {
  program.tables.all(table => {
    base = Int(layout.addresses[table.first])
    layout.addresses[table.first..table.first + table.size]
      == List.filled_by(table.size, n => u16(base + n))
  })
}

// Pads a program with unused numbers, until it leaves only this many vacancies on the drum.
pub fn crowded(program: Program, vacancies: Size) -> Program {
  padding = List.filled(drum.capacity - vacancies - program.size(), i32(0))
  Program { ..program, numbers: program.numbers + padding }
}

// Prints a letter from each of two tables, 70 times. The first is longer than a track.
pub fn two_tables() -> Program {
  var code = Builder.new()
  code.routine_is("letters")
  long = code.indexed_table(List.filled_by(70, n => i32(48 + n)))
  short = code.indexed_table([0x2b, 0x2d_0a])
  left = code.variable(69)
  top = code.here()
  code.load(left)
  code.set_index()
  code.load(long)
  code.print()
  code.mask(:constant(1))
  code.set_index()
  code.load(short)
  code.print()
  code.load(left)
  code.subtract(:constant(1))
  code.store(left)
  finished = code.if_negative()
  code.go_to(top)
  code.land(finished)
  code.halt()
  code.finish(top)
}

// Writes a loop of random instructions, which share a few variables, tables and a subroutine.
pub fn tangle(seed: Int) -> Program {
  var code = Builder.new(), rng = random.new(seed)
  code.routine_is("tangle")
  variables = List.filled_by(rng.between(1, 8), n => code.variable(i32(n)))
  tables = List.filled_by(rng.below(4), _ => {
    code.indexed_table(List.filled_by(rng.between(16, 90), n => i32(n)))
  })

  subroutine = code.subroutine()
  code.add(variables[0])
  code.resume()

  left = code.variable(i32(rng.below(20)))
  top = code.here()
  for _ in 0..rng.below(60) {
    variable = variables[rng.below(variables.size)]
    match rng.below(9) {
      0 => code.store(variable)
      1 => code.add(variable)
      2 => code.multiply(:constant(i32.wrap(rng.next())))
      3 => code.call(subroutine)
      4 => {
        skipped = code.if_negative()
        code.subtract(variable)
        code.land(skipped)
      }
      5 => if rng.choice(tables) is some(table) {
        code.load(left)
        code.mask(:constant(15))
        code.set_index()
        code.load(table)
      }
      else => code.add(:constant(i32.wrap(rng.next())))
    }
  }

  code.load(left)
  code.subtract(:constant(1))
  code.store(left)
  finished = code.if_negative()
  code.go_to(top)
  code.land(finished)
  code.halt()
  code.finish(top)
}

// Returns the profile of this many runs.
pub fn repeated(profile: Profile, runs: u32) -> Profile {
  Profile {
    transitions: profile.transitions.map(step => Transition { ..step, count: step.count * runs }),
  }
}
