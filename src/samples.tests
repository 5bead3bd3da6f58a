// Small programs that the tests of several modules share.
import random
import ./builder { Builder }
import ./drum
import ./emulator
import ./layout { Layout }
import ./program { Program }

// Prints "c!", "b!" and "a!", with a loop, a table, a variable and a subroutine.
pub fn countdown() -> Program {
  var code = Builder.new()
  code.routine_is("shout")
  shout = code.subroutine()
  code.print()
  code.load(:constant(0x21_0a))
  code.print()
  code.resume()

  code.routine_is("count")
  letters = code.indexed_table([97, 98, 99])
  left = code.variable(3)
  top = code.here()
  code.load(left)
  code.subtract(:constant(1))
  finished = code.if_negative()
  code.store(left)
  code.set_index()
  code.load(letters)
  code.call(shout)
  code.go_to(top)
  code.land(finished)
  code.halt()
  code.finish(top)
}

pub fn printed(program: Program, layout: Layout) -> List<Text> {
  emulator.run(program.image(layout), _ => {}).lines.map(line => line.text)
}

pub fn printed_naively(program: Program) -> List<Text> { printed(program, program.naive_layout()) }

// Shuffles every word that isn't in a table.
pub fn scattered(program: Program, seed: Int) -> Layout {
  var layout = program.naive_layout(), rng = random.new(seed)
  loose = List.filled_by(drum.capacity, n => u16(n)).filter(word => {
    program.tables.all(table => not table.first <= word < table.first + table.size)
  })

  for n in 0..min(program.size(), loose.size) {
    layout.swap(loose[n], loose[rng.below(loose.size)])
  }

  layout
}
