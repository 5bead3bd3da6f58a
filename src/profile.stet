// Counts how often each word is wanted after each other one. A program takes the same path wherever
// its words are, so one run's profile gives the exact waiting under any layout.
import ./drum
import ./emulator
import ./layout { Layout }
import ./program { Program, Word }

// The machine is ready for `to` when `gap` word times have passed since `from` reached its head.
pub data Transition { from: Word, to: Word, gap: u8, count: Size }
pub data Profile { transitions: List<Transition> }

// What such an instruction reads would depend on the layout.
pub data LeftItsTable { instruction: Word }

// Runs the program in the naive layout, where each word's address is its number.
pub fn Profile.of(program: Program) -> Profile {
  var counts = Map<(Word, Word, u8), Int>(), previous: emulator.Access? = none
  var stray: Word? = none
  _ = emulator.run(program.image(program.naive_layout()), access => {
    if previous is some(last) {
      counts.increment((last.address, access.address, last.work))
      if access.purpose is :table_entry
          and not is_in_its_table(program, last.address, access.address) {
        stray = last.address
      }
    }

    previous = access
  })

  if stray is some(instruction) { fail LeftItsTable { instruction } }
  Profile {
    transitions: counts.map(((from, to, gap), count) => Transition { from, to, gap, count }),
  }
}

fn is_in_its_table(program: Program, instruction: Word, entry: Word) -> Bool {
  first = program.code[instruction].instruction.operand
  program.tables.any(table => table.first == first and first <= entry < first + table.size)
}

// The full calculation of a layout's cost: all the word times that a run would spend waiting.
pub fn Profile.waiting(self, layout: Layout) -> Int {
  @transitions.sum(step => {
    step.count * drum.wait(layout.sector_of(step.from) + step.gap, layout.sector_of(step.to))
  })
}
