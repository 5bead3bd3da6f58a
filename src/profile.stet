// Counts how often each word is wanted after each other one. A program takes the same path wherever
// its words are, so one run's profile gives the exact waiting under any layout.
//
// Claims call that the `cost`, which is a spec function. Its compiled twin is `waiting`.
import ./drum
import ./emulator { Access, Accesses }
import ./execution { Execution }
import ./layout { Layout }
import ./meaning { InstructionCount, Visit }
import ./program { Program, Word }

// The machine is ready for `to` when `gap` word times have passed since `from` reached its head.
pub data Transition { from: Word, to: Word, gap: u8, count: u32 }

// Which of a transition's ends a word is at.
pub type End = arrival | departure

pub inline fn End.opposite(self) -> End {
  if self is :arrival { :departure } else { :arrival }
}

pub inline fn Transition.word_at(self, end: End) -> Word {
  if end is :arrival { @to } else { @from }
}

// The transitions are in the order that the run first took them.
pub data Profile { transitions: List<Transition> }

// What such an instruction reads would depend on the layout.
pub data LeftItsTable { instruction: Word }

// Runs the program in the naive layout, where each word's address is its number.
pub fn Profile.of(program: Program) -> Profile {
  claim if succeeds { result.is_of(program) }

  naive = program.naive_layout()
  var machine = execution.start(program, naive), tally = Tally.new()
  spec var run = Execution { program, layout: naive }
  while not machine.has_halted {
    invariant run.is_on(machine) and run.program == program and run.layout == naive
    invariant run.progress().status is not :strayed and tally.visits == run.progress().visits

    Accesses { fetch, operand } = execution.step(edit machine, proof_only(run))
    spec run = run.stepped()
    tally.visit(fetch)
    if operand is some(access) {
      if access.purpose is :table_entry
          and not is_in_its_table(program, fetch.address, access.address) {
        fail LeftItsTable { instruction: fetch.address }
      }

      tally.visit(access)
    }
  }

  Profile { transitions: tally.transitions }
}

// The program halts with no index leaving its table, and this gives its waiting in any layout.
pub spec fn Profile.is_of(self, program: Program) -> Bool {
  any steps: InstructionCount { @has_the_waits(program, steps) }
}

pub spec fn Profile.has_the_waits(self, program: Program, steps: InstructionCount) -> Bool {
  visits = meaning.progress_after(program, steps.count).visits
  meaning.halts_after(program, steps.count)
    and every layout: Layout { @cost(layout) == meaning.waiting(visits, layout) }
}

const bucket_count = 4096

// A hash table that's chained through the transitions. `chains` starts with a link to each bucket's
// first transition, and then has one from each transition to the next. A link is the position in
// `chains` of the one after it, or 0 at the end.
type Tally {
  transitions: List<Transition>,
  chains: List<u32>,
  previous: Access? = none,
  visits: ProofOnly<List<Visit>> = proof_only([]),
}

spec fn Tally.is_right(self) -> Bool {
  (every layout: Layout {
    total_cost(@transitions, layout) == meaning.waiting(@visits, layout)
  })
    and match @previous {
      some(last) => @visits.last() == Visit { word: last.address, work: last.work }
      none => @visits.is_empty()
    }
}

fn Tally.new() -> Tally {
  claim result.is_right() and result.visits.is_empty()

  Tally { transitions: [], chains: List.filled(bucket_count, u32(0)) }
}

inline fn Tally.visit(edit self, access: Access) {
  spec visit = Visit { word: access.address, work: access.work }
  proved require @is_right()
  claim @is_right() and @visits == old @visits + [visit]

  if @previous is some(last) { @count(last.address, access.address, last.work) }
  @previous = access
  @visits = proof_only(@visits + [visit])
}

// New ones go at the end of their chain, since the commonest tend to be met first.
inline fn Tally.count(edit self, from: Word, to: Word, gap: u8) {
  claim every layout: Layout {
    total_cost(@transitions, layout)
      == total_cost(old @transitions, layout) + Transition { from, to, gap, count: 1 }.cost(layout)
  }

  var at = (Int(from) + 1597 * Int(to)) % bucket_count
  while @chains[at] != 0 {
    at = @chains[at]
    edit step = @transitions[at - bucket_count]
    if step.from == from and step.to == to and step.gap == gap {
      step.count += 1
      return
    }
  }

  @chains[at] = u32(@chains.size)
  @chains.push(0)
  @transitions.push(Transition { from, to, gap, count: 1 })
}

fn is_in_its_table(program: Program, instruction: Word, entry: Word) -> Bool {
  first = program.code[instruction].instruction.operand
  program.tables.any(table => table.first == first and table.has(entry))
}

// All the waiting on a transition.
pub spec fn Transition.cost(self, layout: Layout) -> Int {
  @count * (layout.sector_of(@to) - layout.sector_of(@from) - @gap).floor_mod(drum.sectors)
}

spec fn total_cost(transitions: [Transition], layout: Layout) -> Int {
  transitions.sum(step => step.cost(layout))
}

pub spec fn Profile.cost(self, layout: Layout) -> Int { total_cost(@transitions, layout) }

// Says whether the run kept to a program's own words.
pub fn Profile.stays_below(self, word_count: Size) -> Bool {
  @transitions.all(step => step.from < word_count and step.to < word_count)
}

// The full calculation of a layout's cost: all the word times that a run would spend waiting.
pub fn Profile.waiting(self, layout: Layout) -> Int {
  claim result == @cost(layout)

  @transitions.sum(step => step.waiting(layout))
}

pub inline fn Transition.waiting(self, layout: Layout) -> Int {
  claim result == @cost(layout)

  Int(@count) * drum.wait(layout.sector_of(@from) + @gap, layout.sector_of(@to))
}

// Each visit but the first ends a transition.
pub fn Profile.visits(self) -> Int { 1 + @transitions.sum(step => Int(step.count)) }
