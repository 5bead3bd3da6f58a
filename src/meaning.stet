// What a program does as it's written, with no drum and no addresses. None of this is compiled. A
// run in any layout is proved to follow it, so it mustn't borrow the emulator's branches or stores.
import ./drum
import ./emulator { calculate, characters }
import ./instruction { Instruction }
import ./layout { Layout }
import ./program { Program, Word }

// The machine wants a word, and then works for some word times before it wants the next.
pub spec data Visit { word: Word, work: Int }

// A run has strayed if an index has left its table. What it would read depends on the layout.
pub spec type Status = running | halted | strayed | overflowed

pub spec data Progress {
  status: Status,
  numbers: List<i32>,
  accumulator: i32,
  index: i32,
  link: Word,
  at: Word,
  printed: List<u8>,
  visits: List<Visit>,
}

pub spec data InstructionCount { count: Int }

// How far a run has got after so many instructions. One that has stopped stays as it is.
pub spec fn progress_after(program: Program, steps: Int) -> Progress {
  decreases steps

  if steps > 0 { return next(program, progress_after(program, steps - 1)) }
  Progress {
    status: :running,
    numbers: program.numbers,
    accumulator: 0,
    index: 0,
    link: program.entry,
    at: program.entry,
    printed: [],
    visits: [],
  }
}

pub spec fn halts_after(program: Program, steps: Int) -> Bool {
  steps >= 0 and progress_after(program, steps).status is :halted
}

pub spec fn next(program: Program, now: Progress) -> Progress {
  opaque

  if now.status is not :running { return now }
  written = program.code.get(now.at) else return now
  order = written.instruction
  word = order.operand + if order.is_indexed { now.index } else { 0 }
  if order.is_indexed and not is_in_table(program, order.operand, word) {
    return Progress { ..now, status: :strayed }
  }

  position = word - program.code.size
  value = match order.op.operand {
    :word => now.numbers.get(position) else 0
    :count => i32(order.operand)
    :code | :unused => 0
  }

  accumulator = calculate(order.op, now.accumulator, value)
    else return Progress { ..now, status: :overflowed }
  is_stored = order.op is :store and 0 <= position < now.numbers.size
  Progress {
    status: if order.op is :halt { :halted } else { :running },
    numbers: if is_stored { now.numbers.with_item_at(position, accumulator) } else { now.numbers },
    accumulator,
    index: if order.op is :set_index { accumulator } else { now.index },
    link: if order.op is :call { order.operand } else { now.link },
    at: successor(order, now),
    printed: if order.op is :print { now.printed + characters(accumulator) } else { now.printed },
    visits: now.visits + visits_of(order, now.at, word),
  }
}

pub spec fn is_in_table(program: Program, first: Word, word: Int) -> Bool {
  any table in program.tables { table.first == first and first <= word < first + table.size }
}

pub spec fn successor(order: Instruction, now: Progress) -> Word {
  match order.op {
    :if_negative if now.accumulator < 0 => order.operand
    :if_zero if now.accumulator == 0 => order.operand
    :resume => now.link
    else => order.next
  }
}

pub spec fn visits_of(order: Instruction, at: Word, operand: Int) -> [Visit] {
  decoding = if order.is_indexed { 3 } else { 2 }
  if order.op.operand is :word and 0 <= operand < drum.capacity {
    [Visit { word: at, work: decoding }, Visit { word: u16(operand), work: 1 + order.op.time }]
  } else {
    [Visit { word: at, work: decoding + order.op.time }]
  }
}

pub spec fn working(visits: [Visit]) -> Int { visits.sum(visit => visit.work) }

// The stopwatch starts at the first visit, so that has no wait.
pub spec fn wait_for(word: Word, earlier: [Visit], layout: Layout) -> Int {
  last = earlier.last() else return 0
  (layout.sector_of(word) - layout.sector_of(last.word) - last.work).floor_mod(drum.sectors)
}

pub spec fn waiting(visits: [Visit], layout: Layout) -> Int {
  decreases visits.size

  last = visits.last() else return 0
  earlier = visits[..visits.size - 1]
  waiting(earlier, layout) + wait_for(last.word, earlier, layout)
}

pub proof fn one_more_visit(earlier: [Visit], visit: Visit, layout: Layout) {
  claim waiting(earlier + [visit], layout)
    == waiting(earlier, layout) + wait_for(visit.word, earlier, layout)
}

pub proof fn a_run_stops_once(program: Program, sooner: Int, later: Int) {
  require 0 <= sooner <= later and progress_after(program, sooner).status is not :running
  decreases later
  claim progress_after(program, later) == progress_after(program, sooner)

  if sooner < later { a_run_stops_once(program, sooner, later - 1) }
}
