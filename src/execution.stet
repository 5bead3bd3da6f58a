// Ties the emulator to a program's meaning. It's proved to do what the program says, wherever the
// words are, for as long as no index leaves its table.
import ./drum
import ./emulator { Access, Accesses, Machine }
import ./instruction
import ./layout { Layout }
import ./meaning { Progress, Visit, progress_after }
import ./program { Program, relocated }

// A program that has run for so many steps in a layout.
pub spec data Execution { program: Program, layout: Layout, steps: Int = 0 }

pub spec fn Execution.progress(self) -> Progress { progress_after(@program, @steps) }

pub spec fn Execution.stepped(self) -> Execution { Execution { ..self, steps: @steps + 1 } }

// The machine is where the program has got to, and its clock has counted all the work and waiting.
pub spec fn Execution.is_on(self, machine: Machine) -> Bool {
  now = @progress()
  @steps >= 0
    and @program.tables_are_whole(@layout)
    and if now.status is not :strayed {
      follows(machine, @program, @layout, now) and keeps_time(machine, @layout, now)
    }
}

spec fn follows(machine: Machine, program: Program, layout: Layout, now: Progress) -> Bool {
  (if machine.has_halted { now.status is :halted } else { now.status is :running })
    and (machine.accumulator, machine.index) == (now.accumulator, now.index)
    and machine.printed == now.printed
    and now.at < program.code.size
    and machine.at == layout.addresses[now.at]
    and now.link < program.code.size
    and machine.link == layout.addresses[now.link]
    and program.is_loaded(machine.words, layout, now.numbers)
}

spec fn keeps_time(machine: Machine, layout: Layout, now: Progress) -> Bool {
  machine.clock - machine.start == meaning.working(now.visits) + meaning.waiting(now.visits, layout)
    and machine.clock.floor_mod(drum.sectors) == match now.visits.last() {
      some(last) => (layout.sector_of(last.word) + last.work).floor_mod(drum.sectors)
      none => layout.sector_of(now.at)
    }
}

pub fn start(program: Program, layout: Layout) -> Machine {
  claim Execution { program, layout }.is_on(result)
  claim not result.has_halted and result.clock == result.start

  Machine.new(program.image(layout))
}

// Obeys one instruction.
pub inline fn step(edit machine: Machine, execution: ProofOnly<Execution>) -> Accesses {
  spec now = execution.progress()
  spec then = execution.stepped().progress()
  proved require execution.is_on(machine) and not machine.has_halted
  claim if succeeds { execution.stepped().is_on(machine) }
  claim if succeeds {
    machine.start == old machine.start and machine.clock == old machine.clock + result.time()
  }

  // The accesses are the program's visits, or else show that it has strayed.
  claim if succeeds and now.status is :running {
    if then.status is :strayed {
      shows_straying(result, execution.program, execution.layout)
    } else {
      then.visits == now.visits + visits_in(result, execution.layout)
    }
  }

  spec program = execution.program
  spec layout = execution.layout
  spec before = machine
  prove then == meaning.next(program, now)
  accesses = machine.step()
  proof if now.status is :running {
    a_step_follows(before, machine, accesses, program, layout, now)
    if then.status is not :strayed {
      a_step_keeps_time(before, machine, accesses, layout, now, then)
    }
  }

  accesses
}

proof fn a_step_follows(
  before: Machine,
  after: Machine,
  accesses: Accesses,
  program: Program,
  layout: Layout,
  now: Progress,
) {
  spec then = meaning.next(program, now)

  require program.tables_are_whole(layout),
    now.status is :running,
    follows(before, program, layout, now)
  require after.has_obeyed(before, accesses)

  claim if then.status is :strayed {
    shows_straying(accesses, program, layout)
  } else {
    follows(after, program, layout, then)
      and then.visits == now.visits + visits_in(accesses, layout)
  }

  spec written = program.code[now.at].instruction
  spec word = written.operand + if written.is_indexed { now.index } else { 0 }
  spec order = relocated(written, layout)
  prove instruction.decode(before.words[before.at]) == order

  // An index that stays in its table reaches the same entry, since the table is whole.
  prove if written.op.operand is :word and then.status is not :strayed {
    before.operand_of(order) == layout.addresses[word]
  }
}

proof fn a_step_keeps_time(
  before: Machine,
  after: Machine,
  accesses: Accesses,
  layout: Layout,
  now: Progress,
  then: Progress,
) {
  require keeps_time(before, layout, now), before.at == layout.addresses[now.at]
  require after.has_obeyed(before, accesses), accesses.are_timed_from(before.clock)
  require after.clock == before.clock + accesses.time()
  require then.visits == now.visits + visits_in(accesses, layout)
  claim keeps_time(after, layout, then)

  spec fetch = visit_in(accesses.fetch, layout)
  meaning.one_more_visit(now.visits, fetch, layout)
  prove meaning.wait_for(fetch.word, now.visits, layout) == accesses.fetch.wait
  if accesses.operand is some(access) {
    meaning.one_more_visit(now.visits + [fetch], visit_in(access, layout), layout)
    prove then.visits == now.visits + [fetch] + [visit_in(access, layout)]
    prove meaning.wait_for(visit_in(access, layout).word, now.visits + [fetch], layout)
      == access.wait
  }
}

pub spec fn visits_in(accesses: Accesses, layout: Layout) -> [Visit] {
  fetch = visit_in(accesses.fetch, layout)
  if accesses.operand is some(access) { [fetch, visit_in(access, layout)] } else { [fetch] }
}

pub spec fn visit_in(access: Access, layout: Layout) -> Visit {
  Visit { word: layout.occupants[access.address], work: access.work }
}

// An instruction has asked for an entry that's outside its table.
pub spec fn shows_straying(accesses: Accesses, program: Program, layout: Layout) -> Bool {
  order = program.code.get(layout.occupants[accesses.fetch.address]) else return false
  access = accesses.operand else return false
  first = order.instruction.operand
  access.purpose is :table_entry
    and not meaning.is_in_table(program, first, first + access.address - layout.addresses[first])
}
