// Runs a program in two layouts, and accounts for each word time.
import ./drum
import ./emulator { Access, Accesses, Line, lines_in }
import ./execution { Execution }
import ./layout { Layout }
import ./meaning { Progress, InstructionCount }
import ./profile { Profile }
import ./program { Program }

pub table Cause | title: Str {
  working       | "working"
  instruction   | "waiting for an instruction"
  constant      | "waiting for a constant"
  variable      | "waiting for a variable"
  table_entry   | "waiting for a table entry"
}

// `by_cause` and `by_routine` each share out the `elapsed` word times. A wait is charged to the
// instruction that's being fetched or obeyed. `by_wait` counts the accesses with each wait.
pub data Account {
  lines: List<Line>,
  elapsed: Size,
  by_cause: List<Int>,
  by_routine: List<Int>,
  by_wait: List<Int>,
}

pub fn Account.of(program: Program, layout: Layout) -> Account {
  claim if succeeds { result.adds_up(program) }

  // It's an account of what the program says to do.
  claim every steps: InstructionCount {
    if succeeds and meaning.halts_after(program, steps.count) {
      result.tells_of(meaning.progress_after(program, steps.count), layout)
    }
  }

  variables = program.variables()
  var account = Account {
    lines: [],
    elapsed: 0,
    by_cause: List.filled(Cause.all.size, 0),
    by_routine: List.filled(program.routines.size, 0),
    by_wait: List.filled(drum.sectors, 0),
  }

  var machine = execution.start(program, layout)
  spec var run = Execution { program, layout }
  while not machine.has_halted {
    invariant run.is_on(machine) and run.program == program and run.layout == layout
    invariant account.adds_up(program) and account.elapsed == machine.clock - machine.start
    invariant run.progress().status is :strayed
      or account.by_cause[Int(Cause.working)] == meaning.working(run.progress().visits)

    Accesses { fetch, operand } = execution.step(edit machine, proof_only(run))
    spec run = run.stepped()
    routine = program.code[layout.occupants[fetch.address]].routine
    account.charge(fetch, cause_of_wait(fetch, false), routine)
    if operand is some(access) {
      cause = cause_of_wait(access, variables.has(layout.occupants[access.address]))
      account.charge(access, cause, routine)
    }
  }

  account.lines = machine.lines()
  prove run.progress().status is :strayed or account.tells_of(run.progress(), layout)
  prove every steps: InstructionCount {
    if meaning.halts_after(program, steps.count) {
      meaning.progress_after(program, steps.count) == run.progress()
    }
  } by {
    meaning.a_run_stops_once(program, min(run.steps, steps.count), max(run.steps, steps.count))
  }

  account
}

spec fn Account.tells_of(self, run: Progress, layout: Layout) -> Bool {
  waiting = meaning.waiting(run.visits, layout)
  @printout() == lines_in(run.printed)
    and @elapsed == meaning.working(run.visits) + waiting
    and @by_cause.get(Int(Cause.working)) == @elapsed - waiting
}

// Each word time is in one row of each table, and there's a row for each cause and each routine.
pub spec fn Account.adds_up(self, program: Program) -> Bool {
  @by_cause.size == Cause.all.size
    and @by_routine.size == program.routines.size
    and @by_cause.sum() == @elapsed
    and @by_routine.sum() == @elapsed
    and (every share in @by_cause { share >= 0 })
    and every share in @by_routine { share >= 0 }
}

inline fn Account.charge(edit self, access: Access, cause: Cause, routine: Size) {
  @elapsed += access.wait + access.work
  @by_routine[routine] += access.wait + access.work
  @by_cause[Int(cause)] += access.wait
  @by_cause[Int(Cause.working)] += access.work
  @by_wait[access.wait] += 1
}

fn cause_of_wait(access: Access, is_variable: Bool) -> Cause {
  match access.purpose {
    :instruction => :instruction
    :operand => if is_variable { :variable } else { :constant }
    :table_entry => :table_entry
  }
}

pub fn Account.waiting(self) -> Int { @elapsed - @by_cause[Int(Cause.working)] }

pub fn Account.printout(self) -> List<Text> { @lines.map(line => line.text) }

// Returns how many lines have been printed by a time.
pub fn Account.lines_by(self, time: Int) -> Size { @lines.count(line => line.finished <= time) }

// Where a layout came from. The report calls it by this name.
pub type Origin = annealed | sheet

// The layout that races the naive one, and how long it's expected to wait.
pub data Rival { origin: Origin, layout: Layout, cost: Int }

pub data Race { naive: Account, rival: Account, origin: Origin }

fn Race.of(program: Program, profile: ProofOnly<Profile>, rival: Rival) -> Race {
  proved require profile.is_of(program)

  // Both layouts print the same almanac.
  claim if succeeds { result.naive.printout() == result.rival.printout() }

  // Each waits for as long as the profile says, and that's all the difference between them.
  claim if succeeds {
    result.naive.waiting() == profile.cost(program.naive_layout())
      and result.rival.waiting() == profile.cost(rival.layout)
      and result.naive.elapsed - result.naive.waiting()
        == result.rival.elapsed - result.rival.waiting()
  }

  claim if succeeds {
    result.naive.adds_up(program) and result.rival.adds_up(program)
  }

  Race {
    naive: Account.of(program, program.naive_layout()),
    rival: Account.of(program, rival.layout),
    origin: rival.origin,
  }
}

// Runs the race. Its checks repeat what's proved of `Race.of`, which doesn't rest on them.
pub fn Race.run(program: Program, profile: Profile, rival: Rival) -> Race {
  proved require profile.is_of(program) and rival.cost == profile.cost(rival.layout)

  race = Race.of(program, proof_only(profile), rival)
  if race.naive.printout() != race.rival.printout() {
    panic("the two layouts printed different almanacs")
  }

  if race.rival.waiting() != rival.cost {
    panic("the layout's cost differs from the emulator's waiting")
  }

  race
}

const half_a_revolution = drum.sectors / 2

// Turns shares of a run into whole revolutions. It rounds the running total and not each share, so
// that a column adds up.
pub fn revolutions(word_times: [Int]) -> List<Int> {
  claim result.size == word_times.size
  claim result.sum() == (word_times.sum() + half_a_revolution).floor_div(drum.sectors)
  claim every n, share in word_times {
    -drum.sectors < drum.sectors * result[n] - share < drum.sectors
  }

  var whole = List<Int>(), left_over = half_a_revolution
  for n, share in word_times {
    invariant whole.size == n and 0 <= left_over < drum.sectors
    invariant drum.sectors * whole.sum() + left_over == word_times[..n].sum() + half_a_revolution

    due = left_over + share
    whole.push(due.floor_div(drum.sectors))
    left_over = due.floor_mod(drum.sectors)
  }

  whole
}
