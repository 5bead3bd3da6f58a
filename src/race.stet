// Runs a program in two layouts, and accounts for each word time.
import ./drum
import ./emulator { Access, Line }
import ./layout { Layout }
import ./program { Program }

// A variable is a word that some instruction stores into.
pub table Cause | title: Str {
  working       | "working"
  instruction   | "waiting for an instruction"
  constant      | "waiting for a constant"
  variable      | "waiting for a variable"
  table_entry   | "waiting for a table entry"
}

// `by_cause` and `by_routine` each share out the `elapsed` word times. A wait is charged to the
// instruction that's being fetched or obeyed. `by_wait` counts the accesses with each wait.
pub data Account {
  lines: List<Line>,
  elapsed: Size,
  by_cause: List<Int>,
  by_routine: List<Int>,
  by_wait: List<Int>,
}

pub fn Account.of(program: Program, layout: Layout) -> Account {
  var is_variable = List.filled(drum.capacity, false)
  for order in program.code {
    if order.instruction.op is :store { is_variable[order.instruction.operand] = true }
  }

  var by_cause = List.filled(Cause.all.size, 0), by_wait = List.filled(drum.sectors, 0)
  var by_routine = List.filled(program.routines.size, 0), routine = 0
  run = emulator.run(program.image(layout), access => {
    word = layout.occupants[access.address]
    if access.purpose is :instruction { routine = program.code[word].routine }
    by_routine[routine] += access.wait + access.work
    by_cause[Int(cause_of_wait(access, is_variable[word]))] += access.wait
    by_cause[Int(Cause.working)] += access.work
    by_wait[access.wait] += 1
  })

  Account { lines: run.lines, elapsed: run.elapsed, by_cause, by_routine, by_wait }
}

fn cause_of_wait(access: Access, is_variable: Bool) -> Cause {
  match access.purpose {
    :instruction => :instruction
    :operand => if is_variable { :variable } else { :constant }
    :table_entry => :table_entry
  }
}

pub fn Account.waiting(self) -> Int { @elapsed - @by_cause[Int(Cause.working)] }

pub fn Account.printout(self) -> List<Text> { @lines.map(line => line.text) }

// Returns how many lines have been printed by a time.
pub fn Account.lines_by(self, time: Int) -> Size { @lines.count(line => line.finished <= time) }

pub data Race { naive: Account, annealed: Account }

// `expected_waiting` is the annealer's cost for its layout.
pub fn Race.run(program: Program, annealed: Layout, expected_waiting: Int) -> Race {
  race = Race {
    naive: Account.of(program, program.naive_layout()),
    annealed: Account.of(program, annealed),
  }

  if race.naive.printout() != race.annealed.printout() {
    panic("the two layouts printed different almanacs")
  }

  if race.annealed.waiting() != expected_waiting {
    panic("the annealer's cost differs from the emulator's waiting")
  }

  race
}

// Turns shares of a run into whole revolutions. It rounds the running total and not each share, so
// that a column adds up.
pub fn revolutions(word_times: [Int]) -> List<Int> {
  claim result.size == word_times.size
  claim result.sum() == (word_times.sum() + 32).floor_div(64)
  claim every n, share in word_times { -64 < 64 * result[n] - share < 64 }

  var whole = List<Int>(), left_over = drum.sectors / 2
  for n, share in word_times {
    invariant whole.size == n and 0 <= left_over < 64
    invariant 64 * whole.sum() + left_over == word_times[..n].sum() + 32

    due = left_over + share
    whole.push(due.floor_div(drum.sectors))
    left_over = due.floor_mod(drum.sectors)
  }

  whole
}
