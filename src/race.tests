import ./almanac
import ./anneal
import ./builder { Builder }
import ./samples
import ./slow_machine

test "each word time is charged to its cause and its routine" {
  var code = Builder.new()
  table = code.indexed_table([7])  // word 4
  total = code.variable()          // word 5
  code.routine_is("first")
  start = code.here()
  code.load(table)        // fetched at 0, and has its operand at 4
  code.add(:constant(1))  // fetched at 65, and has word 6 at 70
  code.routine_is("second")
  code.store(total)  // fetched at 130, and has its operand at 133
  code.halt()        // fetched at 195
  program = code.finish(start)

  account = Account.of(program, program.naive_layout())
  expect account.elapsed == 197 and account.waiting() == 182
  expect account.by_cause == [15, 59 + 58 + 60, 3, 1, 1]
  expect account.by_routine == [72, 125]
  expect account.by_wait[..4] == [1, 2, 0, 1] and account.by_wait[58..] == [1, 1, 1, 0, 0, 0]
}

test "an account's shares add up, wherever the words are" (seed: Int) {
  program = samples.countdown()
  account = Account.of(program, samples.shuffled_except_tables(program, seed))
  expect account.by_cause.sum() == account.elapsed and account.by_routine.sum() == account.elapsed
  expect List.filled_by(64, wait => wait * account.by_wait[wait]).sum() == account.waiting()
}

test "both sides of a real race match a drum that turns a word at a time" {
  set_time_limit(120s)
  program = almanac.build(almanac.Request { year: 1957, month: 2 })
  profile = Profile.of(program)
  annealed = anneal.anneal(program, profile, none, 20_000, 1, _ => {})
  race = Race.run(program, profile, annealed)
  for (account, layout) in [(race.naive, program.naive_layout()), (race.rival, annealed.layout)] {
    image = program.image(layout)
    slow = slow_machine.run(image.words, image.entry)
    expect account.elapsed == slow.elapsed and account.by_wait.sum() == slow.visits.size
    expect account.printout().join("\n") + "\n" == slow.printed.utf8_lossy()
  }
}

test "a line counts from the moment that it's printed" {
  program = samples.countdown()
  account = Account.of(program, program.naive_layout())
  second = account.lines[1].finished
  expect [0, second - 1, second, account.elapsed].map(time => account.lines_by(time))
    == [0, 1, 2, 3]
}

expect revolutions([40, 40, 40, 40]) == [1, 0, 1, 1]
