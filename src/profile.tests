import ./almanac
import ./builder { Builder }
import ./samples

test "each transition is counted as often as it happens" {
  transitions = Profile.of(samples.countdown()).transitions

  // The loop's first instruction wants its variable four times, and the table's entries once each.
  expect transitions[0] == Transition { from: 4, to: 16, gap: 2, count: 4 }
  expect transitions.filter(step => step.from == 9).map(step => (step.to, step.gap, step.count))
    == [(15, 3, 1), (14, 3, 1), (13, 3, 1)]
}

fn plain_transitions(program: Program) -> List<Transition> {
  var counts = Map<(Word, Word, u8), Int>(), previous: Access? = none
  _ = samples.run(program.image(program.naive_layout()), access => {
    if previous is some(last) { counts.increment((last.address, access.address, last.work)) }
    previous = access
  })

  counts.map(((from, to, gap), count) => Transition { from, to, gap, count: u32(count) })
}

test "the tally agrees with a Map, and keeps its order" (seed: Int) {
  program = samples.tangle(seed)
  expect Profile.of(program).transitions == plain_transitions(program)
}

test "the tally agrees with a Map for the almanac, whose buckets collide" {
  program = almanac.build(almanac.Request { year: 1957, month: 2 })
  expect Profile.of(program).transitions == plain_transitions(program)
}

test "one profile gives the waiting under any layout" (seed: Int) {
  countdown = samples.countdown()
  layout = samples.shuffled_except_tables(countdown, seed)
  expect Profile.of(countdown).waiting(layout) == samples.emulated_waiting(countdown, layout)
}

test "the almanac's profile gives its waiting under a shuffled layout" {
  program = almanac.build(almanac.Request { year: 1957, month: 2 })
  layout = samples.shuffled_except_tables(program, 1)
  expect Profile.of(program).waiting(layout) == samples.emulated_waiting(program, layout)
}

test "a program that indexes outside its table is refused" {
  var code = Builder.new()
  code.routine_is("stray")
  _ = code.indexed_table([0])
  table = code.indexed_table([1, 2])
  _ = code.indexed_table([3])
  start = code.here()
  code.load(:constant(each(i32(-1), 2)))
  code.set_index()
  code.load(table)
  code.halt()
  expect Profile.of(code.finish(start)) fails LeftItsTable { instruction: 2 }
}
