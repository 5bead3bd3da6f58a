import ./almanac
import ./anneal
import ./builder { Builder }
import ./samples

test "each kind of word is shown as it's placed" {
  var code = Builder.new()
  code.routine_is("helper")
  helper = code.subroutine()
  code.shift_left(3)
  code.resume()
  code.routine_is("top")
  table = code.indexed_table([77, -1])
  start = code.here()
  code.load(table)
  code.add(:constant(-5))
  code.land(code.if_zero())
  code.call(helper)
  code.negate()
  code.store(code.variable(9))
  code.halt()
  program = code.finish(start)

  var layout = program.naive_layout()
  for (word, at) in [(u16(3), u16(4095)), (4, 70), (9, 127), (10, 128)] { layout.swap(word, at) }
  lines = usages(program, Profile.of(program), layout)
    .map(usage => { line(program, program.variables(), layout, usage) })

  expect lines == [
    "   0 00:00 ;      1       56  shift_left 3 next 00:01 (helper)",
    "   1 00:01 ;      1       61  resume (helper)",
    "   2 00:02 ;      1        0  load 01:63+i next 63:63 (top) start",
    "   3 63:63 ;      1       62  add 00:11 next 01:06 (top)",
    "   4 01:06 ;      1       57  if_zero 00:05 next 00:05 (top)",
    "   5 00:05 ;      1       60  call 00:06 next 00:00 (top)",
    "   6 00:06 ;      1        2  negate next 00:07 (top)",
    "   7 00:07 ;      1       62  store 00:12 next 00:08 (top)",
    "   8 00:08 ;      1       58  halt (top)",
    "   9 01:63 ;      1       58  table 9[0] 77",
    "  10 02:00 ;      0        0  table 9[1] -1",
    "  11 00:11 ;      1       10  constant -5",
    "  12 00:12 ;      1        3  variable 9",
  ]
}

// Watches a run, with no profile.
fn emulated_usages(program: Program, layout: Layout) -> List<Usage> {
  var words = List.filled_by(program.size(), n => Usage { word: u16(n), visits: 0, waited: 0 })
  _ = samples.run(program.image(layout), access => {
    edit usage = words[layout.occupants[access.address]]
    usage.visits += 1
    usage.waited += access.wait
  })

  words
}

test "each word's visits and waits are the emulator's" (seed: Int) {
  program = samples.tangle(seed)
  layout = samples.shuffled_except_tables(program, seed)
  expect usages(program, Profile.of(program), layout) == emulated_usages(program, layout)
}

test "each of the almanac's words has the emulator's visits and waits" {
  program = almanac.build(almanac.Request { year: 1957, month: 2 })
  layout = samples.shuffled_except_tables(program, 1)
  expect usages(program, Profile.of(program), layout) == emulated_usages(program, layout)
}

test "the costliest words come first, then the lowest, and those that cost nothing never" {
  waits = [5, 0, 9, 5, 1]
  words = List.filled_by(5, n => Usage { word: u16(n), visits: n + 1, waited: waits[n] })
  expect costliest(words, 2).map(usage => usage.word) == [2, 0]
  expect costliest(words, each(4, 5, Int.max_value())).map(usage => usage.word) == [2, 0, 3, 4]
}

test "an annealed layout reads back from its sheet" (seed: Int) {
  program = samples.tangle(seed)
  profile = Profile.of(program)
  layout = anneal.anneal(program, profile, none, 400, seed, _ => {}).layout
  read_back = sheet.read(program, whole_sheet(program, profile, layout))
  expect read_back.addresses[..program.size()] == layout.addresses[..program.size()]
  expect program.image(read_back) == program.image(layout)
}
