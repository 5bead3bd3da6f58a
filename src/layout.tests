import ./builder { Builder }
import ./samples

test "a vacancy is found just when its sector has one" (swaps: List<(Address, Address)>) {
  var layout = Layout.naive(each(0, 100, capacity - 40, capacity))
  for (a, b) in swaps { layout.swap(a, b) }
  for sector in 0..drum.sectors {
    places = List.filled_by(drum.tracks, track => u16(64 * track + sector))
    first_blank = places.find_where(address => layout.occupants[address] >= layout.word_count)
    expect layout.vacancy(sector) == first_blank.map(track => places[track])
  }
}

test "a program prints the same wherever its words are" (seed: Int) {
  countdown = samples.countdown()
  expect samples.printed(countdown, samples.shuffled_except_tables(countdown, seed))
    == ["c!", "b!", "a!"]
}

test "a program that resumes before it has called prints the same wherever its words are" (
  seed: Int,
) {
  var code = Builder.new()
  code.routine_is("stray")
  code.halt()

  // The first time through prints a line and resumes. The second halts.
  is_first = code.variable(1)
  start = code.here()
  code.load(is_first)
  again = code.if_zero()
  code.load(:constant(0))
  code.store(is_first)
  code.load(:constant(0x21_0a))
  code.print()
  code.resume()
  code.land(again)
  code.halt()
  program = code.finish(start)
  expect samples.printed(program, samples.shuffled_except_tables(program, seed)) == ["!"]
}
