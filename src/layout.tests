import ./samples

test "a vacancy is found just when its sector has one" (swaps: List<(Address, Address)>) {
  var layout = Layout.naive(each(0, 100, capacity - 40, capacity))
  for (a, b) in swaps { layout.swap(a, b) }
  for sector in 0..drum.sectors {
    places = List.filled_by(drum.tracks, track => u16(64 * track + sector))
    first_blank = places.find_where(address => layout.occupants[address] >= layout.word_count)
    expect layout.vacancy(sector) == first_blank.map(track => places[track])
  }
}

test "a program prints the same wherever its words are" (seed: Int) {
  countdown = samples.countdown()
  expect samples.printed(countdown, samples.scattered(countdown, seed)) == ["c!", "b!", "a!"]
}
