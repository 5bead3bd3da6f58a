import ./samples

// These are drawn from the first three tracks, where the program starts, so that moves collide.
type Near = u16 where it < 192
type Move = word(u8, Near) | table(Bool, Near) | table_anywhere(Bool, Address) | keep | undo
type Moves = List<Move> where it.size <= 40

test "after any moves, the running cost is right and the program still works" (moves: Moves) {
  sample = samples.two_tables()
  program = each(sample, samples.crowded(sample, 0), samples.crowded(sample, 30))
  profile = Profile.of(program)
  loose = List.filled_by(sample.size(), n => u16(n)).filter(word => not 13 <= word < 85)
  var placement = Placement.new(program, profile), kept = placement.layout
  for move in moves {
    match move {
      :word(n, at) =>
        placement.move_word(loose[n % loose.size], drum.sector_of(at), drum.track_of(at))
      :table(is_short, base) => placement.move_table(program.tables[Int(is_short)], base)
      :table_anywhere(is_short, base) => placement.move_table(program.tables[Int(is_short)], base)
      :keep => {
        placement.keep()
        kept = placement.layout
      }
      :undo => {
        placement.undo()
        expect placement.layout.addresses == kept.addresses
      }
    }

    expect placement.cost == profile.waiting(placement.layout)
    expect placement.rise() == placement.cost - profile.waiting(kept)
    expect samples.tables_are_whole(program, placement.layout)
  }

  expect placement.cost == samples.emulated_waiting(program, placement.layout)
  expect samples.printed(program, placement.layout) == samples.printed_naively(program)
}

test "on a full drum, any two words can trade places, even if they're linked" {
  program = samples.crowded(samples.two_tables(), 0)
  profile = Profile.of(program)
  var placement = Placement.new(program, profile)
  for word in 0..13 {
    for other in 0..88 {
      if placement.is_in_table(u16(other)) { continue }
      placement.move_word(u16(word), other % 64, other / 64)
      expect placement.layout.addresses[word] == other
      expect placement.cost == profile.waiting(placement.layout)
      placement.undo()
    }
  }
}

test "a table slides over its own words, and the words in its way keep their sectors" {
  program = samples.two_tables()
  var placement = Placement.new(program, Profile.of(program))
  placement.move_table(program.tables[0], 5)
  expect placement.layout.addresses[13] == 5 and samples.tables_are_whole(program, placement.layout)
  for word in 0..13 { expect placement.layout.sector_of(u16(word)) == word }
}

test "a table can't run into another, or off the drum" {
  program = samples.two_tables()
  var placement = Placement.new(program, Profile.of(program))
  placement.move_table(program.tables[0], each(u16(14), 84, 4027))
  expect placement.layout.addresses == program.naive_layout().addresses
    and not placement.has_moved()

  placement.move_table(program.tables[0], 4026)
  expect placement.layout.addresses[82] == 4095 and placement.has_moved()
}
