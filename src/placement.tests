import ./samples

// These are drawn from the first three tracks, where the program starts, so that moves collide.
type Near = u16 where it < 192

type Move =
  | word(u8, Near)
  | shove(u8, Direction, Near)
  | table(Bool, Near)
  | table_anywhere(Bool, Address)

// Each is kept if its Bool is true.
type Moves = List<(Move, Bool)> where it.size <= 40

// Moves a word as the annealer does, to a vacancy or else by a trade.
fn Placement.try_word(edit self, word: Word, at: Address, accepts: fn(Int) -> Bool) -> Bool {
  sector = drum.sector_of(at)
  if @has_room(sector) { return @try_vacancy(word, sector, accepts) }
  @try_shove(word, :later, drum.wait(@sector_of(word), sector), 1, drum.track_of(at), accepts)
}

fn Placement.matches_its_layout(self) -> Bool {
  words = @layout.word_count
  @swaps.is_empty()
    and @spots[..words] == @layout.addresses[..words].map(at => u8(at % 64))
    and @shove.distances[..words].all(distance => distance == 0)
    and @room[..] == List.filled_by(64, sector => u8(@layout.vacancy_count(sector)))
}

test "after any moves, the running cost is right and the program still works" (
  moves: Moves,
  seed: Int,
) {
  sample = samples.two_tables()
  program = each(sample, samples.crowded(sample, 0), samples.crowded(sample, 30))
  profile = Profile.of(program)
  loose = List.filled_by(sample.size(), n => u16(n)).filter(word => not 13 <= word < 85)
  start = each(program.naive_layout(), samples.shuffled_with_tables(program, seed))
  var placement = Placement.new(program, profile, start)
  for (move, is_wanted) in moves {
    before = copy placement.layout
    var quoted: Int? = none
    is_kept = placement.try_move(program, loose, move, rise => {
      quoted = rise
      is_wanted
    })

    expect is_kept == (is_wanted and quoted is not none)
    if is_kept {
      expect quoted == placement.cost - profile.waiting(before)
    } else {
      expect placement.layout.addresses == before.addresses
    }

    expect placement.cost == profile.waiting(placement.layout)
    expect placement.matches_its_layout()
    expect samples.tables_are_whole(program, placement.layout)
  }

  expect placement.cost == samples.emulated_waiting(program, placement.layout)
  expect samples.printed(program, placement.layout) == samples.printed_naively(program)
}

fn Placement.try_move(
  edit self,
  program: Program,
  loose: [u16],
  move: Move,
  accepts: fn(Int) -> Bool,
) -> Bool {
  match move {
    :word(n, at) => @try_word(loose[n % loose.size], at, accepts)
    :shove(n, direction, at) =>
      @try_shove(loose[n % loose.size], direction, 1 + at % 63, 24, drum.track_of(at), accepts)
    :table(is_short, base) => @try_table(program.tables[Int(is_short)], base, accepts)
    :table_anywhere(is_short, base) => @try_table(program.tables[Int(is_short)], base, accepts)
  }
}

test "on a full drum, any two words can trade places, even if they're linked" {
  program = samples.crowded(samples.two_tables(), 0)
  profile = Profile.of(program)
  start = Placement.new(program, profile, program.naive_layout())
  for word in 0..13 {
    for other in 0..88 {
      if start.is_table_word[other] { continue }
      var placement = copy start
      _ = placement.try_word(u16(word), u16(other), _ => true)
      expect placement.layout.addresses[word] == other
      expect placement.cost == profile.waiting(placement.layout)
    }
  }
}

test "a table slides over its own words, and the words in its way keep their sectors" {
  program = samples.two_tables()
  var placement = Placement.new(program, Profile.of(program), program.naive_layout())
  expect placement.try_table(program.tables[0], 5, _ => true)
  expect placement.layout.addresses[13] == 5 and samples.tables_are_whole(program, placement.layout)
  for word in 0..13 { expect placement.layout.sector_of(u16(word)) == word }
}

test "a table can't run into another, or off the drum" {
  program = samples.two_tables()
  var placement = Placement.new(program, Profile.of(program), program.naive_layout())
  expect not placement.try_table(program.tables[0], each(u16(14), 84, 4027), _ => true)
  expect placement.layout.addresses == program.naive_layout().addresses

  expect placement.try_table(program.tables[0], 4026, _ => true)
  expect placement.layout.addresses[82] == 4095
}
