import random
import ./builder { Builder }
import ./plain_annealer
import ./samples

// Five instructions that each take three word times.
fn chain() -> Program {
  var code = Builder.new()
  code.routine_is("chain")
  start = code.here()
  for _ in 0..4 { code.negate() }
  code.halt()
  code.finish(start)
}

// The chain starts with waits of 0, 2, 0 and 10.
fn sectors_after(first: Word, direction: Direction, distance: Sector, reach: Reach) -> List<Int> {
  program = chain()
  profile = Profile.of(program)
  var placement = Placement.new(program, profile, program.naive_layout())
  for word, sector in [10, 13, 18, 21, 34] {
    _ = placement.try_vacancy(u16(word), sector, _ => true)
  }

  expect placement.try_shove(first, direction, distance, reach, 0, _ => true)

  expect placement.cost == profile.waiting(placement.layout)
  expect placement.matches_its_layout()
  List.filled_by(5, word => placement.layout.sector_of(u16(word)))
}

test "a shove goes on until the slack has used it up" {
  expect sectors_after(0, :later, 2, 9) == [12, 15, 18, 21, 34]
  expect sectors_after(0, :later, 5, 9) == [15, 18, 21, 24, 34]
  expect sectors_after(4, :earlier, 11, 9) == [10, 13, 17, 20, 23]
}

test "a shove carries on past the end of the track" {
  expect sectors_after(3, :earlier, 20, 9) == [56, 59, 62, 1, 34]
}

test "a shove stops at its reach" {
  expect sectors_after(0, :later, 5, 1) == [15, 13, 18, 21, 34]
  expect sectors_after(0, :later, 5, 3) == [15, 18, 21, 21, 34]
}

// The program starts on the first two tracks, so a shove keeps trading with words that it has
// moved.
test "a shove on a crowded drum goes just as the plain one does" {
  program = samples.crowded(samples.tangle(each(1, 2, 3)), each(0, 20, 100))
  profile = Profile.of(program)
  var fast = Placement.new(program, profile, program.naive_layout())
  var plain = plain_annealer.Annealer.new(program, profile, program.naive_layout())
  var rng = random.new(1)
  for _ in 0..200 {
    word = fast.links.movable[rng.below(fast.links.movable.size)]
    (is_later, distance, track) = (rng.chance(0.5), rng.between(1, 63), rng.below(2))
    direction: Direction = if is_later { :later } else { :earlier }
    _ = fast.try_shove(word, direction, distance, longest_shove, track, _ => true)
    plain.shove(word, is_later, distance, longest_shove, track)
    expect fast.cost == plain.cost and fast.layout.addresses == plain.layout.addresses
  }
}

// Here the placement has to take back the swaps that it made to see who's on the track.
test "a refused shove is priced as the plain one is, and leaves no trace" (seed: Int) {
  program = samples.crowded(samples.tangle(seed), each(0, 20))
  profile = Profile.of(program)
  var fast = Placement.new(program, profile, program.naive_layout())
  var plain = plain_annealer.Annealer.new(program, profile, program.naive_layout())
  var rng = random.new(seed)
  for _ in 0..10 {
    word = fast.links.movable[rng.below(fast.links.movable.size)]
    (is_later, distance, track) = (rng.chance(0.5), rng.between(1, 63), rng.below(2))
    direction: Direction = if is_later { :later } else { :earlier }
    (addresses, cost) = (copy fast.layout.addresses, fast.cost)
    var quoted = 0
    is_kept = fast.try_shove(word, direction, distance, longest_shove, track, rise => {
      quoted = rise
      false
    })

    expect not is_kept and fast.cost == cost and fast.layout.addresses == addresses
    expect fast.matches_its_layout()

    _ = fast.try_shove(word, direction, distance, longest_shove, track, _ => true)
    plain.shove(word, is_later, distance, longest_shove, track)
    expect quoted == plain.cost - cost and fast.layout.addresses == plain.layout.addresses
  }
}
