test "the numbers that are drawn ahead are the generator's own, in order" (seed: Int) {
  var draws = Draws.new(seed), rng = random.new(seed)
  for n in 1..300 {
    expect draws.below(n) == rng.below(n) and draws.next() == rng.next()
    if n % 200 > 50 { draws.restock() }  // The ring is sometimes full, and sometimes runs out.
    if n % 3 == 0 {
      expect draws.below_if(true, 24) == rng.below(24)
    } else {
      expect draws.below_if(false, 24) < 24
    }
  }
}

// With this bound, about one draw in 260 is skipped.
test "a draw below a limit skips the same numbers as the generator" {
  var draws = Draws.new(1), rng = random.new(1)
  bound = (1 << 56) - (1 << 48) + (1 << 41)
  for _ in 0..5000 {
    _ = draws.below_if(false, bound)
    expect draws.below(bound) == rng.below(bound)
  }
}
