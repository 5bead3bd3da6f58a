// The numbers that `random.Rng` gives for a seed, drawn ahead of their use. Nothing then waits for
// the generator, and a number can be looked at before it's known to be wanted.
import random { Rng }

spec data DrawCount { count: Int }

// `used` and `drawn` count round the ring, and the next numbers lie between them.
pub type Draws { rng: Rng, ring: [u64; 256], used: u8 = 0, drawn: u8 = 0 }

// Returns the generator's next number, and what it's like afterward.
fn advanced(rng: Rng) -> (u64, Rng) {
  var after = rng
  (after.next(), after)
}

// The number that a generator gives after it has given `n` others.
spec fn nth_number(rng: Rng, n: Int) -> u64 {
  decreases n

  if n <= 0 { advanced(rng).0 } else { nth_number(advanced(rng).1, n - 1) }
}

// The same, of the numbers in the ring and then the generator's.
spec fn Draws.upcoming(self, n: Int) -> u64 {
  stock = Int(@drawn -% @used)
  if n < stock { @ring[(@used + n).floor_mod(256)] } else { nth_number(@rng, n - stock) }
}

// So many numbers have been used, and no other was lost, repeated or put out of order.
spec fn Draws.is_after(self, before: Draws, count: Int) -> Bool {
  every k: DrawCount {
    k.count < 0 or @upcoming(k.count) == before.upcoming(k.count + count)
  }
}

pub fn Draws.new(seed: Int) -> Draws {
  claim every n: Size { result.upcoming(n) == nth_number(random.new(seed), n) }

  Draws { rng: random.new(seed), ring: [0; 256] }
}

// Draws five more numbers, which is about what a move uses, if there's room for them. That's nearly
// free where the processor is waiting for something else.
pub inline fn Draws.restock(edit self) {
  claim @is_after(old self, 0)

  if @drawn -% @used <= 250 { @draw(5) }
}

// Returns 64 random bits.
pub inline fn Draws.next(edit self) -> u64 {
  claim result == (old self).upcoming(0) and @is_after(old self, 1)

  at = @used
  bits = @peek(at)
  @used = at +% 1

  bits
}

// Returns a number from 0 to `n - 1`, each equally likely.
pub inline fn Draws.below(edit self, n: Size) -> Size {
  require n >= 1

  @below_if(true, n)
}

// Like `below`, with no branch on `is_wanted`. A number that isn't wanted is left for next time.
pub inline fn Draws.below_if(edit self, is_wanted: Bool, n: Size) -> Size {
  require n >= 1

  var at = @used
  var bits = @peek(at)
  if bits *% u64(n) < u64(n) and is_wanted {
    at = @skip_biased(u64(n))
    bits = @ring[at]
  }

  @used = at +% u8(Int(is_wanted))
  Int(bits.mul_high(u64(n)))
}

// Takes `used` as `at`, which keeps it in a register from one draw to the next.
inline fn Draws.peek(edit self, at: u8) -> u64 {
  proved require at == @used
  claim result == @upcoming(0) and @is_after(old self, 0)
  claim @used == old @used and @used != @drawn

  if at == @drawn { @refill() }

  @ring[at]
}

// Skips the few draws that would make some numbers below `n` likelier than others, and returns
// where the next one is.
fn Draws.skip_biased(edit self, n: u64) -> u8 {
  require n >= 1

  while @peek(@used) *% n < (0 -% n) % n { @used = @used +% 1 }
  @used
}

simd fn Draws.refill(edit self) {
  proved require @used == @drawn
  claim @is_after(old self, 0) and @used == old @used and @used != @drawn

  @draw(128)
}

inline fn Draws.draw(edit self, count: u8) {
  // No number is overwritten before it's used.
  proved require Int(@drawn -% @used) + count < 256
  claim @is_after(old self, 0) and @used == old @used and @drawn == old @drawn +% count

  var rng = @rng
  start = @drawn
  for n in 0..count {
    invariant every k in 0..Int(start -% @used) + n {
      @ring[(@used + k).floor_mod(256)] == (old self).upcoming(k)
    }

    invariant every k: DrawCount {
      k.count < 0 or nth_number(rng, k.count) == nth_number(@rng, n + k.count)
    }

    spec before = rng
    @ring[start +% u8(n)] = rng.next()
    prove every k: DrawCount {
      k.count < 0 or nth_number(rng, k.count) == nth_number(@rng, n + 1 + k.count)
    } by {
      prove k.count < 0
        or nth_number(before, DrawCount { count: k.count + 1 }.count)
          == nth_number(@rng, n + k.count + 1)
    }
  }

  @drawn = start +% count
  @rng = rng
}
