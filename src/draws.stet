// The numbers that `random.Rng` gives for a seed, drawn ahead of their use. Nothing then waits for
// the generator, and a number can be looked at before it's known to be wanted.
import random { Rng }

// `used` and `drawn` count round the ring, and the next numbers lie between them.
pub type Draws { rng: Rng, ring: [u64; 256], used: u8 = 0, drawn: u8 = 0 }

pub fn Draws.new(seed: Int) -> Draws { Draws { rng: random.new(seed), ring: [0; 256] } }

// Draws five more numbers, which is about what a move uses, if there's room for them. That's nearly
// free where the processor is waiting for something else.
pub inline fn Draws.restock(edit self) {
  if @drawn -% @used <= 250 { @draw(5) }
}

// Returns 64 random bits.
pub inline fn Draws.next(edit self) -> u64 {
  at = @used
  bits = @peek(at)
  @used = at +% 1
  bits
}

// Returns a number from 0 to `n - 1`, each equally likely.
pub inline fn Draws.below(edit self, n: Size) -> Size {
  require n >= 1

  @below_if(true, n)
}

// Like `below`, with no branch on `is_wanted`. A number that isn't wanted is left for next time.
pub inline fn Draws.below_if(edit self, is_wanted: Bool, n: Size) -> Size {
  require n >= 1

  var at = @used
  var bits = @peek(at)
  if bits *% u64(n) < u64(n) and is_wanted {
    at = @skip_biased(u64(n))
    bits = @ring[at]
  }

  @used = at +% u8(Int(is_wanted))
  Int(bits.mul_high(u64(n)))
}

// Takes `used` as `at`, which keeps it in a register from one draw to the next.
inline fn Draws.peek(edit self, at: u8) -> u64 {
  if at == @drawn { @refill() }

  @ring[at]
}

// Skips the few draws that would make some numbers below `n` likelier than others, and returns
// where the next one is.
fn Draws.skip_biased(edit self, n: u64) -> u8 {
  require n >= 1

  while @peek(@used) *% n < (0 -% n) % n { @used = @used +% 1 }
  @used
}

simd fn Draws.refill(edit self) { @draw(128) }

inline fn Draws.draw(edit self, count: u8) {
  var rng = @rng
  start = @drawn
  for n in 0..count { @ring[start +% u8(n)] = rng.next() }
  @drawn = start +% count
  @rng = rng
}
