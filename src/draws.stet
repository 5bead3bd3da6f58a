// The numbers that `random.Rng` gives for a seed, drawn a batch ahead. The generator's state then
// stays out of the annealer's loop, and a number can be looked at before it's known to be wanted.
import hint
import random { Rng }

const batch_size = 256

// The batch's numbers from `used` on are the next ones.
pub type Draws { rng: Rng, batch: [u64; batch_size], used: Size } where used <= batch_size

pub fn Draws.new(seed: Int) -> Draws {
  Draws { rng: random.new(seed), batch: [0; batch_size], used: batch_size }
}

// Returns 64 random bits.
pub inline fn Draws.next(edit self) -> u64 {
  bits = @peek()
  @used += 1
  bits
}

// Returns a number from 0 to `n - 1`, each equally likely.
pub inline fn Draws.below(edit self, n: Size) -> Size {
  require n >= 1

  @below_if(true, n)
}

// Like `below`, with no branch on `is_wanted`. A number that isn't wanted is left for the next
// call.
pub inline fn Draws.below_if(edit self, is_wanted: Bool, n: Size) -> Size {
  require n >= 1

  var bits = @peek()
  if bits *% u64(n) < u64(n) and is_wanted {
    hint.cold_path()
    bits = @peek_unbiased(u64(n))
  }

  @used += Int(is_wanted)
  Int(bits.mul_high(u64(n)))
}

inline fn Draws.peek(edit self) -> u64 {
  if @used == batch_size {
    hint.cold_path()
    @refill()
  }

  @batch[@used]
}

// Skips the few draws that would make some numbers below `n` likelier than others.
fn Draws.peek_unbiased(edit self, n: u64) -> u64 {
  require n >= 1

  while @peek() *% n < (0 -% n) % n { @used += 1 }
  @peek()
}

simd fn Draws.refill(edit self) {
  var rng = @rng
  for edit bits in @batch { bits = rng.next() }
  @rng = rng
  @used = 0
}
