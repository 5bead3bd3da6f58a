// Simulated annealing. A move that saves waiting is always kept. One that adds waiting is kept now
// and then, and less often as the temperature falls.
import random { Rng }
import ./drum
import ./layout { Layout }
import ./placement { Placement }
import ./profile { Profile }
import ./program { Program, Word }
import ./shove { Direction, Shover }

const stage_count = 40

// Temperatures are in word times of waiting. They fall by a steady ratio, and these two are in
// proportion to how often a typical link is taken.
const hottest = 20.0
const coldest = 0.05

// This mix was tuned on the almanac. Most moves are of one word, since those are the cheapest.
const moves_per_table_move = 500
const moves_per_shove = 3
const longest_shove = 24      // words
const longest_loosening = 24  // sectors

// Stages are numbered from 1, and `cost` is the running cost at the stage's end.
pub data Stage { number: Size, temperature: F64, tried: Size, kept: Size, cost: Int }
pub data Annealed { layout: Layout, cost: Int }

// Returns the best layout that any stage ended with, or the naive one if that's better.
pub fn anneal<E>(
  program: Program,
  profile: Profile,
  moves: Size,
  seed: Int,
  watch: fn(Stage) fails E,
) -> Annealed {
  var annealer = Annealer.new(program, profile, seed)
  var best = Annealed { layout: annealer.placement.layout, cost: annealer.placement.cost }
  scale = typical_count(profile)
  for n in 0..stage_count {
    temperature = scale * hottest * (coldest / hottest).pow(F64(n) / F64(stage_count - 1))
    tried = moves / stage_count + Int(n < moves % stage_count)
    kept = annealer.try_moves(program, temperature, tried)
    cost = annealer.placement.cost
    if cost != profile.waiting(annealer.placement.layout) {
      panic("the running cost differs from a full recalculation")
    }

    if cost < best.cost { best = Annealed { layout: annealer.placement.layout, cost } }
    watch(Stage { number: n + 1, temperature, tried, kept, cost })
  }

  best
}

// Returns how often the transition that's being taken at a random moment is taken in all.
fn typical_count(profile: Profile) -> F64 {
  var squares = 0.0, total = 0.0
  for step in profile.transitions {
    squares += F64(step.count) * F64(step.count)
    total += F64(step.count)
  }

  if total == 0.0 { 1.0 } else { squares / total }
}

// `movable` has the words that are worth moving by themselves: those that the run used, and that
// aren't in tables.
type Annealer { placement: Placement, movable: List<Word>, shover: Shover, rng: Rng }

fn Annealer.new(program: Program, profile: Profile, seed: Int) -> Annealer {
  placement = Placement.new(program, profile)
  words: List<Word> = List.filled_by(program.size(), word => u16(word))
  movable = words.filter(word => {
    link_count = placement.links.inward(word).size + placement.links.outward(word).size
    link_count > 0 and not placement.is_in_table(word)
  })

  Annealer { placement, movable, shover: Shover.new(), rng: random.new(seed) }
}

// Returns how many were kept.
fn Annealer.try_moves(edit self, program: Program, temperature: F64, moves: Size) -> Size {
  // A program of one instruction never waits.
  if @movable.is_empty() { return 0 }

  var kept = 0
  for n in 0..moves {
    if n % moves_per_table_move == 0 and @rng.choice(program.tables) is some(table) {
      @placement.move_table(table, u16(@rng.below(drum.capacity - table.size + 1)))
    } else {
      @move_a_word()
    }

    if @placement.has_moved() and @accepts(@placement.rise(), temperature) {
      @placement.keep()
      kept += 1
    } else {
      @placement.undo()
    }
  }

  kept
}

// The Metropolis rule.
inline fn Annealer.accepts(edit self, rise: Int, temperature: F64) -> Bool {
  rise <= 0 or @rng.float() < (-F64(rise) / temperature).exp()
}

// Tucks a word in right after one that it follows, or right before one that it leads to. If it's
// there already, it loosens the word by a few sectors.
inline fn Annealer.move_a_word(edit self) {
  word = @movable[@rng.below(@movable.size)]
  from = @placement.layout.sector_of(word)
  inward = @placement.links.inward(word)
  outward = @placement.links.outward(word)
  pick = @rng.below(inward.size + outward.size)
  (direction, to_tuck_in) = if pick < inward.size {
    (Direction.later, drum.wait(from, inward[pick].earliest(@placement.layout)))
  } else {
    (Direction.earlier, drum.wait(outward[pick - inward.size].latest(@placement.layout), from))
  }

  distance = if to_tuck_in > 0 { to_tuck_in } else { @rng.between(1, longest_loosening) }
  reach = if @rng.below(moves_per_shove) == 0 { longest_shove } else { 1 }
  @shover.shove(edit @placement, word, direction, distance, reach, @rng.below(drum.tracks))
}
