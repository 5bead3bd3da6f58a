// Simulated annealing. A move that saves waiting is always kept. One that adds waiting is kept now
// and then, and less often as the temperature falls.
import random { Rng }
import ./drum { Sector }
import ./layout { Layout }
import ./placement { Placement }
import ./profile { Profile }
import ./program { Program, Word }

const stage_count = 40

// Temperatures are in word times of waiting. They fall by a steady ratio, and these two are in
// proportion to how often a typical link is taken.
const hottest = 8.0
const coldest = 0.01

// A table's move costs as much as hundreds of others.
const moves_per_table_move = 2000

// `cost` is the running cost at the stage's end.
pub data Stage { temperature: F64, tried: Size, kept: Size, cost: Int }
pub data Annealed { layout: Layout, cost: Int, stages: List<Stage> }

// Returns the best layout that any stage ended with, or the naive one if that's better.
pub fn anneal(program: Program, profile: Profile, moves: Size, seed: Int) -> Annealed {
  var annealer = Annealer.new(program, profile, seed)
  var best = Annealed {
    layout: annealer.placement.layout,
    cost: annealer.placement.cost,
    stages: [],
  }

  scale = typical_count(profile)
  for n in 0..stage_count {
    temperature = scale * hottest * (coldest / hottest).pow(F64(n) / F64(stage_count - 1))
    share = moves / stage_count + Int(n < moves % stage_count)
    stage = annealer.run_stage(program, temperature, share)
    if stage.cost != profile.waiting(annealer.placement.layout) {
      panic("the running cost differs from a full recalculation")
    }

    best.stages.push(stage)
    if stage.cost < best.cost {
      (best.layout, best.cost) = (annealer.placement.layout, stage.cost)
    }
  }

  best
}

// Returns how often the transition that's being taken at a random moment is taken in all.
fn typical_count(profile: Profile) -> F64 {
  var squares = 0.0, total = 0.0
  for step in profile.transitions {
    squares += F64(step.count) * F64(step.count)
    total += F64(step.count)
  }

  if total == 0.0 { 1.0 } else { squares / total }
}

// `movable` has the words that are worth moving by themselves: those that the run used, and that
// aren't in tables.
type Annealer { placement: Placement, movable: List<Word>, rng: Rng }

fn Annealer.new(program: Program, profile: Profile, seed: Int) -> Annealer {
  placement = Placement.new(program, profile)
  words: List<Word> = List.filled_by(program.size(), word => u16(word))
  movable = words.filter(word => {
    link_count = placement.links.inward(word).size + placement.links.outward(word).size
    link_count > 0 and not placement.is_in_table(word)
  })

  Annealer { placement, movable, rng: random.new(seed) }
}

fn Annealer.run_stage(edit self, program: Program, temperature: F64, moves: Size) -> Stage {
  // A program of one instruction never waits.
  if @movable.is_empty() {
    return Stage { temperature, tried: 0, kept: 0, cost: @placement.cost }
  }

  var kept = 0
  for n in 0..moves {
    if n % moves_per_table_move == 0 and @rng.choice(program.tables) is some(table) {
      @placement.move_table(table, u16(@rng.below(drum.capacity - table.size + 1)))
    } else {
      @move_a_word()
    }

    if @accepts(@placement.rise(), temperature) {
      @placement.keep()
      kept += 1
    } else {
      @placement.undo()
    }
  }

  Stage { temperature, tried: moves, kept, cost: @placement.cost }
}

// The Metropolis rule.
inline fn Annealer.accepts(edit self, rise: Int, temperature: F64) -> Bool {
  rise <= 0 or @rng.float() < (-F64(rise) / temperature).exp()
}

// Tucks a word in right after one that it follows, or right before one that it leads to.
inline fn Annealer.move_a_word(edit self) {
  word = @movable[@rng.below(@movable.size)]
  inward = @placement.links.inward(word)
  outward = @placement.links.outward(word)
  pick = @rng.below(inward.size + outward.size)
  sector = if pick < inward.size {
    inward[pick].earliest(@placement.layout)
  } else {
    outward[pick - inward.size].latest(@placement.layout)
  }

  @placement.move_word(word, sector, @rng.below(drum.tracks))
}
