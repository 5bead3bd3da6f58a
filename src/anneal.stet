// Simulated annealing. A move that saves waiting is always kept. One that adds waiting is kept now
// and then, and less often as the temperature falls.
import ./draws { Draws }
import ./drum
import ./layout { Layout }
import ./placement { Placement, longest_shove }
import ./profile { Profile }
import ./program { Program }
import ./race { Rival }

const stage_count = 40

// Temperatures are in word times of waiting. They fall by a steady ratio, and these two are in
// proportion to how often a typical link is taken.
data Schedule { hottest: F64, coldest: F64 }

const from_naive = Schedule { hottest: 20.0, coldest: 0.05 }

// A good sheet would melt at that heat, and the waits that are left to cut are on its rarer links.
const from_sheet = Schedule { hottest: 1.0, coldest: 0.005 }

// This mix was tuned on the almanac. Most moves are of one word, since those are the cheapest.
const moves_per_table_move = 500
const moves_per_shove = 3
const longest_loosening = 24  // sectors

// Stages are numbered from 1, and `cost` is the running cost at the stage's end.
pub data Stage { number: Size, temperature: F64, tried: Size, kept: Size, cost: Int }

// Starts from the sheet's layout if there is one, and otherwise from the naive one. Returns the
// best of the sheet's, the naive one and those that the stages ended with, and the first of them in
// a tie.
pub fn anneal<E>(
  program: Program,
  profile: Profile,
  sheet: Layout?,
  moves: Size,
  seed: Int,
  watch: fn(Stage) fails E,
) -> Rival {
  proved require if sheet is some(given) { program.can_use(given) }
  claim if succeeds {
    result.cost == profile.cost(result.layout)
      and result.cost <= profile.cost(program.naive_layout())
      and program.tables_are_whole(result.layout)
  }

  // It's never slower than the sheet, and moves none of the sheet's words unless it's faster.
  claim if succeeds and sheet is some(given) {
    profile.cost(result.layout) < profile.cost(given) or result.layout == given
  }

  naive = program.naive_layout()
  var annealer = Annealer.new(program, profile, sheet else naive, seed)
  var best = Rival {
    origin: :annealed,
    layout: annealer.placement.layout,
    cost: annealer.placement.cost,
  }

  // A sheet may lose to the naive layout, but an annealed one mustn't.
  naive_cost = profile.waiting(naive)
  if naive_cost < best.cost {
    best = Rival { origin: :annealed, layout: naive, cost: naive_cost }
  }

  Schedule { hottest, coldest } = if sheet is none { from_naive } else { from_sheet }
  scale = typical_count(profile)
  for n in 0..stage_count {
    temperature = scale * hottest * (coldest / hottest).pow(F64(n) / F64(stage_count - 1))
    tried = moves / stage_count + Int(n < moves % stage_count)
    kept = annealer.try_moves(program, temperature, tried)
    cost = annealer.placement.cost
    if cost != profile.waiting(annealer.placement.layout) {
      panic("the running cost differs from a full recalculation")
    }

    if cost < best.cost {
      best = Rival { origin: :annealed, layout: annealer.placement.layout, cost }
    }

    watch(Stage { number: n + 1, temperature, tried, kept, cost })
  }

  best
}

// Returns how often the transition that's being taken at a random moment is taken in all.
fn typical_count(profile: Profile) -> F64 {
  var squares = 0.0, total = 0.0
  for step in profile.transitions {
    squares += F64(step.count) * F64(step.count)
    total += F64(step.count)
  }

  if total == 0.0 { 1.0 } else { squares / total }
}

type Annealer { placement: Placement, draws: Draws }

fn Annealer.new(program: Program, profile: Profile, start: Layout, seed: Int) -> Annealer {
  proved require program.can_use(start)

  Annealer { placement: Placement.new(program, profile, start), draws: Draws.new(seed) }
}

// Returns how many were kept.
fn Annealer.try_moves(edit self, program: Program, temperature: F64, moves: Size) -> Size {
  proved require @placement.links.pieces.are_of(program)
  claim @placement.links == old @placement.links

  // A program of one instruction never waits.
  if @placement.links.movable.is_empty() { return 0 }
  if program.tables.is_empty() { return @move_words(temperature, moves) }

  var kept = 0
  for done in 0..moves by moves_per_table_move {
    table = program.tables[@draws.below(program.tables.size)]
    base = u16(@draws.below(drum.capacity - table.size + 1))
    kept += Int(@placement.try_table(table, base, rise => accepts(edit @draws, rise, temperature)))
    kept += @move_words(temperature, min(moves - done, moves_per_table_move) - 1)
  }

  kept
}

simd fn Annealer.move_words(edit self, temperature: F64, moves: Size) -> Size {
  claim @placement.links == old @placement.links

  var kept = 0
  for _ in 0..moves { kept += Int(@move_a_word(temperature)) }
  kept
}

// The Metropolis rule.
inline fn accepts(edit draws: Draws, rise: Int, temperature: F64) -> Bool {
  rise <= 0 or is_lucky(draws.next(), F64(rise), temperature)
}

// Returns whether a fraction that's made of the top 53 bits is below e^(-rise / temperature).
inline fn is_lucky(bits: u64, rise: F64, temperature: F64) -> Bool {
  // Each leading zero halves the least that the fraction can be, and each 0.7 temperatures more
  // than halves the chance. That settles nearly every case without the exponential.
  zeros = bits.leading_zeros()
  if rise > 0.7 * temperature * F64(zeros + 1) and zeros < 53 { return false }
  F64(bits >> 11).ldexp(-53) < (-rise / temperature).exp()
}

// Tucks a word in right after one that it follows, or right before one that it leads to. If it's
// there already, it loosens the word by a few sectors. Returns whether the move was kept.
inline fn Annealer.move_a_word(edit self, temperature: F64) -> Bool {
  word = @placement.links.movable[@draws.below(@placement.links.movable.size)]
  (wait, is_inward) = @placement.pick_link(word, count => @draws.below(count))
  from = @placement.sector_of(word)
  sign = 2 * Int(is_inward) - 1

  // Whether it's tucked in can't be predicted, so a mask chooses the distance and not a branch.
  is_tucked_in = wait == 0
  loosening = 1 + @draws.below_if(is_tucked_in, longest_loosening)
  distance = drum.wrap(-wait) | (loosening & -Int(is_tucked_in))
  is_shove = @draws.below(moves_per_shove) == 0
  track = @draws.below(drum.tracks)
  @draws.restock()

  to = drum.wrap(from + sign * distance)
  if not is_shove and @placement.has_room(to) {
    return @placement.try_vacancy(word, to, rise => accepts(edit @draws, rise, temperature))
  }

  // Each direction gets its own copy of the shove's loop.
  reach = if is_shove { longest_shove } else { 1 }
  if is_inward {
    @placement.try_shove(word, :later, distance, reach, track, rise => {
      accepts(edit @draws, rise, temperature)
    })
  } else {
    @placement.try_shove(word, :earlier, distance, reach, track, rise => {
      accepts(edit @draws, rise, temperature)
    })
  }
}
