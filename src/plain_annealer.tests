// The annealer as it was before it was tuned. It makes each move on the layout itself, and prices
// it link by link. The fast one has to make the same moves from the same seed, so the two share
// nothing but the layout and the profile, and mustn't.
import random { Rng }
import ./drum { Address, Sector, Track, capacity }
import ./layout { Layout }
import ./profile { Profile }
import ./program { Program, Table, Word }

// `stages` has how many moves each stage kept, and the cost that it ended with.
pub data Outcome { stages: List<(Int, Int)>, addresses: List<Address>, cost: Int }

pub fn anneal(
  program: Program,
  profile: Profile,
  sheet: Layout?,
  moves: Size,
  seed: Int,
) -> Outcome {
  var squares = 0.0, total = 0.0
  for step in profile.transitions {
    squares += F64(step.count) * F64(step.count)
    total += F64(step.count)
  }

  scale = if total == 0.0 { 1.0 } else { squares / total }
  (hottest, coldest) = if sheet is none { (20.0, 0.05) } else { (1.0, 0.005) }
  naive = program.naive_layout()
  var annealer = Annealer.new(program, profile, sheet else naive), rng = random.new(seed)
  var best = Outcome { stages: [], addresses: annealer.layout.addresses, cost: annealer.cost }
  for n in 0..40 {
    temperature = scale * hottest * (coldest / hottest).pow(F64(n) / 39.0)
    kept = annealer.try_moves(edit rng, program, temperature, moves / 40 + Int(n < moves % 40))
    best.stages.push((kept, annealer.cost))
    if annealer.cost < best.cost {
      best.addresses = annealer.layout.addresses
      best.cost = annealer.cost
    }
  }

  if best.cost <= profile.waiting(naive) { return best }
  Outcome { stages: best.stages, addresses: naive.addresses, cost: profile.waiting(naive) }
}

data Link { other: Word, lead: Int, count: Int }

// A table's links are all on its first word. `swaps` has those of the move that's being tried.
pub type Annealer {
  pub readonly layout: Layout,
  pub readonly cost: Int,
  inward: List<List<Link>>,
  outward: List<List<Link>>,
  is_in_table: List<Bool>,
  movable: List<Word>,
  swaps: List<(Address, Address)> = [],
}

pub fn Annealer.new(program: Program, profile: Profile, layout: Layout) -> Annealer {
  words: List<Word> = List.filled_by(capacity, word => u16(word))
  var piece_of = copy words, is_in_table = List.filled(capacity, false)
  for table in program.tables {
    piece_of[table.first..table.first + table.size].fill(table.first)
    is_in_table[table.first..table.first + table.size].fill(true)
  }

  var counts = Map<(Word, Word, Int), Int>()
  for step in profile.transitions {
    (from, to) = (piece_of[step.from], piece_of[step.to])
    lead = (Int(step.from - from) + step.gap - (step.to - to)).floor_mod(drum.sectors)
    if from != to { counts.get_or_insert((from, to, lead), 0) += step.count }
  }

  var inward = List.filled(capacity, List<Link>()), outward = List.filled(capacity, List<Link>())
  for (from, to, lead), count in counts {
    inward[to].push(Link { other: from, lead, count })
    outward[from].push(Link { other: to, lead, count })
  }

  movable = words.filter(word => {
    inward[word].size + outward[word].size > 0 and not is_in_table[word]
  })

  Annealer { layout, cost: profile.waiting(layout), inward, outward, is_in_table, movable }
}

fn Annealer.try_moves(
  edit self,
  edit rng: Rng,
  program: Program,
  temperature: F64,
  moves: Size,
) -> Size {
  if @movable.is_empty() { return 0 }

  var kept = 0
  for n in 0..moves {
    cost_before = @cost
    @swaps.clear()
    if n % 500 == 0 and rng.choice(program.tables) is some(table) {
      @move_table(table, u16(rng.below(capacity - table.size + 1)))
    } else {
      @move_a_word(edit rng)
    }

    rise = @cost - cost_before
    if not @swaps.is_empty() and (rise <= 0 or rng.float() < (-F64(rise) / temperature).exp()) {
      kept += 1
    } else {
      while @swaps.pop() is some((a, b)) { @layout.swap(a, b) }
      @cost = cost_before
    }
  }

  kept
}

fn Annealer.move_a_word(edit self, edit rng: Rng) {
  word = @movable[rng.below(@movable.size)]
  from = @layout.sector_of(word)
  (inward_count, outward_count) = (@inward[word].size, @outward[word].size)
  pick = rng.below(inward_count + outward_count)
  is_later = pick < inward_count
  wait = if is_later {
    @wait_before(from, @inward[word][pick])
  } else {
    @wait_after(from, @outward[word][pick - inward_count])
  }

  distance = if wait > 0 { drum.sectors - wait } else { rng.between(1, 24) }
  reach = if rng.below(3) == 0 { 24 } else { 1 }
  @shove(word, is_later, distance, reach, rng.below(drum.tracks))
}

pub fn Annealer.shove(
  edit self,
  first: Word,
  is_later: Bool,
  distance: Int,
  reach: Size,
  track: Track,
) {
  var queue: List<Word> = [first], distances: List<Int> = [distance], moved = 0
  while moved < min(queue.size, reach) {
    (word, by) = (queue[moved], distances[moved])
    from = @layout.sector_of(word)
    for link in if is_later { @outward[word][..] } else { @inward[word][..] } {
      left = by - if is_later { @wait_after(from, link) } else { @wait_before(from, link) }
      if left <= 0 or @is_in_table[link.other] { continue }
      if queue.find(link.other) is some(at) {
        distances[at] = max(distances[at], left)
      } else {
        queue.push(link.other)
        distances.push(left)
      }
    }

    @move_word(word, (if is_later { from + by } else { from - by }).floor_mod(drum.sectors), track)
    moved += 1
  }
}

fn Annealer.move_word(edit self, word: Word, sector: Sector, track: Track) {
  target = @layout.vacancy(sector) else drum.address(track, sector)
  if not @is_in_table[@layout.occupants[target]] { @trade(@layout.addresses[word], target) }
}

fn Annealer.move_table(edit self, table: Table, base: Address) {
  origin = @layout.addresses[table.first]
  is_blocked = @layout.occupants[base..base + table.size].any(word => {
    @is_in_table[word] and not table.first <= word < table.first + table.size
  })

  if is_blocked or base == origin { return }

  for step in 0..table.size {
    entry = u16(if base < origin { step } else { table.size - 1 - step })
    target = base + entry
    if not @layout.is_blank(@layout.occupants[target]) {
      if @layout.vacancy(drum.sector_of(target)) is some(vacancy) { @trade(target, vacancy) }
    }

    @trade(origin + entry, target)
  }
}

// Prices the two words as if both sat in sector b in between, since they may be linked.
fn Annealer.trade(edit self, a: Address, b: Address) {
  (first, second) = (@layout.occupants[a], @layout.occupants[b])
  (sector_a, sector_b) = (drum.sector_of(a), drum.sector_of(b))
  @cost += @waiting(first, sector_b) - @waiting(first, sector_a)
  @layout.swap(a, b)
  @swaps.push((a, b))
  @cost += @waiting(second, sector_a) - @waiting(second, sector_b)
}

// Returns all the waiting on either side of a piece, if it were in this sector.
fn Annealer.waiting(self, piece: Word, sector: Sector) -> Int {
  @inward[piece].sum(link => link.count * @wait_before(sector, link))
    + @outward[piece].sum(link => link.count * @wait_after(sector, link))
}

fn Annealer.wait_before(self, sector: Sector, inward: Link) -> Int {
  (sector - @layout.sector_of(inward.other) - inward.lead).floor_mod(drum.sectors)
}

fn Annealer.wait_after(self, sector: Sector, outward: Link) -> Int {
  (@layout.sector_of(outward.other) - sector - outward.lead).floor_mod(drum.sectors)
}
