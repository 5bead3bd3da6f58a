// A layout that's being improved, with its running cost. Moves are tried out in place, and are
// then kept or undone together.
import ./drum { Address, Sector, Track, capacity }
import ./layout { Layout }
import ./links { Links }
import ./profile { Profile }
import ./program { Program, Table, Word }

// `cost` is the word times that a run would spend waiting. `swaps` lists those that have been made
// since the last `keep`, when the cost was `kept_cost`.
pub type Placement {
  pub readonly layout: Layout,
  pub readonly links: Links,
  pub readonly cost: Int,
  kept_cost: Int,
  swaps: List<(Address, Address)>,
  is_table_word: List<Bool>,
} where is_table_word.size == capacity

// Starts from the naive layout.
pub fn Placement.new(program: Program, profile: Profile) -> Placement {
  var is_table_word = List.filled(capacity, false)
  for table in program.tables {
    is_table_word[table.first..table.first + table.size].fill(true)
  }

  layout = program.naive_layout()
  cost = profile.waiting(layout)
  Placement {
    layout,
    links: Links.new(program, profile),
    cost,
    kept_cost: cost,
    swaps: [],
    is_table_word,
  }
}

pub inline fn Placement.is_in_table(self, word: Word) -> Bool { @is_table_word[word] }

// Returns how much the moves since the last `keep` have added to the cost.
pub inline fn Placement.rise(self) -> Int { @cost - @kept_cost }

// A move that was blocked leaves nothing to keep.
pub inline fn Placement.has_moved(self) -> Bool { not @swaps.is_empty() }

pub inline fn Placement.keep(edit self) {
  @kept_cost = @cost
  @swaps.clear()
}

pub inline fn Placement.undo(edit self) {
  while @swaps.pop() is some((a, b)) { @layout.swap(a, b) }
  @cost = @kept_cost
}

// Moves a word to a vacancy in a sector. If the sector is full, it trades places with the word on
// the given track, or stays where it is if that word is in a table.
pub inline fn Placement.move_word(edit self, word: Word, sector: Sector, track: Track) {
  require not @is_in_table(word)

  target = @layout.vacancy(sector) else drum.address(track, sector)
  displaced = @layout.occupants[target]
  if @is_in_table(displaced) { return }

  origin = @layout.addresses[word]
  if @layout.is_blank(displaced) {
    @cost += @links.price(@layout, word, drum.sector_of(origin), sector)
    @swap(origin, target)
  } else {
    @trade(origin, target)
  }
}

// Moves a table so that it starts at `base`. It stays where it is if it would run into another
// table or off the drum. A word that's in the way keeps its sector if there's room on another
// track.
pub fn Placement.move_table(edit self, table: Table, base: Address) {
  if not @has_room(table, base) { return }

  origin = @layout.addresses[table.first]
  for step in 0..table.size {
    // Where the two spans overlap, an entry has to leave before another takes its place.
    entry = u16(if base < origin { step } else { table.size - 1 - step })
    target = base + entry
    if target == origin + entry { return }

    if not @layout.is_blank(@layout.occupants[target]) {
      if @layout.vacancy(drum.sector_of(target)) is some(vacancy) { @swap(target, vacancy) }
    }

    @trade(origin + entry, target)
  }
}

fn Placement.has_room(self, table: Table, base: Address) -> Bool {
  base + table.size <= capacity and @layout.occupants[base..base + table.size].all(word => {
    not @is_in_table(word) or table.first <= word < table.first + table.size
  })
}

// Swaps any two words. A table's links are all on its first word, so the others cost nothing.
fn Placement.trade(edit self, a: Address, b: Address) {
  (first, second) = (@layout.occupants[a], @layout.occupants[b])
  (sector_a, sector_b) = (drum.sector_of(a), drum.sector_of(b))

  // Price them as if both sat in sector b in between, since they may be linked to each other.
  @cost += @links.price(@layout, first, sector_a, sector_b)
  @swap(a, b)
  @cost += @links.price(@layout, second, sector_b, sector_a)
}

inline fn Placement.swap(edit self, a: Address, b: Address) {
  @layout.swap(a, b)
  @swaps.push((a, b))
}
