// A layout that's being improved, with its running cost.
//
// Two moves in three are turned down, and only a word's sector affects the cost. So a move is tried
// on `spots` and `room`, and the layout, which also has the tracks, follows if the move is kept.
part shove

import ./drum { Address, Sector, Track, capacity }
import ./layout { Layout }
import ./links { Links, Passage, SmallSector, Spots }
import ./pieces { Pieces }
import ./profile { Profile }
import ./program { Program, Table, Word }

// `cost` is the word times that a run would spend waiting. `room` counts each sector's vacancies.
// `swaps` has those that the move that's being tried has made in the layout. A blank word has no
// links, so its spot isn't kept up.
pub type Placement {
  pub readonly layout: Layout,
  pub readonly links: Links,
  pub readonly cost: Int,
  spots: Spots,
  room: [u8; drum.sectors],
  swaps: List<(Address, Address)> = [],
  is_table_word: [Bool; capacity],
  shove: Shove,
}

// Starts from the naive layout.
pub fn Placement.new(program: Program, profile: Profile) -> Placement {
  layout = program.naive_layout()
  var placement = Placement {
    layout,
    links: Links.new(Pieces.of(program), profile),
    cost: profile.waiting(layout),
    spots: [0; capacity],
    room: [0; drum.sectors],
    is_table_word: [false; capacity],
    shove: Shove {},
  }

  for table in program.tables {
    placement.is_table_word[table.first..table.first + table.size].fill(true)
  }

  for word in 0..capacity { placement.reset_spot(u16(word)) }
  placement.count_room()
  placement
}

pub inline fn Placement.sector_of(self, word: Word) -> Sector { @spots[word] }

pub inline fn Placement.has_room(self, sector: Sector) -> Bool { @room[sector] > 0 }

pub inline fn Placement.pick_link(self, word: Word, choose: fn(Size) -> Size) -> (Sector, Bool) {
  @links.pick(@spots, word, choose)
}

// Tries a word in a vacancy, and returns whether `accepts` let it stay. That's given how much the
// move would add to the cost.
pub inline fn Placement.try_vacancy(
  edit self,
  word: Word,
  to: Sector,
  accepts: fn(Int) -> Bool,
) -> Bool {
  from = @sector_of(word)
  rise = @price(word, from, to)
  if not accepts(rise) { return false }

  @cost += rise
  @layout.swap(@layout.addresses[word], @layout.vacancy(to) else panic("the sector has room"))
  @spots[word] = u8(to)
  @room[to] -= 1
  @room[from] += 1
  true
}

// Tries a table at `base`, unless it would run into another table or off the drum. A word that's in
// the way keeps its sector if there's room on another track.
pub fn Placement.try_table(
  edit self,
  table: Table,
  base: Address,
  accepts: fn(Int) -> Bool,
) -> Bool {
  origin = @layout.addresses[table.first]
  if base == origin or not @would_fit(table, base) { return false }

  var rise = 0
  for step in 0..table.size {
    // Where the two spans overlap, an entry has to leave before another takes its place.
    entry = u16(if base < origin { step } else { table.size - 1 - step })
    target = base + entry
    if not @layout.is_blank(@layout.occupants[target]) {
      if @layout.vacancy(drum.sector_of(target)) is some(vacancy) { @swap(target, vacancy) }
    }

    // A table's links are all on its first word, so the others cost nothing.
    rise += @relocate(@layout.occupants[target], drum.sector_of(origin + entry))
    rise += @relocate(table.first + entry, drum.sector_of(target))
    @swap(origin + entry, target)
  }

  if accepts(rise) {
    @cost += rise
    @swaps.clear()
    @count_room()
    return true
  }

  while @swaps.pop() is some((a, b)) {
    @layout.swap(a, b)
    @reset_spot(@layout.occupants[a])
    @reset_spot(@layout.occupants[b])
  }

  false
}

fn Placement.would_fit(self, table: Table, base: Address) -> Bool {
  base + table.size <= capacity and @layout.occupants[base..base + table.size].all(word => {
    not @is_table_word[word] or table.first <= word < table.first + table.size
  })
}

// Changes a word's spot, and returns what that adds to the cost.
inline fn Placement.relocate(edit self, word: Word, to: Sector) -> Int {
  rise = @price(word, @sector_of(word), to)
  @spots[word] = u8(to)
  rise
}

inline fn Placement.price(self, piece: Word, from: Sector, to: Sector) -> Int {
  @links.price(@spots, piece, from, drum.wrap(to - from), _ => {})
}

inline fn Placement.swap(edit self, a: Address, b: Address) {
  @layout.swap(a, b)
  @swaps.push((a, b))
}

inline fn Placement.reset_spot(edit self, word: Word) { @spots[word] = u8(@layout.sector_of(word)) }

fn Placement.count_room(edit self) {
  for sector in 0..drum.sectors { @room[sector] = u8(@layout.vacancy_count(sector)) }
}
