// A layout that's being improved, with its running cost.
//
// Two moves in three are turned down, and only a word's sector affects the cost. So a move is tried
// on `spots` and `room`, and the layout, which also has the tracks, follows if the move is kept.
part shove, shove_proof

import ./drum { Address, Sector, Track, capacity }
import ./layout { Layout }
import ./links { Links, Passage, SmallSector, Spots, agree, moved, spots_give_the_cost }
import ./pieces { Pieces }
import ./profile { Profile }
import ./program { Program, Table, Word }
import ./undo { Swaps, swap_for_now, undo_all, undo_last, undone }

type Room = [u8; drum.sectors]
type WordFlags = [Bool; capacity]

// `cost` is the word times that a run would spend waiting. `room` counts each sector's vacancies.
// `swaps` has those that the move that's being tried has made in the layout. A blank word has no
// links, so its spot isn't kept up.
//
// The claims have to hold at each method's call, so a helper that does part of a move takes just
// the fields that it needs.
pub type Placement {
  pub readonly layout: Layout,
  pub readonly links: Links,
  pub readonly cost: Int,
  spots: Spots,
  room: Room,
  swaps: Swaps = [],
  is_table_word: WordFlags,
  shove: Shove,
}
  // After every move, kept or not, the running cost equals a full recalculation.
  claim @cost == @links.profile.cost(@layout)
  // Every table is in one piece and in order.
  claim @links.pieces.are_whole(@layout)
  // The copies agree with the layout.
  claim agree(@spots, @layout) and counts_room(@room, @layout)
  // A move leaves nothing behind for the next.
  claim @swaps.is_empty() and @shove.is_idle()
  claim @links.are_right() and @layout.word_count == @links.pieces.word_count
  claim every word: Word { @is_table_word[word] == @links.pieces.is_table[word] }

spec fn counts_room(room: Room, layout: Layout) -> Bool {
  every sector in 0..drum.sectors { room[sector] == layout.vacancy_count(sector) }
}

pub fn Placement.new(program: Program, profile: Profile, layout: Layout) -> Placement {
  proved require program.can_use(layout)
  claim result.links.pieces.are_of(program) and result.links.profile == profile
  claim result.layout == layout

  pieces = Pieces.of(program)
  var spots: Spots = [0; capacity], is_table_word = [false; capacity]
  for word in 0..capacity {
    spots[word] = u8(layout.sector_of(u16(word)))
    is_table_word[word] = pieces.is_table[word]
  }

  Placement {
    layout,
    links: Links.new(pieces, profile),
    cost: profile.waiting(layout),
    spots,
    room: room_in(layout),
    is_table_word,
    shove: Shove {},
  }
}

pub inline fn Placement.sector_of(self, word: Word) -> Sector { @spots[word] }

pub inline fn Placement.has_room(self, sector: Sector) -> Bool { @room[sector] > 0 }

pub inline fn Placement.pick_link(self, word: Word, choose: fn(Size) -> Size) -> (Sector, Bool) {
  @links.pick(@spots, word, choose)
}

// Tries a word in a vacancy, and returns whether `accepts` let it stay. That's given how much the
// move would add to the cost.
pub inline fn Placement.try_vacancy(
  edit self,
  word: Word,
  to: Sector,
  accepts: fn(Int) -> Bool,
) -> Bool {
  proved require @links.pieces.is_loose(word) and @has_room(to)
  claim if result { @layout.sector_of(word) == to } else { @layout == old @layout }

  proof spots_give_the_cost(@links, @spots, @layout)
  from = @sector_of(word)
  rise = @links.price(@spots, word, from, drum.wrap(to - from), _ => {})
  if not accepts(rise) { return false }

  @cost += rise
  @layout.swap(@layout.addresses[word], @layout.vacancy(to) else panic("the sector has room"))
  take_vacancy(edit @spots, edit @room, word, from, to)
  proof spots_give_the_cost(@links, @spots, @layout)
  true
}

// Tries a table at `base`, unless it would run into another table or off the drum. A word that's in
// the way keeps its sector if there's room on another track.
pub fn Placement.try_table(
  edit self,
  table: Table,
  base: Address,
  accepts: fn(Int) -> Bool,
) -> Bool {
  proved require @links.pieces.has_table(table)
  claim if result { @layout.addresses[table.first] == base } else { @layout == old @layout }

  origin = @layout.addresses[table.first]
  if base == origin or not @would_fit(table, base) { return false }

  spec before = @layout
  var rise = 0
  for step in 0..table.size {
    // The spots keep up with the layout, and the swaps lead back to where it began.
    invariant agree(@spots, @layout) and undone(@layout, @swaps) == before
    invariant @links.cost(@spots) == @cost + rise
    invariant every word: Word {
      if @is_table_word[word] {
        has_gone = table.has(word)
          and if base < origin {
            word - table.first < step
          } else {
            word - table.first >= table.size - step
          }

        @layout.addresses[word] == before.addresses[word] + if has_gone { base - origin } else { 0 }
      }
    }

    // Where the two spans overlap, an entry has to leave before another takes its place.
    entry = u16(if base < origin { step } else { table.size - 1 - step })
    target = base + entry
    prove table.has(table.first + entry)
      and @layout.addresses[table.first + entry] == origin + entry
    step_aside(edit @layout, edit @swaps, target)

    // A table's links are all on its first word, so the others cost nothing.
    rise += relocate(@links, edit @spots, @layout.occupants[target], drum.sector_of(origin + entry))
    rise += relocate(@links, edit @spots, table.first + entry, drum.sector_of(target))
    swap_for_now(edit @layout, edit @swaps, origin + entry, target)
  }

  // The move is judged by its true price, even if it's then refused.
  prove rise == @links.profile.cost(@layout) - @cost by {
    spots_give_the_cost(@links, @spots, @layout)
  }

  if accepts(rise) {
    @cost += rise
    @swaps.clear()
    @room = room_in(@layout)
    return true
  }

  while undo_last(edit @layout, edit @swaps) is some((a, b)) {
    invariant agree(@spots, @layout) and undone(@layout, @swaps) == before

    reset_spot(edit @spots, @layout, @layout.occupants[a])
    reset_spot(edit @spots, @layout, @layout.occupants[b])
  }

  false
}

fn Placement.would_fit(self, table: Table, base: Address) -> Bool {
  claim result
    == (base + table.size <= capacity and every at in Int(base)..base + table.size {
      not @is_table_word[@layout.occupants[at]] or table.has(@layout.occupants[at])
    })

  base + table.size <= capacity and @layout.occupants[base..base + table.size].all(word => {
    not @is_table_word[word] or table.has(word)
  })
}

// Has the word at an address go to another track, if its sector has room.
inline fn step_aside(edit layout: Layout, edit swaps: Swaps, at: Address) {
  claim undone(layout, swaps) == undone(old layout, old swaps)
  claim layout.word_count == old layout.word_count
  claim layout.is_blank(layout.occupants[at]) or layout.occupants[at] == (old layout).occupants[at]
  claim every word: Word {
    layout.sector_of(word) == (old layout).sector_of(word)
      and (layout.is_blank(word)
        or (old layout).addresses[word] == at
        or layout.addresses[word] == (old layout).addresses[word])
  }

  if layout.is_blank(layout.occupants[at]) { return }
  if layout.vacancy(drum.sector_of(at)) is some(vacancy) {
    swap_for_now(edit layout, edit swaps, at, vacancy)
  }
}

// Moves a word to a sector that has room, on the sectors alone.
inline fn take_vacancy(edit spots: Spots, edit room: Room, word: Word, from: Sector, to: Sector) {
  room[to] -= 1
  room[from] += 1
  spots[word] = u8(to)
}

// Changes a word's spot, and returns what that adds to the cost.
inline fn relocate(links: Links, edit spots: Spots, word: Word, to: Sector) -> Int {
  proved require links.are_right()
  claim spots[..] == (old spots)[..].with_item_at(word, u8(to))
  claim result == links.cost(spots) - links.cost(old spots)

  from = Int(spots[word])
  rise = links.price(spots, word, from, drum.wrap(to - from), _ => {})
  spots[word] = u8(to)
  rise
}

inline fn reset_spot(edit spots: Spots, layout: Layout, word: Word) {
  spots[word] = u8(layout.sector_of(word))
}

fn room_in(layout: Layout) -> Room {
  claim counts_room(result, layout)

  var room: Room = [0; drum.sectors]
  for sector in 0..drum.sectors { room[sector] = u8(layout.vacancy_count(sector)) }
  room
}
