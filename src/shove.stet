// A move that takes a word's neighbors with it.
//
// Moving one word only saves a revolution if its own two waits add up to one. In a stretch of code
// whose slack is spread thinly, that never happens. So a shove moves a word round the drum, and
// then moves each word that would now be missed just far enough to be caught, until the slack that
// it passes over has used up the distance.
part of placement

pub type Direction = later | earlier

pub const longest_shove = 24  // words
pub type Reach = Size where 1 <= it <= longest_shove

// `queue` has the words that the shove has reached, `distances` how far each has to go, and
// `targets` the sectors that they're sent to. `displaced` has those that they traded places with,
// and `traders` the last to trade its way into each sector.
type Shove {
  queue: [Word; capacity + 1] = [0; capacity + 1],
  distances: [SmallSector; capacity] = [0; capacity],
  targets: [SmallSector; longest_shove] = [0; longest_shove],
  displaced: [Word; longest_shove] = [0; longest_shove],
  traders: [Word; drum.sectors] = [0; drum.sectors],
}

// How far a shove has got. These figures are kept out of Shove so that they can stay in registers.
data Headway {
  queued: Int = 1,          // how many words have joined the queue
  sent: Int = 0,            // how many of those have had their turn
  caught_up: Int = 0,       // how many of those turns have been made in the layout too
  blocked: Int = 0,         // how many words stayed where they were, since a table was in the way
  trade_count: Int = 0,     // how many traded places with another word
  traded_sectors: u64 = 0,  // a bit for each sector that a word has traded its way into
  rise: Int = 0,            // what the turns so far add to the cost
}

// Tries a shove of at most `reach` words. One that arrives at a full sector trades with the word on
// `track`, or stays where it is if that word is in a table.
//
// Each word in the queue has a turn, on the sectors alone, and then the whole shove is kept or
// undone. A turn isn't a function of its own, since that makes annealing about 2% slower.
pub inline fn Placement.try_shove(
  edit self,
  first: Word,
  direction: Direction,
  distance: Sector,
  reach: Reach,
  track: Track,
  accepts: fn(Int) -> Bool,
) -> Bool {
  proved require @links.pieces.is_loose(first)
  claim result or @layout == old @layout

  // Trying it on sectors alone gives the layout that making each step in the layout would.
  claim if result {
    any sent in 1..reach + 1 {
      @layout == @shove.plan(old @layout, @is_table_word, 0, sent, track)
    }
  }

  proof spots_give_the_cost(@links, @spots, @layout)
  spec before = @layout
  spec spots_before = @spots

  // The layout as it will be when it has caught up.
  spec var planned = @layout
  room_before = @room
  var so_far = @shove.begin(first, distance)
  while so_far.sent < so_far.queued and so_far.sent < reach {
    invariant so_far.is_within(reach)
    invariant @shove.has_queued(so_far.queued, @links.pieces) and @shove.queue[0] == first
    invariant @shove.leads_to(planned, before, @layout, @is_table_word, so_far, track)
    invariant undone(@layout, @swaps) == before
    invariant agree(@spots, planned) and counts_room(@room, planned)
    invariant @links.pieces.are_whole(planned) and @links.cost(@spots) == @cost + so_far.rise
    invariant (so_far.queued == 1 and so_far.sent == 1)
      or @shove.knows_the_track(planned, @layout, track, so_far)
    invariant @shove.lists_each_change(@spots, spots_before, so_far)

    // Aim the word, and queue the neighbors that it would then miss.
    word = @shove.queue[so_far.sent]
    from = Int(@spots[word])
    (shift, price) = @shove.spread(@links, @spots, word, direction, edit so_far.queued)
    to = drum.wrap(from + shift)
    @shove.targets[so_far.sent] = u8(to)

    prove @shove.knows_the_track(planned, @layout, track, so_far)
    prove @shove.leads_to(planned, before, @layout, @is_table_word, so_far, track)
    spec next = after_sending(planned, @is_table_word, word, to, track)
    spec shove_before = @shove
    spec earlier = so_far

    // Send it to a vacancy, or else have it trade places.
    if @room[to] > 0 {
      take_vacancy(edit @spots, edit @room, word, from, to)
      so_far.rise += price
    } else {
      other = @shove.word_in_the_way(
        edit so_far,
        edit @layout,
        edit @swaps,
        @is_table_word,
        track,
        to,
        proof_only(planned),
      )
      if @is_table_word[other] {
        so_far.blocked += 1
      } else {
        @spots[word] = u8(to)
        so_far.rise += price + relocate(@links, edit @spots, other, from)
        @shove.note_trade(edit so_far, word, other, to)
      }
    }

    proof if so_far.queued > 1 {
      the_track_stays_known(
        shove_before, @shove, planned, next, @layout, track, earlier, so_far, to,
      )
    }

    spec planned = next
    so_far.sent += 1
  }

  // The shove is judged by its true price, even if it's then refused.
  prove so_far.rise == @links.profile.cost(planned) - @cost by {
    spots_give_the_cost(@links, @spots, planned)
  }

  is_kept = so_far.blocked < so_far.sent and accepts(so_far.rise)
  if is_kept {
    @cost += so_far.rise
    @shove.catch_up(edit @layout, edit @swaps, @is_table_word, so_far.caught_up, so_far.sent, track)
    @swaps.clear()
  } else {
    @room = room_before
    undo_all(edit @layout, edit @swaps)
  }

  @shove.tidy(edit @spots, @layout, so_far.queued, so_far.trade_count)
  prove if is_kept {
    1 <= so_far.sent <= reach
      and @layout == @shove.plan(before, @is_table_word, 0, so_far.sent, track)
  }

  is_kept
}

inline fn Shove.begin(edit self, first: Word, distance: Sector) -> Headway {
  @queue[0] = first
  @distances[first] = u8(distance)
  Headway {}
}

// Queues the neighbors that a word's move would miss. Returns how many sectors later the word goes,
// and what that adds to the cost.
inline fn Shove.spread(
  edit self,
  links: Links,
  spots: Spots,
  word: Word,
  direction: Direction,
  edit queued: Int,
) -> (Sector, Int) {
  proved require links.are_right()
    and links.pieces.is_loose(word)
    and @has_queued(queued, links.pieces)
  proved require queued > 1 or @queue[0] == word
  claim @has_queued(queued, links.pieces) and @has_grown(queued, old self, old queued)
  claim result.1 == links.cost(moved(spots, word, spots[word] + result.0)) - links.cost(spots)

  by = Int(@distances[word])
  from = Int(spots[word])
  shift = if direction is :later { by } else { drum.wrap(-by) }
  price = links.price(spots, word, from, shift, passage => {
    invariant @has_queued(queued, links.pieces) and @has_grown(queued, old self, old queued)

    (next, left) = match direction {
      :later => (passage.after, by - passage.wait_after(spots, from))
      :earlier => (passage.before, by - passage.wait_before(spots, from))
    }

    @enqueue(next, left, edit queued, links.pieces)
  })

  (shift, price)
}

inline fn Shove.enqueue(
  edit self,
  word: Word,
  left: Int,
  edit queued: Int,
  pieces: ProofOnly<Pieces>,
) {
  require left < drum.sectors
  proved require @has_queued(queued, pieces) and pieces.is_loose(word)
  proved require left <= 0 or @distances[@queue[0]] > 0
  claim @has_queued(queued, pieces) and @has_grown(queued, old self, old queued)

  // Whether it joins the queue can't be predicted, so it's written there either way.
  had = Int(@distances[word])
  @distances[word] = u8(max(had, left))
  @queue[queued] = word
  queued += Int((had == 0) & (left > 0))
}

// Returns the word that's on `track` in a full sector, after the turns so far. The layout lags
// behind those, and only catches up if it has to, since most shoves are refused.
inline fn Shove.word_in_the_way(
  self,
  edit so_far: Headway,
  edit layout: Layout,
  edit swaps: Swaps,
  is_table_word: WordFlags,
  track: Track,
  sector: Sector,
  planned: ProofOnly<Layout>,  // Working this out here makes the shove's proof far slower.
) -> Word {
  proved require 0 <= so_far.caught_up <= so_far.sent <= longest_shove
  proved require planned == @plan(layout, is_table_word, so_far.caught_up, so_far.sent, track)
  proved require @knows_the_track(planned, layout, track, so_far)
    and planned.vacancy(sector) is none
  claim result == planned.occupants[drum.address(track, sector)]
  claim undone(layout, swaps) == undone(old layout, old swaps)
  claim (so_far == old so_far and layout == old layout)
    or (so_far == Headway { ..old so_far, caught_up: so_far.sent } and layout == planned)

  prove ((so_far.traded_sectors >> sector) % 2 == 1) == has_bit(so_far.traded_sectors, sector)
  var other = layout.occupants[drum.address(track, sector)]
  if (so_far.traded_sectors >> sector) % 2 == 1 {
    other = @traders[sector]
  } else if layout.is_blank(other) or @distances[other] > 0 {
    // This shove may have filled that place, or moved the word that was there.
    @catch_up(edit layout, edit swaps, is_table_word, so_far.caught_up, so_far.sent, track)
    so_far.caught_up = so_far.sent
    other = layout.occupants[drum.address(track, sector)]
  }

  other
}

// Records that a word has traded its way into a sector, in place of another.
inline fn Shove.note_trade(
  edit self,
  edit so_far: Headway,
  word: Word,
  other: Word,
  sector: Sector,
) {
  proved require 0 <= so_far.trade_count < longest_shove

  so_far.traded_sectors |= u64(1) << sector
  @traders[sector] = word
  @displaced[so_far.trade_count] = other
  so_far.trade_count += 1
}

// Makes some of the shove's moves in the layout.
simd fn Shove.catch_up(
  self,
  edit layout: Layout,
  edit swaps: Swaps,
  is_table_word: WordFlags,
  from: Size,
  until: Size,
  track: Track,
) {
  proved require from <= until <= longest_shove
  claim layout == @plan(old layout, is_table_word, from, until, track)
  claim undone(layout, swaps) == undone(old layout, old swaps)

  for n in from..until {
    to = @targets[n]
    target = layout.vacancy(to) else drum.address(track, to)
    if not is_table_word[layout.occupants[target]] {
      swap_for_now(edit layout, edit swaps, layout.addresses[@queue[n]], target)
    }
  }
}

// Puts the spots of the words that the shove reached back in step with the layout.
inline fn Shove.tidy(edit self, edit spots: Spots, layout: Layout, queued: Int, trade_count: Int) {
  proved require 0 <= queued <= capacity + 1 and 0 <= trade_count <= longest_shove
  proved require every word: Word {
    @distances[word] == 0 or any n in 0..queued { @queue[n] == word }
  }

  proved require every word: Word {
    layout.is_blank(word)
      or spots[word] == layout.sector_of(word)
      or (any n in 0..queued { @queue[n] == word })
      or any n in 0..trade_count { @displaced[n] == word }
  }

  claim @is_idle() and agree(spots, layout)
  claim @queue == old @queue and @targets == old @targets

  for done in 0..queued {
    invariant every word: Word {
      @distances[word] == 0 or any n in done..queued { @queue[n] == word }
    }

    invariant every word: Word {
      layout.is_blank(word)
        or spots[word] == layout.sector_of(word)
        or (any n in done..queued { @queue[n] == word })
        or any n in 0..trade_count { @displaced[n] == word }
    }

    reset_spot(edit spots, layout, @queue[done])
    @distances[@queue[done]] = 0
  }

  for done in 0..trade_count {
    invariant every word: Word {
      layout.is_blank(word)
        or spots[word] == layout.sector_of(word)
        or any n in done..trade_count { @displaced[n] == word }
    }

    reset_spot(edit spots, layout, @displaced[done])
  }
}
