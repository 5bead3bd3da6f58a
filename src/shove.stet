// A move that takes a word's neighbors with it.
//
// Moving one word only saves a revolution if its own two waits add up to one. In a stretch of code
// whose slack is spread thinly, that never happens. So a shove moves a word round the drum, and
// then moves each word that would now be missed just far enough to be caught, until the slack that
// it passes over has used up the distance.
part of placement

pub type Direction = later | earlier

pub const longest_shove = 24  // words
pub type Reach = Size where 1 <= it <= longest_shove

// `queue` has the words that the shove has reached, `distances` how far each has to go, and
// `targets` the sectors that they're sent to. `displaced` has those that they traded places with,
// and `traders` the last to trade its way into each sector.
type Shove {
  queue: [Word; capacity + 1] = [0; capacity + 1],
  distances: [SmallSector; capacity] = [0; capacity],
  targets: [SmallSector; longest_shove] = [0; longest_shove],
  displaced: [Word; longest_shove] = [0; longest_shove],
  traders: [Word; drum.sectors] = [0; drum.sectors],
}

// Tries a shove of at most `reach` words. One that arrives at a full sector trades with the word on
// `track`, or stays where it is if that word is in a table.
pub inline fn Placement.try_shove(
  edit self,
  first: Word,
  direction: Direction,
  distance: Sector,
  reach: Reach,
  track: Track,
  accepts: fn(Int) -> Bool,
) -> Bool {
  proved require @links.pieces.is_loose(first)
  claim result or @layout == old @layout

  // Trying it on sectors alone gives the layout that making each step in the layout would.
  claim if result {
    any sent in 1..reach + 1 {
      @layout == @shove.plan(old @layout, @is_table_word, 0, sent, track)
    }
  }

  proof spots_give_the_cost(@links, @spots, @layout)
  spec before = @layout
  spec spots_before = @spots

  // The layout as it will be when it has caught up.
  spec var planned = @layout
  room_before = @room
  @shove.queue[0] = first
  @shove.distances[first] = u8(distance)
  var queued = 1, sent = 0, caught_up = 0, trades = 0, blocked = 0, traded = u64(0), rise = 0
  while sent < queued and sent < reach {
    invariant 0 <= caught_up <= sent <= queued and 0 <= trades <= sent <= reach
    invariant @shove.has_queued(queued, @links.pieces) and @shove.queue[0] == first
    invariant planned.word_count == before.word_count and @layout.word_count == before.word_count
    invariant planned == @shove.plan(@layout, @is_table_word, caught_up, sent, track)
    invariant planned == @shove.plan(before, @is_table_word, 0, sent, track)
    invariant undone(@layout, @swaps) == before
    invariant agree(@spots, planned)
    invariant counts_room(@room, planned)
    invariant @links.pieces.are_whole(planned)
    invariant @links.cost(@spots) == @cost + rise
    invariant sent > 0 or (traded == 0 and planned == @layout)
    invariant (queued == 1 and sent == 1)
      or @shove.knows_the_track(planned, @layout, track, traded, sent, queued)
    invariant every word: Word {
      @spots[word] == spots_before[word]
        or word == first
        or @shove.distances[word] > 0
        or any n in 0..trades { @shove.displaced[n] == word }
    }

    word = @shove.queue[sent]
    from = Int(@spots[word])
    (shift, price) = @shove.spread(@links, @spots, word, direction, edit queued)
    prove @shove.knows_the_track(planned, @layout, track, traded, sent, queued)
    to = drum.wrap(from + shift)
    @shove.targets[sent] = u8(to)
    prove planned == @shove.plan(@layout, @is_table_word, caught_up, sent, track)
    prove planned == @shove.plan(before, @is_table_word, 0, sent, track)
    spec next = after_sending(planned, @is_table_word, word, to, track)
    spec shove_before = @shove
    spec traded_before = traded
    spec trades_before = trades
    if @room[to] > 0 {
      @room[to] -= 1
      @room[from] += 1
      @spots[word] = u8(to)
      rise += price
    } else {
      prove planned.vacancy(to) is none
        and not planned.is_blank(planned.occupants[drum.address(track, to)])
      prove ((traded >> to) % 2 == 1) == has_bit(traded, to)

      // The layout still knows who's there, unless this shove may have changed that.
      var other = @layout.occupants[drum.address(track, to)]
      if (traded >> to) % 2 == 1 {
        other = @shove.traders[to]
      } else if @layout.is_blank(other) or @shove.distances[other] > 0 {
        @shove.catch_up(edit @layout, edit @swaps, @is_table_word, caught_up, sent, track)
        prove @layout == planned
        caught_up = sent
        other = @layout.occupants[drum.address(track, to)]
      }

      prove other == planned.occupants[drum.address(track, to)]
      if @is_table_word[other] {
        blocked += 1
      } else {
        @spots[word] = u8(to)
        rise += price + relocate(@links, edit @spots, other, from)
        traded |= u64(1) << to
        @shove.traders[to] = word
        @shove.displaced[trades] = other
        trades += 1
      }
    }

    proof if queued > 1 {
      the_track_stays_known(
        shove_before,
        @shove,
        planned,
        next,
        @layout,
        track,
        traded_before,
        sent,
        queued,
        to,
        trades > trades_before,
      )
    }

    spec planned = next
    sent += 1
  }

  // The shove is judged by its true price, even if it's then refused.
  prove rise == @links.profile.cost(planned) - @cost by {
    spots_give_the_cost(@links, @spots, planned)
  }

  is_kept = blocked < sent and accepts(rise)
  if is_kept {
    @cost += rise
    @shove.catch_up(edit @layout, edit @swaps, @is_table_word, caught_up, sent, track)
    @swaps.clear()
  } else {
    @room = room_before
    while undo_last(edit @layout, edit @swaps) is not none {
      invariant undone(@layout, @swaps) == before
    }
  }

  @shove.tidy(edit @spots, @layout, queued, trades)
  prove if is_kept {
    1 <= sent <= reach and @layout == @shove.plan(before, @is_table_word, 0, sent, track)
  }

  is_kept
}

// Queues the neighbors that a word's move would miss. Returns how many sectors later the word goes,
// and what that adds to the cost.
inline fn Shove.spread(
  edit self,
  links: Links,
  spots: Spots,
  word: Word,
  direction: Direction,
  edit queued: Int,
) -> (Sector, Int) {
  proved require links.are_right()
    and links.pieces.is_loose(word)
    and @has_queued(queued, links.pieces)
  proved require queued > 1 or @queue[0] == word
  claim @has_queued(queued, links.pieces) and @has_grown(queued, old self, old queued)
  claim result.1 == links.cost(moved(spots, word, spots[word] + result.0)) - links.cost(spots)

  by = Int(@distances[word])
  from = Int(spots[word])
  shift = if direction is :later { by } else { drum.wrap(-by) }
  price = links.price(spots, word, from, shift, passage => {
    invariant @has_queued(queued, links.pieces) and @has_grown(queued, old self, old queued)

    (next, left) = match direction {
      :later => (passage.after, by - passage.wait_after(spots, from))
      :earlier => (passage.before, by - passage.wait_before(spots, from))
    }

    @enqueue(next, left, edit queued, links.pieces)
  })

  (shift, price)
}

inline fn Shove.enqueue(
  edit self,
  word: Word,
  left: Int,
  edit queued: Int,
  pieces: ProofOnly<Pieces>,
) {
  require left < drum.sectors
  proved require @has_queued(queued, pieces) and pieces.is_loose(word)
  proved require left <= 0 or @distances[@queue[0]] > 0
  claim @has_queued(queued, pieces) and @has_grown(queued, old self, old queued)

  // Whether it joins the queue can't be predicted, so it's written there either way.
  had = Int(@distances[word])
  @distances[word] = u8(max(had, left))
  @queue[queued] = word
  queued += Int((had == 0) & (left > 0))
}

// Makes some of the shove's moves in the layout.
simd fn Shove.catch_up(
  self,
  edit layout: Layout,
  edit swaps: Swaps,
  is_table_word: WordFlags,
  from: Size,
  until: Size,
  track: Track,
) {
  proved require from <= until <= longest_shove
  claim layout == @plan(old layout, is_table_word, from, until, track)
  claim undone(layout, swaps) == undone(old layout, old swaps)

  for n in from..until {
    to = @targets[n]
    target = layout.vacancy(to) else drum.address(track, to)
    if not is_table_word[layout.occupants[target]] {
      swap_for_now(edit layout, edit swaps, layout.addresses[@queue[n]], target)
    }
  }
}

// Puts the spots of the words that the shove reached back in step with the layout.
inline fn Shove.tidy(edit self, edit spots: Spots, layout: Layout, queued: Int, trades: Int) {
  proved require 0 <= queued <= capacity + 1 and 0 <= trades <= longest_shove
  proved require every word: Word {
    @distances[word] == 0 or any n in 0..queued { @queue[n] == word }
  }

  proved require every word: Word {
    layout.is_blank(word)
      or spots[word] == layout.sector_of(word)
      or (any n in 0..queued { @queue[n] == word })
      or any n in 0..trades { @displaced[n] == word }
  }

  claim @is_idle() and agree(spots, layout)
  claim @queue == old @queue and @targets == old @targets

  for done in 0..queued {
    invariant every word: Word {
      @distances[word] == 0 or any n in done..queued { @queue[n] == word }
    }

    invariant every word: Word {
      layout.is_blank(word)
        or spots[word] == layout.sector_of(word)
        or (any n in done..queued { @queue[n] == word })
        or any n in 0..trades { @displaced[n] == word }
    }

    reset_spot(edit spots, layout, @queue[done])
    @distances[@queue[done]] = 0
  }

  for done in 0..trades {
    invariant every word: Word {
      layout.is_blank(word)
        or spots[word] == layout.sector_of(word)
        or any n in done..trades { @displaced[n] == word }
    }

    reset_spot(edit spots, layout, @displaced[done])
  }
}
