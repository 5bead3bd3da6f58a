// A move that takes a word's neighbors with it.
//
// Moving one word only saves a revolution if its own two waits add up to one. In a stretch of code
// whose slack is spread thinly, that never happens. So a shove moves a word round the drum, and
// then moves each word that would now be missed just far enough to be caught, until the slack that
// it passes over has used up the distance.
part of placement

pub type Direction = later | earlier

pub const longest_shove = 24  // words
pub type Reach = Size where 1 <= it <= longest_shove

// `queue` has the words that the shove has reached, `distances` how far each has to go, and
// `targets` the sectors that they're sent to. `displaced` has those that they traded places with,
// and `traders` the last to trade its way into each sector.
type Shove {
  queue: [Word; capacity + 1] = [0; capacity + 1],
  distances: [SmallSector; capacity] = [0; capacity],
  targets: [SmallSector; longest_shove] = [0; longest_shove],
  displaced: [Word; longest_shove] = [0; longest_shove],
  traders: [Word; drum.sectors] = [0; drum.sectors],
}

// Tries a shove of at most `reach` words. One that arrives at a full sector trades with the word on
// `track`, or stays where it is if that word is in a table.
pub inline fn Placement.try_shove(
  edit self,
  first: Word,
  direction: Direction,
  distance: Sector,
  reach: Reach,
  track: Track,
  accepts: fn(Int) -> Bool,
) -> Bool {
  room_before = @room
  @shove.queue[0] = first
  @shove.distances[first] = u8(distance)
  var queued = 1, sent = 0, caught_up = 0, trades = 0, blocked = 0, traded = u64(0), rise = 0
  while sent < queued and sent < reach {
    word = @shove.queue[sent]
    by = Int(@shove.distances[word])
    from = @sector_of(word)
    shift = if direction is :later { by } else { drum.wrap(-by) }
    price = @links.price(@spots, word, from, shift, passage => {
      (next, left) = match direction {
        :later => (passage.after, by - passage.wait_after(@spots, from))
        :earlier => (passage.before, by - passage.wait_before(@spots, from))
      }

      // Whether it joins the queue can't be predicted, so it's written there either way.
      had = Int(@shove.distances[next])
      @shove.distances[next] = u8(max(had, left))
      @shove.queue[queued] = next
      queued += Int((had == 0) & (left > 0))
    })

    to = drum.wrap(from + shift)
    @shove.targets[sent] = u8(to)
    if @has_room(to) {
      @room[to] -= 1
      @room[from] += 1
      @spots[word] = u8(to)
      rise += price
    } else {
      // The layout still knows who's there, unless this shove may have changed that.
      var other = @layout.occupants[drum.address(track, to)]
      if (traded >> to) % 2 == 1 {
        other = @shove.traders[to]
      } else if @layout.is_blank(other) or @shove.distances[other] > 0 {
        @catch_up(caught_up, sent, track)
        caught_up = sent
        other = @layout.occupants[drum.address(track, to)]
      }

      if @is_table_word[other] {
        blocked += 1
      } else {
        @spots[word] = u8(to)
        rise += price + @relocate(other, from)
        traded |= u64(1) << to
        @shove.traders[to] = word
        @shove.displaced[trades] = other
        trades += 1
      }
    }

    sent += 1
  }

  is_kept = blocked < sent and accepts(rise)
  if is_kept {
    @cost += rise
    @catch_up(caught_up, sent, track)
    @swaps.clear()
  } else {
    @room = room_before
    while @swaps.pop() is some((a, b)) { @layout.swap(a, b) }
  }

  for n in 0..queued {
    word = @shove.queue[n]
    @reset_spot(word)
    @shove.distances[word] = 0
  }

  for n in 0..trades { @reset_spot(@shove.displaced[n]) }
  is_kept
}

// Makes some of the shove's moves in the layout.
simd fn Placement.catch_up(edit self, from: Size, until: Size, track: Track) {
  for n in from..until {
    to = @shove.targets[n]
    target = @layout.vacancy(to) else drum.address(track, to)
    if not @is_table_word[@layout.occupants[target]] {
      @swap(@layout.addresses[@shove.queue[n]], target)
    }
  }
}
