// A move that takes a word's neighbors with it.
//
// Moving one word only saves a revolution if its own two waits add up to one. In a stretch of code
// whose slack is spread thinly, that never happens. So a shove moves a word round the drum, and
// then moves each word that would now be missed just far enough to be caught, until the slack that
// it passes over has used up the distance.
import ./drum { Sector, Track, capacity }
import ./placement { Placement }
import ./program { Word }

pub type Direction = later | earlier

// `queue` has the words that this shove has reached, and `distances` says how far each has to go.
// It's 0 for all other words.
pub type Shover { queue: List<Word>, distances: List<u8> } where distances.size == capacity

pub fn Shover.new() -> Shover {
  Shover { queue: [], distances: List.filled(capacity, u8(0)) }
}

// Moves at most `reach` words. One that arrives at a full sector trades with the word on `track`.
pub inline fn Shover.shove(
  edit self,
  edit placement: Placement,
  first: Word,
  direction: Direction,
  distance: Sector,
  reach: Size,
  track: Track,
) {
  @push(placement, first, distance)
  var moved = 0
  while moved < min(@queue.size, reach) {
    word = @queue[moved]
    by = Int(@distances[word])
    from = placement.layout.sector_of(word)
    match direction {
      :later => for link in placement.links.outward(word) {
        @push(placement, link.other, by - drum.wait(from, link.latest(placement.layout)))
      }
      :earlier => for link in placement.links.inward(word) {
        @push(placement, link.other, by - drum.wait(link.earliest(placement.layout), from))
      }
    }

    to = if direction is :later { from + by } else { from - by }
    placement.move_word(word, to.floor_mod(drum.sectors), track)
    moved += 1
  }

  for word in @queue { @distances[word] = 0 }
  @queue.clear()
}

inline fn Shover.push(edit self, placement: Placement, word: Word, distance: Int) {
  if distance <= @distances[word] or placement.is_in_table(word) { return }
  if @distances[word] == 0 { @queue.push(word) }
  @distances[word] = u8(distance)
}
