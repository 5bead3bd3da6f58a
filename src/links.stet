// The profile, indexed by what can be moved, so that a move is priced from its own links alone.
//
// The run leaves a word as often as it arrives, so a word's links pair off into *passages*. Moving
// the word lengthens one of a passage's waits by as much as it shortens the other. So the cost only
// changes where a wait wraps round, and then by whole revolutions.
part linking, pricing

import ./drum { Sector, capacity }
import ./layout { Layout }
import ./pieces { Link, Pieces, a_link_waits_as_its_transition }
import ./profile { End, Profile, Transition }
import ./program { Word }

// Each word's sector while a move is tried.
pub type SmallSector = u8 where it < drum.sectors
pub type Spots = [SmallSector; capacity]

// A link as it's seen from the piece at one end.
data HalfLink { other: Word, lead: u8, count: Size }

// The same without its count, which `pick` doesn't need, so that more of them fit in the cache.
data PackedLink { other: Word, lead: u8 }

// The run comes from `before`, and goes on to `after`, `count` times. There's no wait when each of
// the three words is its lead after the last.
pub data Passage { before: Word, after: Word, lead_in: u8, lead_out: u8, count: u16 }

pub inline fn Passage.wait_before(self, spots: Spots, at: Sector) -> Sector {
  drum.wrap(at - spots[@before] - @lead_in)
}

pub inline fn Passage.wait_after(self, spots: Spots, at: Sector) -> Sector {
  drum.wrap(Int(spots[@after]) - at - @lead_out)
}

// Returns how much the waiting would grow if the word in the middle were `shift` sectors later.
inline fn Passage.price(self, spots: Spots, at: Sector, shift: Sector) -> Int {
  claim result == @rise(spots, at, shift)

  // Each is a revolution if that wait wraps round, and otherwise 0.
  lost = (@wait_after(spots, at) - shift) & drum.sectors
  saved = (@wait_before(spots, at) + shift) & drum.sectors
  @count * (lost - saved)
}

// Four words in five have one passage, and nearly all the rest have at most this many.
const usual_passages = 3

// A piece that one passage can't describe. Its usual passages are padded with empty ones, so that
// the loop over them is never mispredicted. A word's links start at `first_link`, inward ones
// first.
type Junction {
  usual: [Passage; usual_passages],
  first_link: u32,
  inward_links: u16,
  link_count: u16,
  unusual: u16?,
}

// What only a few junctions have. `drift` is how much oftener its passages enter than they leave.
type Unusual { passages: List<Passage>, drift: Int, tolls: List<Size> }

// All the links from one piece to another, where either is a table. There may be one for each lead,
// so their waiting is tabulated by how many sectors `to` is after `from`.
type Toll { from: Word, to: Word, waiting: [Int; drum.sectors] }

// `junction_numbers` count from 1. A piece that has 0 there has its passage in `sole`. `movable`
// has the words that are worth moving by themselves: those that the run used, outside tables.
pub type Links {
  sole: [Passage; capacity],
  junction_numbers: [u16; capacity],
  junctions: List<Junction> = [],
  unusual: List<Unusual> = [],
  tolls: List<Toll> = [],
  links: List<PackedLink> = [],
  pub readonly movable: List<Word> = [],
  pub readonly pieces: ProofOnly<Pieces>,
  pub readonly profile: ProofOnly<Profile>,
}
  claim every word: Word { @junction_numbers[word] <= @junctions.size }
  claim every junction in @junctions {
    if junction.unusual is some(at) { at < @unusual.size }
  }

// Returns the wait on one of a movable word's links, and whether it's an inward one. `choose` is
// told how many there are. They're numbered inward ones first, in the order the run first took
// them.
pub inline fn Links.pick(
  self,
  spots: Spots,
  word: Word,
  choose: fn(Size) -> Size,
) -> (Sector, Bool) {
  at = Int(spots[word])
  number = @junction_numbers[word]
  if number == 0 {
    (before, after) = (@sole[word].wait_before(spots, at), @sole[word].wait_after(spots, at))

    // A mask chooses between them, since a branch would be mispredicted half the time.
    pick = choose(2)
    return (before ^ ((before ^ after) & -pick), pick == 0)
  }

  junction = @junctions[number - 1]
  pick = choose(junction.link_count)
  link = @links[junction.first_link + pick]
  is_inward = pick < junction.inward_links
  (drum.wrap((2 * Int(is_inward) - 1) * (at - spots[link.other]) - link.lead), is_inward)
}

// Returns how much the waiting would grow if a piece went `shift` sectors later than `from`. It
// shows each passage to `visit` on the way.
pub inline fn Links.price(
  self,
  spots: Spots,
  piece: Word,
  from: Sector,
  shift: Sector,
  visit: fn(Passage),
) -> Int {
  proved require @are_right() and from == spots[piece]
  claim result == @cost(moved(spots, piece, from + shift)) - @cost(spots)

  spec trial = Trial { spots, piece, shift }
  proof a_quote_is_the_change(self, trial)
  number = @junction_numbers[piece]
  if number == 0 {
    rise = @sole[piece].price(spots, from, shift)
    visit(@sole[piece])
    return rise
  }

  junction = @junctions[number - 1]
  var rise = 0
  for n in 0..usual_passages {
    invariant rise == trial.passages_rise(junction.usual[..n])

    rise += junction.usual[n].price(spots, from, shift)
    visit(junction.usual[n])
  }

  if junction.unusual is some(at) {
    unusual = @unusual[at]
    spec usual_rise = rise
    for n, passage in unusual.passages {
      invariant rise == usual_rise + trial.passages_rise(unusual.passages[..n])

      rise += passage.price(spots, from, shift)
      visit(passage)
    }

    rise += unusual.drift * shift
    spec before_tolls = rise
    for n, toll in unusual.tolls {
      invariant rise == before_tolls + trial.tolls_rise(@tolls, unusual.tolls[..n])

      rise += @tolls[toll].price(spots, piece, from, shift)
    }
  }

  rise
}

inline fn Toll.price(self, spots: Spots, piece: Word, from: Sector, shift: Sector) -> Int {
  proved require from == spots[piece]
  claim result == Trial { spots, piece, shift }.toll_rise(self)

  (apart, change) = if piece == @from {
    (Int(spots[@to]) - from, -shift)
  } else {
    (from - spots[@from], shift)
  }

  @waiting[drum.wrap(apart + change)] - @waiting[drum.wrap(apart)]
}
