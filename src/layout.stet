// Where each word is on the drum.
//
// A program's words are padded with blank ones to fill the drum, so a layout is a permutation, and
// the only way to change one is to swap the words at two addresses.
import ./drum { Address, Sector, Track, capacity }
import ./program { Word }

// Words from `word_count` on are blank. `vacancies` has a bit for each track of each sector, which
// is set where there's a blank.
pub type Layout {
  pub readonly addresses: List<Address>,
  pub readonly occupants: List<Word>,
  pub readonly word_count: Size,
  vacancies: [u64; drum.sectors],
} where addresses.size == capacity, occupants.size == capacity
  // The two lists undo each other.
  claim every word in 0..capacity { @occupants[@addresses[word]] == word }
  claim every address in 0..capacity { @addresses[@occupants[address]] == address }
  claim every address in 0..capacity {
    is_marked(@vacancies, address) == (@occupants[address] >= @word_count)
  }

spec fn is_marked(vacancies: [u64], address: Int) -> Bool {
  has_bit(vacancies.get(address.floor_mod(drum.sectors)) else 0, address.floor_div(drum.sectors))
}

pub proof fn no_two_words_share_a_position(layout: Layout, a: Word, b: Word) {
  claim if a != b { layout.addresses[a] != layout.addresses[b] }
}

// Puts the words at consecutive addresses, in the order that they were written.
pub fn Layout.naive(word_count: Size) -> Layout {
  require word_count <= capacity
  claim every word in 0..capacity { result.addresses[word] == word }
  claim result.word_count == word_count

  var vacancies = [u64(0); drum.sectors]
  for blank in word_count..capacity {
    invariant every address in 0..capacity {
      is_marked(vacancies, address) == (word_count <= address < blank)
    }

    flip(edit vacancies, u16(blank))
  }

  in_order: List<Address> = List.filled_by(capacity, n => u16(n))
  Layout { addresses: in_order, occupants: in_order, word_count, vacancies }
}

// Takes each word's address.
pub fn Layout.with_words_at(places: [Address]) -> Layout {
  proved require are_distinct(places)
  claim result.word_count == places.size
  claim every word, at in places { result.addresses[word] == at }

  var layout = Layout.naive(places.size)
  for word, at in places { layout.swap(layout.addresses[word], at) }
  layout
}

pub spec fn are_distinct(places: [Address]) -> Bool {
  every later in 0..places.size {
    every earlier in 0..later { places[earlier] != places[later] }
  }
}

pub inline fn Layout.sector_of(self, word: Word) -> Sector { drum.sector_of(@addresses[word]) }

pub inline fn Layout.is_blank(self, word: Word) -> Bool { word >= @word_count }

// Returns an address in the sector that holds a blank, or none if the sector is full.
pub inline fn Layout.vacancy(self, sector: Sector) -> Address? {
  claim if result is some(at) { drum.sector_of(at) == sector and @is_blank(@occupants[at]) }
  claim if result is none {
    every track in 0..drum.tracks { not @is_blank(@occupants[drum.address(track, sector)]) }
  }

  claim (result is none) == (@vacancy_count(sector) == 0)

  tracks = @vacancies[sector]
  if tracks == 0 { none } else { drum.address(tracks.trailing_zeros(), sector) }
}

pub inline fn Layout.vacancy_count(self, sector: Sector) -> Size { @vacancies[sector].count_ones() }

// The two words have traded places, and no other word has moved.
pub spec fn Layout.is_after_swap(self, before: Layout, a: Address, b: Address) -> Bool {
  (from_a, from_b) = (before.occupants[a], before.occupants[b])
  gain = Int(@is_blank(from_b)) - Int(@is_blank(from_a))
  @word_count == before.word_count
    and @occupants == before.occupants.with_item_at(a, from_b).with_item_at(b, from_a)
    and @addresses == before.addresses.with_item_at(from_a, b).with_item_at(from_b, a)
    and every sector in 0..drum.sectors {
      @vacancy_count(sector)
        == before.vacancy_count(sector)
          + (if sector == drum.sector_of(a) { gain } else { 0 })
          - (if sector == drum.sector_of(b) { gain } else { 0 })
    }
}

pub inline fn Layout.swap(edit self, a: Address, b: Address) {
  claim @is_after_swap(old self, a, b)

  from_a = @occupants[a]
  from_b = @occupants[b]
  if @is_blank(from_a) != @is_blank(from_b) {
    flip(edit @vacancies, a)
    flip(edit @vacancies, b)
  }

  @occupants[a] = from_b
  @occupants[b] = from_a
  @addresses[from_a] = b
  @addresses[from_b] = a
}

// Returns the layout that `swap` would leave, for proofs.
pub fn Layout.swapped(self, a: Address, b: Address) -> Layout {
  claim never panics
  claim result.is_after_swap(self, a, b)

  var layout = copy self
  layout.swap(a, b)
  layout
}

pub proof fn occupants_decide_a_layout(a: Layout, b: Layout) {
  require a.word_count == b.word_count and every at: Address { a.occupants[at] == b.occupants[at] }
  claim a == b

  prove every sector in 0..drum.sectors { a.vacancies[sector] == b.vacancies[sector] } by {
    prove every track in 0..drum.tracks {
      has_bit(a.vacancies[sector], track) == has_bit(b.vacancies[sector], track)
    } by {
      prove is_marked(a.vacancies, 64 * track + sector)
        == is_marked(b.vacancies, 64 * track + sector)
    }

    bits_decide_a_mask(a.vacancies[sector], b.vacancies[sector])
  }
}

proof fn bits_decide_a_mask(a: u64, b: u64) {
  require every track in 0..64 { has_bit(a, track) == has_bit(b, track) }
  claim a == b by bits
}

inline fn flip(edit vacancies: [u64; drum.sectors], at: Address) {
  claim every address in 0..capacity {
    is_marked(vacancies, address) == (is_marked(old vacancies, address) != (address == at))
  }

  claim every sector in 0..drum.sectors {
    change = if sector != drum.sector_of(at) {
      0
    } else if is_marked(vacancies, at) {
      1
    } else {
      -1
    }

    vacancies[sector].count_ones() == (old vacancies)[sector].count_ones() + change
  }

  vacancies[drum.sector_of(at)] = flipped(vacancies[drum.sector_of(at)], drum.track_of(at))
}

inline fn flipped(tracks: u64, track: Track) -> u64 {
  claim every n in 0..64 { has_bit(result, n) == (has_bit(tracks, n) != (n == track)) }
  claim result.count_ones() == tracks.count_ones() + if has_bit(tracks, track) { -1 } else { 1 }

  tracks ^ (u64(1) << track)
}
