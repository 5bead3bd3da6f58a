// Where each word is on the drum.
//
// A program's words are padded with blank ones to fill the drum, so a layout is a permutation, and
// the only way to change one is to swap the words at two addresses.
import ./drum { Address, Sector, capacity }
import ./program { Word }

// Words from `word_count` on are blank. `vacancies` has a bit for each track of each sector, which
// is set where there's a blank.
pub type Layout {
  pub readonly addresses: List<Address>,
  pub readonly occupants: List<Word>,
  pub readonly word_count: Size,
  vacancies: [u64; drum.sectors],
} where addresses.size == capacity, occupants.size == capacity
  // The two lists undo each other.
  claim every word in 0..capacity { @occupants[@addresses[word]] == word }
  claim every address in 0..capacity { @addresses[@occupants[address]] == address }

pub proof fn no_two_words_share_a_position(layout: Layout, a: Word, b: Word) {
  claim if a != b { layout.addresses[a] != layout.addresses[b] }
}

// Puts the words at consecutive addresses, in the order that they were written.
pub fn Layout.naive(word_count: Size) -> Layout {
  require word_count <= capacity
  claim every word in 0..capacity { result.addresses[word] == word }

  in_order: List<Address> = List.filled_by(capacity, n => u16(n))
  var layout = Layout {
    addresses: in_order,
    occupants: in_order,
    word_count,
    vacancies: [0; drum.sectors],
  }

  for address in word_count..capacity { layout.flip_vacancy(u16(address)) }
  layout
}

pub inline fn Layout.sector_of(self, word: Word) -> Sector { drum.sector_of(@addresses[word]) }

pub inline fn Layout.is_blank(self, word: Word) -> Bool { word >= @word_count }

// Returns an address in the sector that holds a blank, or none if the sector is full.
pub inline fn Layout.vacancy(self, sector: Sector) -> Address? {
  tracks = @vacancies[sector]
  if tracks == 0 { none } else { drum.address(tracks.trailing_zeros(), sector) }
}

pub inline fn Layout.vacancy_count(self, sector: Sector) -> Size { @vacancies[sector].count_ones() }

pub inline fn Layout.swap(edit self, a: Address, b: Address) {
  // The two words trade places, and no other word moves.
  claim @occupants[a] == (old @occupants)[b] and @occupants[b] == (old @occupants)[a]
  claim every other in 0..capacity {
    if other != a and other != b { @occupants[other] == (old @occupants)[other] }
  }

  from_a = @occupants[a]
  from_b = @occupants[b]
  if @is_blank(from_a) != @is_blank(from_b) {
    @flip_vacancy(a)
    @flip_vacancy(b)
  }

  @occupants[a] = from_b
  @occupants[b] = from_a
  @addresses[from_a] = b
  @addresses[from_b] = a
}

inline fn Layout.flip_vacancy(edit self, address: Address) {
  @vacancies[drum.sector_of(address)] ^= u64(1) << drum.track_of(address)
}
