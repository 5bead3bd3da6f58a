// The profile, indexed by what can be moved, so that a move is priced from its own links alone.
//
// A *piece* is a table, or a word that isn't in one, and goes by its first word. A *link* is a
// transition between two pieces.
import ./drum { Sector, capacity }
import ./layout { Layout }
import ./profile { Profile }
import ./program { Program, Word }

// There's no wait when the later piece is `lead` sectors after the earlier one.
pub data Link { other: Word, lead: u8, count: u32 }

// Piece n's inward links start at `starts[2n]`, and its outward ones at `starts[2n + 1]`.
pub type Links { links: List<Link>, starts: List<u32> } where starts.size == 2 * capacity + 1

pub fn Links.new(program: Program, profile: Profile) -> Links {
  var piece_of: List<Word> = List.filled_by(capacity, word => u16(word))
  for table in program.tables {
    piece_of[table.first..table.first + table.size].fill(table.first)
  }

  // Entries of a table that are a whole track apart share a link.
  var counts = Map<(Word, Word, u8), Int>()
  for step in profile.transitions {
    (from, to) = (piece_of[step.from], piece_of[step.to])
    lead = (Int(step.from - from) + step.gap - (step.to - to)).floor_mod(drum.sectors)

    // No move changes the wait between a piece and itself.
    if from != to { counts.get_or_insert((from, to, u8(lead)), 0) += step.count }
  }

  var groups = List.filled(2 * capacity, List<Link>())
  for (from, to, lead), count in counts {
    groups[2 * to].push(Link { other: from, lead, count: u32(count) })
    groups[2 * from + 1].push(Link { other: to, lead, count: u32(count) })
  }

  var links = List<Link>(), starts: List<u32> = [0]
  for group in groups {
    links.extend(group)
    starts.push(u32(links.size))
  }

  Links { links, starts }
}

pub inline fn Links.inward(self, piece: Word) -> [Link] {
  @links[@starts[2 * piece]..@starts[2 * piece + 1]]
}

pub inline fn Links.outward(self, piece: Word) -> [Link] {
  @links[@starts[2 * piece + 1]..@starts[2 * piece + 2]]
}

// Returns the first sector that's in time to follow the other end of an inward link.
pub inline fn Link.earliest(self, layout: Layout) -> Sector {
  (layout.sector_of(@other) + @lead) % drum.sectors
}

// Returns the last sector that's in time to precede the other end of an outward link.
pub inline fn Link.latest(self, layout: Layout) -> Sector {
  (layout.sector_of(@other) - @lead).floor_mod(drum.sectors)
}

// Returns how much the waiting would grow if a piece went from one sector to another.
pub inline fn Links.price(self, layout: Layout, piece: Word, from: Sector, to: Sector) -> Int {
  var change = 0
  for link in @inward(piece) {
    earliest = link.earliest(layout)
    change += link.count * (drum.wait(earliest, to) - drum.wait(earliest, from))
  }

  for link in @outward(piece) {
    latest = link.latest(layout)
    change += link.count * (drum.wait(to, latest) - drum.wait(from, latest))
  }

  change
}
