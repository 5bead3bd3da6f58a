// Turns a profile into links, passages and tolls.
part of links

// A link as the profile has it, seen from one end.
data Flow { other: Word, lead: u8, count: Size }

pub fn Links.new(program: Program, profile: Profile) -> Links {
  var piece_of: List<Word> = List.filled_by(capacity, word => u16(word))
  var is_table = List.filled(capacity, false)
  for table in program.tables {
    piece_of[table.first..table.first + table.size].fill(table.first)
    is_table[table.first] = true
  }

  // Entries of a table that are a whole track apart share a link.
  var counts = Map<(Word, Word, u8), Int>()
  for step in profile.transitions {
    (from, to) = (piece_of[step.from], piece_of[step.to])
    lead = drum.wrap(Int(step.from - from) + step.gap - (step.to - to))

    // No move changes the wait between a piece and itself.
    if from != to { counts.get_or_insert((from, to, u8(lead)), 0) += step.count }
  }

  var inward = List.filled(capacity, List<Flow>()), outward = List.filled(capacity, List<Flow>())
  var links = Links { sole: [empty_passage(0); capacity], junction_numbers: [0; capacity] }
  for (from, to, lead), count in counts {
    inward[to].push(Flow { other: from, lead, count })
    outward[from].push(Flow { other: to, lead, count })
    if is_table[from] or is_table[to] { links.add_to_toll(from, to, lead, count) }
  }

  for n in 0..capacity {
    if inward[n].is_empty() and outward[n].is_empty() { continue }
    if is_table[n] {
      links.add_junction(u16(n), [], [], [])
    } else {
      links.add_word(u16(n), inward[n], outward[n], is_table)
    }
  }

  links
}

fn Links.add_to_toll(edit self, from: Word, to: Word, lead: u8, count: Size) {
  at = @tolls.find_last_where(toll => toll.from == from and toll.to == to) else @tolls.size
  if at == @tolls.size { @tolls.push(Toll { from, to, waiting: [0; drum.sectors] }) }
  for apart in 0..drum.sectors { @tolls[at].waiting[apart] += count * drum.wrap(apart - lead) }
}

fn Links.add_word(edit self, word: Word, inward: [Flow], outward: [Flow], is_table: [Bool]) {
  @movable.push(word)
  passages = paired(
    word,
    inward.filter(flow => not is_table[flow.other]),
    outward.filter(flow => not is_table[flow.other]),
  )

  if (inward.size, outward.size) == (1, 1)
      and passages is [only]
      and only.before != word
      and only.after != word {
    @sole[word] = only
  } else {
    @add_junction(word, passages, inward, outward)
  }
}

fn Links.add_junction(
  edit self,
  piece: Word,
  passages: [Passage],
  inward: [Flow],
  outward: [Flow],
) {
  var junction = Junction {
    usual: [empty_passage(piece); usual_passages],
    first_link: u32(@links.size),
    inward_links: u16(inward.size),
    link_count: u16(inward.size + outward.size),
    unusual: none,
  }

  for flow in inward {
    @links.push(Link { other: flow.other, offset: i8(flow.lead) })
  }

  for flow in outward {
    @links.push(Link { other: flow.other, offset: -i8(flow.lead) })
  }

  var unusual = Unusual { passages: [], drift: 0, tolls: [] }
  for n, passage in passages {
    if n < usual_passages { junction.usual[n] = passage } else { unusual.passages.push(passage) }
    unusual.drift += passage.count * (Int(passage.after == piece) - Int(passage.before == piece))
  }

  for n, toll in @tolls {
    if toll.from == piece or toll.to == piece { unusual.tolls.push(n) }
  }

  if unusual != Unusual { passages: [], drift: 0, tolls: [] } {
    junction.unusual = u16(@unusual.size)
    @unusual.push(unusual)
  }

  @junctions.push(junction)
  @junction_numbers[piece] = u16(@junctions.size)
}

// Pairs off a word's arrivals with its departures, keeping the order of both, since a shove goes
// through them in that order. Where one side runs out, the word stands in for it.
fn paired(word: Word, take inward: List<Flow>, take outward: List<Flow>) -> List<Passage> {
  var passages = List<Passage>(), arrivals = inward.reversed(), departures = outward.reversed()
  while not (arrivals.is_empty() and departures.is_empty()) {
    var passage = Passage { ..empty_passage(word), count: u16.max_value() }
    if arrivals.last() is some(flow) {
      passage.before = flow.other
      passage.lead_in = flow.lead
      passage.count = u16(min(flow.count, passage.count))
    }

    if departures.last() is some(flow) {
      passage.after = flow.other
      passage.lead_out = flow.lead
      passage.count = u16(min(flow.count, passage.count))
    }

    use_up(edit arrivals, passage.count)
    use_up(edit departures, passage.count)
    passages.push(passage)
  }

  passages
}

fn use_up(edit flows: List<Flow>, count: Size) {
  flow = flows.pop() else return
  if flow.count > count { flows.push(Flow { ..flow, count: flow.count - count }) }
}

// A word that stands in for its own neighbors has no wait before it, and the longest one after it.
// No shift makes either of those wrap, so they cost nothing.
fn empty_passage(word: Word) -> Passage {
  Passage { before: word, after: word, lead_in: 0, lead_out: 1, count: 0 }
}
