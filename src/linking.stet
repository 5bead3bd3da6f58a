// Turns a profile into links, passages and tolls.
part of links

// A link as the profile has it, seen from one end.
data Flow { other: Word, lead: u8, count: Size }

// Returns the links at one end of a word, from the positions of its transitions.
fn flows_of(pieces: Pieces, profile: Profile, word: Word, positions: [u32]) -> List<Flow> {
  var flows = List<Flow>()
  for at in positions {
    // No move changes the wait between a piece and itself.
    link = pieces.link(profile.transitions[at])
    if link.from == link.to { continue }

    // Entries of a table that are a whole track apart share a link.
    other = if link.from == word { link.to } else { link.from }
    match flows.find_where(flow => flow.other == other and flow.lead == link.gap) {
      some(known) => flows[known].count += link.count
      none => flows.push(Flow { other, lead: link.gap, count: link.count })
    }
  }

  flows
}

// The positions of a profile's transitions, sorted by the word at one end. Those that have a table
// at that end are left out.
type ByWord { positions: List<u32>, starts: List<u32> }

fn ByWord.new(profile: Profile, pieces: Pieces, word_of: fn(Transition) -> Word) -> ByWord {
  var starts = List.filled(capacity + 1, u32(0))
  for step in profile.transitions {
    if not pieces.is_table[word_of(step)] { starts[word_of(step)] += 1 }
  }

  for word in 0..capacity { starts[word + 1] += starts[word] }

  var positions = List.filled(starts[capacity], u32(0))
  for at, step in reverse profile.transitions {
    word = word_of(step)
    if pieces.is_table[word] { continue }
    starts[word] -= 1
    positions[starts[word]] = u32(at)
  }

  ByWord { positions, starts }
}

fn ByWord.of(self, word: Word) -> [u32] { @positions[@starts[word]..@starts[word + 1]] }

pub fn Links.new(program: Program, profile: Profile) -> Links {
  pieces = Pieces.of(program)
  var links = Links { sole: [empty_passage(0); capacity], junction_numbers: [0; capacity] }
  for step in profile.transitions {
    link = pieces.link(step)
    if link.from != link.to and (pieces.is_table[link.from] or pieces.is_table[link.to]) {
      links.add_to_toll(link)
    }
  }

  for table in program.tables { links.add_junction(table.first, [], [], []) }

  arrivals = ByWord.new(profile, pieces, step => step.to)
  departures = ByWord.new(profile, pieces, step => step.from)
  for n in 0..capacity {
    word = u16(n)
    inward = flows_of(pieces, profile, word, arrivals.of(word))
    outward = flows_of(pieces, profile, word, departures.of(word))
    if inward.size + outward.size > 0 { links.add_word(word, inward, outward, pieces.is_table) }
  }

  links
}

fn Links.add_to_toll(edit self, link: Transition) {
  Transition { from, to, gap, count } = link
  at = @tolls.find_last_where(toll => toll.from == from and toll.to == to) else @tolls.size
  if at == @tolls.size { @tolls.push(Toll { from, to, waiting: [0; drum.sectors] }) }
  for apart in 0..drum.sectors { @tolls[at].waiting[apart] += count * drum.wrap(apart - gap) }
}

fn Links.add_word(edit self, word: Word, inward: [Flow], outward: [Flow], is_table: [Bool]) {
  @movable.push(word)
  passages = paired(
    word,
    inward.filter(flow => not is_table[flow.other]),
    outward.filter(flow => not is_table[flow.other]),
  )

  if (inward.size, outward.size) == (1, 1)
      and passages is [only]
      and only.before != word
      and only.after != word {
    @sole[word] = only
  } else {
    @add_junction(word, passages, inward, outward)
  }
}

fn Links.add_junction(
  edit self,
  piece: Word,
  passages: [Passage],
  inward: [Flow],
  outward: [Flow],
) {
  var junction = Junction {
    usual: [empty_passage(piece); usual_passages],
    first_link: u32(@links.size),
    inward_links: u16(inward.size),
    link_count: u16(inward.size + outward.size),
    unusual: none,
  }

  for flow in inward {
    @links.push(Link { other: flow.other, offset: i8(flow.lead) })
  }

  for flow in outward {
    @links.push(Link { other: flow.other, offset: -i8(flow.lead) })
  }

  var unusual = Unusual { passages: [], drift: 0, tolls: [] }
  for n, passage in passages {
    if n < usual_passages { junction.usual[n] = passage } else { unusual.passages.push(passage) }
    unusual.drift += passage.count * (Int(passage.after == piece) - Int(passage.before == piece))
  }

  for n, toll in @tolls {
    if toll.from == piece or toll.to == piece { unusual.tolls.push(n) }
  }

  if unusual != Unusual { passages: [], drift: 0, tolls: [] } {
    junction.unusual = u16(@unusual.size)
    @unusual.push(unusual)
  }

  @junctions.push(junction)
  @junction_numbers[piece] = u16(@junctions.size)
}

// Pairs off a word's arrivals with its departures, keeping the order of both, since a shove goes
// through them in that order. Where one side runs out, the word stands in for it.
fn paired(word: Word, inward: [Flow], outward: [Flow]) -> List<Passage> {
  var passages = List<Passage>(), arrivals = inward.reversed(), departures = outward.reversed()
  while not (arrivals.is_empty() and departures.is_empty()) {
    var passage = Passage { ..empty_passage(word), count: u16.max_value() }
    if arrivals.last() is some(flow) {
      passage.before = flow.other
      passage.lead_in = flow.lead
      passage.count = u16(min(flow.count, passage.count))
    }

    if departures.last() is some(flow) {
      passage.after = flow.other
      passage.lead_out = flow.lead
      passage.count = u16(min(flow.count, passage.count))
    }

    use_up(edit arrivals, passage.count)
    use_up(edit departures, passage.count)
    passages.push(passage)
  }

  passages
}

fn use_up(edit flows: List<Flow>, count: Size) {
  flow = flows.pop() else return
  if flow.count > count { flows.push(Flow { ..flow, count: flow.count - count }) }
}

// A word that stands in for its own neighbors has no wait before it, and the longest one after it.
// No shift makes either of those wrap, so they cost nothing.
fn empty_passage(word: Word) -> Passage {
  Passage { before: word, after: word, lead_in: 0, lead_out: 1, count: 0 }
}
