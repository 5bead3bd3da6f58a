// Turns a profile into links, passages and tolls.
part of links

// Returns the links at one end of a word that isn't in a table.
fn half_links_of(pieces: Pieces, profile: Profile, by_word: ByWord, word: Word) -> List<HalfLink> {
  proved require not pieces.is_table[word] and by_word.lists(profile, word)
  claim every half in result {
    half.other != word
      and if profile.stays_below(pieces.word_count) {
        half.other < pieces.word_count and word < pieces.word_count
      }
  }

  claim every trial: Trial {
    every kind: Kind {
      if trial.piece == word and kind.end == by_word.end {
        trial.half_links_share(pieces, kind, result)
          == trial.steps_share(pieces, kind, profile.transitions)
      }
    }
  }

  var halves = List<HalfLink>()
  positions = by_word.of(word)
  for n, at in positions {
    invariant every trial: Trial {
      every kind: Kind {
        if trial.piece == word and kind.end == by_word.end {
          trial.half_links_share(pieces, kind, halves)
            == trial.positions_share(pieces, kind, profile.transitions, positions[..n])
        }
      }
    }

    // No move changes the wait between a piece and itself.
    link = pieces.link(profile.transitions[at])
    if link.from == link.to { continue }

    other = link.piece_at(by_word.end.opposite())
    merge(edit halves, HalfLink { other, lead: link.lead, count: link.count })
  }

  prove every trial: Trial {
    every kind: Kind {
      if trial.piece == word and kind.end == by_word.end {
        trial.half_links_share(pieces, kind, halves)
          == trial.steps_share(pieces, kind, profile.transitions)
      }
    }
  } by {
    positions_miss_nothing(trial, pieces, kind, profile.transitions, 0, positions)
  }

  halves
}

// Entries of a table that are a whole track apart share a link.
fn merge(edit halves: List<HalfLink>, added: HalfLink) {
  claim every n, half in halves {
    half.other == if n < old halves.size { (old halves)[n].other } else { added.other }
  }

  claim every trial: Trial {
    every pieces: Pieces {
      every kind: Kind {
        trial.half_links_share(pieces, kind, halves)
          == trial.half_links_share(pieces, kind, old halves)
            + trial.half_link_share(pieces, kind, added)
      }
    }
  }

  match halves.find_where(half => half.other == added.other and half.lead == added.lead) {
    some(known) => halves[known].count += added.count
    none => halves.push(added)
  }
}

// The positions of a profile's transitions, sorted by the word at one end. Those that have a table
// at that end are left out.
type ByWord { end: End, positions: List<u32>, starts: List<u32> }

spec fn ByWord.lists(self, profile: Profile, word: Word) -> Bool {
  @starts.size == capacity + 1
    and @starts[word] <= @starts[word + 1] <= @positions.size
    and are_the_same(
      @positions[@starts[word]..@starts[word + 1]],
      positions_of(profile.transitions, @end, word, 0),
    )
}

fn ByWord.new(profile: Profile, pieces: Pieces, end: End) -> ByWord {
  claim result.end == end
  claim every word: Word { pieces.is_table[word] or result.lists(profile, word) }

  spec steps = profile.transitions
  var starts = running_counts(profile, pieces, end)
  spec ends = starts
  var positions = List.filled(starts[capacity], u32(0))
  for at, step in reverse profile.transitions {
    invariant starts.size == capacity + 1
      and positions.size == ends[capacity]
      and starts[capacity] == ends[capacity]
    invariant every word: Word {
      starts[word]
        == ends[word]
          - if pieces.is_table[word] { 0 } else { positions_of(steps, end, word, at).size }
    }

    invariant every word: Word {
      if not pieces.is_table[word] {
        every n in Int(starts[word])..ends[word] {
          positions[n] == positions_of(steps, end, word, at)[n - starts[word]]
        }
      }
    }

    prove every word: Word {
      positions_of(steps, end, word, at).size <= steps.count(each => each.word_at(end) == word)
        and positions_of(steps, end, word, at + 1).size
          <= steps.count(each => each.word_at(end) == word)
    } by {
      positions_are_counted(steps, end, word, at)
    }

    word = step.word_at(end)
    if pieces.is_table[word] { continue }
    starts[word] -= 1
    prove starts[word] >= ends[word] - listed(pieces, steps, end, word)
    prove every other: Word {
      other == word or starts[word] < starts[other] or ends[other] <= starts[word]
    } by {
      prove starts[other] >= ends[other] - listed(pieces, steps, end, other)
    }

    positions[starts[word]] = u32(at)
  }

  prove every word: Word {
    starts[word] == ends[word] - listed(pieces, steps, end, word)
  }

  ByWord { end, positions, starts }
}

spec fn listed(pieces: Pieces, steps: [Transition], end: End, word: Int) -> Int {
  claim result >= 0

  if pieces.is_table.get(word) != false {
    0
  } else {
    steps.count(step => step.word_at(end) == word)
  }
}

// Returns where each word's positions end.
fn running_counts(profile: Profile, pieces: Pieces, end: End) -> List<u32> {
  spec steps = profile.transitions
  claim result.size == capacity + 1 and result[0] == listed(pieces, steps, end, 0)
  claim every word in 1..capacity + 1 {
    result[word] == result[word - 1] + listed(pieces, steps, end, word)
  }

  claim every later in 0..capacity + 1 {
    every earlier in 0..later {
      result[earlier] <= result[later] - listed(pieces, steps, end, later)
    }
  }

  var counts = List.filled(capacity + 1, u32(0))
  for at, step in profile.transitions {
    invariant every word in 0..capacity + 1 {
      counts[word] == listed(pieces, steps[..at], end, word)
    }

    if not pieces.is_table[step.word_at(end)] { counts[step.word_at(end)] += 1 }
  }

  for done in 0..capacity {
    invariant every word in done + 1..capacity + 1 {
      counts[word] == listed(pieces, steps, end, word)
    }

    // The counts that are done have become running totals.
    invariant every word in 1..done + 1 {
      counts[word] == counts[word - 1] + listed(pieces, steps, end, word)
    }

    counts[done + 1] += counts[done]
  }

  counts
}

fn ByWord.of(self, word: Word) -> [u32] { @positions[@starts[word]..@starts[word + 1]] }

pub fn Links.new(pieces: Pieces, profile: Profile) -> Links {
  require profile.stays_below(pieces.word_count)
  claim result.are_right() and result.pieces == pieces and result.profile == profile

  spec steps = profile.transitions
  var links = Links {
    sole: [empty_passage(0); capacity],
    junction_numbers: [0; capacity],
    pieces: proof_only(pieces),
    profile: proof_only(profile),
  }

  for at, step in profile.transitions {
    invariant every trial: Trial {
      trial.all_tolls_rise(links.tolls) == trial.rise_at_tables(pieces, steps[..at])
    }

    link = pieces.link(step)
    if link.from != link.to and (pieces.is_table[link.from] or pieces.is_table[link.to]) {
      links.add_to_toll(link)
    }
  }

  spec tolls = links.tolls
  arrivals = ByWord.new(profile, pieces, :arrival)
  departures = ByWord.new(profile, pieces, :departure)
  for n in 0..capacity {
    invariant links.tolls == tolls
    invariant every word in links.movable { pieces.is_loose(word) }
    invariant every word in n..capacity {
      links.junction_numbers[word] == 0 and links.sole[word].count == 0
    }

    invariant every word: Word { word >= n or links.describe(word, pieces, profile) }

    word = u16(n)
    if pieces.is_table[word] {
      // A table's links are all on its first word.
      if pieces.first_word[word] == word { links.add_junction(word, [], [], []) }
      prove every trial: Trial {
        if trial.piece == word { links.quote(trial) == trial.rise(pieces, profile) }
      } by {
        the_kinds_share_the_rise(trial, pieces, profile)
      }
    } else {
      inward = half_links_of(pieces, profile, arrivals, word)
      outward = half_links_of(pieces, profile, departures, word)
      prove every trial: Trial {
        if trial.piece == word {
          trial.all_tolls_rise(links.tolls) == trial.both_shares(pieces, true, inward, outward)
        }
      } by {
        the_kinds_share_the_rise(trial, pieces, profile)
      }

      links.add_word(word, inward, outward, pieces)
      prove every trial: Trial {
        if trial.piece == word { links.quote(trial) == trial.rise(pieces, profile) }
      } by {
        the_kinds_share_the_rise(trial, pieces, profile)
      }
    }
  }

  links
}

fn Links.add_to_toll(edit self, link: Link) {
  proved require link.from != link.to
  claim every trial: Trial {
    trial.all_tolls_rise(@tolls) == trial.all_tolls_rise(old @tolls) + trial.link_rise(link)
  }

  Link { from, to, lead, count } = link
  at = @tolls.find_last_where(toll => toll.from == from and toll.to == to) else @tolls.size
  if at == @tolls.size { @tolls.push(Toll { from, to, waiting: [0; drum.sectors] }) }
  spec before = @tolls
  @tolls[at].add(lead, count)
  prove every trial: Trial {
    trial.all_tolls_rise(@tolls) == trial.all_tolls_rise(before) + trial.link_rise(link)
  } by {
    a_toll_gains_its_link(trial, before[at], @tolls[at], link)
  }
}

fn Toll.add(edit self, lead: u8, count: u32) {
  claim @from == old @from and @to == old @to
  claim every apart in 0..drum.sectors {
    @waiting[apart] == (old @waiting)[apart] + count * (apart - lead).floor_mod(drum.sectors)
  }

  for apart in 0..drum.sectors { @waiting[apart] += count * drum.wrap(apart - lead) }
}

fn Links.add_word(edit self, word: Word, inward: [HalfLink], outward: [HalfLink], pieces: Pieces) {
  proved require @junction_numbers[word] == 0
  proved require every half in inward + outward { half.other != word }
  proved require every trial: Trial {
    if trial.piece == word {
      trial.all_tolls_rise(@tolls) == trial.both_shares(pieces, true, inward, outward)
    }
  }

  claim @only_differ_at(old self, word)
  claim @movable == old @movable + if inward.size + outward.size > 0 { [word] } else { [] }
  claim every trial: Trial {
    if trial.piece == word {
      @quote(trial)
        == trial.both_shares(pieces, false, inward, outward) + trial.all_tolls_rise(@tolls)
    }
  }

  claim if pieces.is_loose(word)
      and every half in inward + outward { half.other < pieces.word_count } {
    are_loose(pieces, @usual_of(word)) and are_loose(pieces, @unusual_of(word).passages)
  }

  if inward.size + outward.size == 0 {
    @sole[word] = empty_passage(word)
    return
  }

  @movable.push(word)
  passages = paired(word, between_words(inward, pieces), between_words(outward, pieces))
  if (inward.size, outward.size) == (1, 1)
      and passages is [only]
      and only.before != word
      and only.after != word {
    @sole[word] = only
  } else {
    @add_junction(word, passages, inward, outward)
  }
}

// Leaves out the links with tables, which the tolls have.
fn between_words(halves: [HalfLink], pieces: Pieces) -> List<HalfLink> {
  claim every half in result { halves.has(half) and not pieces.is_table[half.other] }
  claim every trial: Trial {
    every end: End {
      trial.half_links_rise(end, result)
        == trial.half_links_share(pieces, Kind { end, is_with_table: false }, halves)
    }
  }

  halves.filter(half => not pieces.is_table[half.other])
}

fn Links.add_junction(
  edit self,
  piece: Word,
  passages: [Passage],
  inward: [HalfLink],
  outward: [HalfLink],
) {
  claim @only_differ_at(old self, piece)
  claim every trial: Trial {
    if trial.piece == piece {
      @quote(trial) == trial.net_passages_rise(passages) + trial.all_tolls_rise(@tolls)
    }
  }

  claim every passage in @usual_of(piece) + @unusual_of(piece).passages {
    passage == empty_passage(piece) or passages.has(passage)
  }

  var junction = Junction {
    usual: [empty_passage(piece); usual_passages],
    first_link: u32(@links.size),
    inward_links: u16(inward.size),
    link_count: u16(inward.size + outward.size),
    unusual: none,
  }

  for half in inward {
    @links.push(PackedLink { other: half.other, lead: half.lead })
  }

  for half in outward {
    @links.push(PackedLink { other: half.other, lead: half.lead })
  }

  usual_count = min(passages.size, usual_passages)
  for n in 0..usual_count { junction.usual[n] = passages[n] }
  unusual = Unusual {
    passages: passages[usual_count..],
    drift: passages.sum(passage => passage.drift(piece)),
    tolls: tolls_at(@tolls, piece),
  }

  prove every trial: Trial {
    if trial.piece == piece {
      trial.passages_rise(junction.usual[..])
          + trial.passages_rise(unusual.passages)
          + unusual.drift * trial.shift
        == trial.net_passages_rise(passages)
    }
  } by {
    drift_is_taken_back(trial, passages)
    prove passages == passages[..usual_count] + unusual.passages
    prove trial.passages_rise(junction.usual[..])
        == trial.passages_rise(passages[..usual_count]) by {
      cases usual_count
    }
  }

  if unusual != Unusual { passages: [], drift: 0, tolls: [] } {
    junction.unusual = u16(@unusual.size)
    @unusual.push(unusual)
  }

  @junctions.push(junction)
  @junction_numbers[piece] = u16(@junctions.size)
}

// Returns the positions of the tolls that have a piece at either end.
fn tolls_at(tolls: [Toll], piece: Word) -> List<Size> {
  claim every trial: Trial {
    if trial.piece == piece {
      trial.tolls_rise(tolls, result) == trial.all_tolls_rise(tolls)
    }
  }

  var positions = List<Size>()
  for n, toll in tolls {
    invariant every trial: Trial {
      if trial.piece == piece {
        trial.tolls_rise(tolls, positions) == trial.all_tolls_rise(tolls[..n])
      }
    }

    if toll.from == piece or toll.to == piece { positions.push(n) }
  }

  positions
}

// A piece that stands in for a neighbor seems to gain or lose the whole shift. This takes that
// back.
fn Passage.drift(self, piece: Word) -> Int {
  @count * (Int(@after == piece) - Int(@before == piece))
}

// Pairs off a word's arrivals with its departures, keeping the order of both, since a shove goes
// through them in that order. Where one side runs out, the word stands in for it.
fn paired(word: Word, inward: [HalfLink], outward: [HalfLink]) -> List<Passage> {
  proved require every half in inward + outward { half.other != word }
  claim every trial: Trial {
    if trial.piece == word {
      trial.net_passages_rise(result)
        == trial.half_links_rise(:arrival, inward) + trial.half_links_rise(:departure, outward)
    }
  }

  claim every passage in result {
    (passage.before == word or any half in inward { half.other == passage.before })
      and (passage.after == word or any half in outward { half.other == passage.after })
  }

  var passages = List<Passage>(), arrivals = inward.reversed(), departures = outward.reversed()
  while not (arrivals.is_empty() and departures.is_empty()) {
    invariant every left in arrivals {
      any half in inward { half.other == left.other }
    }

    invariant every left in departures {
      any half in outward { half.other == left.other }
    }

    invariant every trial: Trial {
      if trial.piece == word {
        trial.net_passages_rise(passages)
            + trial.half_links_rise(:arrival, arrivals)
            + trial.half_links_rise(:departure, departures)
          == trial.half_links_rise(:arrival, inward) + trial.half_links_rise(:departure, outward)
      }
    }

    var passage = Passage { ..empty_passage(word), count: u16.max_value() }
    if arrivals.last() is some(half) {
      passage.before = half.other
      passage.lead_in = half.lead
      passage.count = u16(min(half.count, passage.count))
    }

    if departures.last() is some(half) {
      passage.after = half.other
      passage.lead_out = half.lead
      passage.count = u16(min(half.count, passage.count))
    }

    prove every trial: Trial {
      if trial.piece == word {
        trial.net_rise(passage)
          == trial.last_rise(:arrival, arrivals, passage.count)
            + trial.last_rise(:departure, departures, passage.count)
      }
    }

    use_up(edit arrivals, passage.count)
    use_up(edit departures, passage.count)
    passages.push(passage)
  }

  passages
}

fn use_up(edit halves: List<HalfLink>, count: Size) {
  proved require if halves.last() is some(half) { count <= half.count }
  claim halves.size <= old halves.size
    and every n, half in halves { half.other == (old halves)[n].other }
  claim every trial: Trial {
    every end: End {
      trial.half_links_rise(end, halves)
        == trial.half_links_rise(end, old halves) - trial.last_rise(end, old halves, count)
    }
  }

  half = halves.pop() else return
  if half.count > count { halves.push(HalfLink { ..half, count: half.count - count }) }
}

// A word that stands in for its own neighbors has no wait before it, and the longest one after it.
// No shift makes either of those wrap, so they cost nothing.
fn empty_passage(word: Word) -> Passage {
  Passage { before: word, after: word, lead_in: 0, lead_out: 1, count: 0 }
}
