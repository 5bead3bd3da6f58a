// What a price means. None of this is compiled.
part of links

// A move to be priced: with the words in these sectors, the piece goes `shift` sectors later.
spec data Trial { spots: Spots, piece: Word, shift: Sector }

// Returns how much longer a wait gets when `delay` is added to it, since it may wrap round.
spec fn lengthening(wait: Int, delay: Int) -> Int {
  (wait + delay).floor_mod(drum.sectors) - wait.floor_mod(drum.sectors)
}

spec fn Passage.rise(self, spots: Spots, at: Sector, shift: Sector) -> Int {
  @count * (
    lengthening(at - spots[@before] - @lead_in, shift)
      + lengthening(spots[@after] - at - @lead_out, -shift)
  )
}

spec fn Trial.passages_rise(self, passages: [Passage]) -> Int {
  passages.sum(passage => passage.rise(@spots, @spots[@piece], @shift))
}

spec fn Trial.toll_rise(self, toll: Toll) -> Int {
  (apart, change) = if @piece == toll.from {
    (Int(@spots[toll.to]) - @spots[@piece], -@shift)
  } else {
    (Int(@spots[@piece]) - @spots[toll.from], @shift)
  }

  toll.waiting[(apart + change).floor_mod(drum.sectors)]
    - toll.waiting[apart.floor_mod(drum.sectors)]
}

spec fn Trial.tolls_rise(self, tolls: [Toll], positions: [Size]) -> Int {
  positions.sum(at => if tolls.get(at) is some(toll) { @toll_rise(toll) } else { 0 })
}

spec fn Links.usual_of(self, piece: Word) -> [Passage] {
  junction = @junctions.get(@junction_numbers[piece] - 1) else return [@sole[piece]]
  junction.usual[..]
}

spec fn Links.unusual_of(self, piece: Word) -> Unusual {
  nothing = Unusual { passages: [], drift: 0, tolls: [] }
  junction = @junctions.get(@junction_numbers[piece] - 1) else return nothing
  at = junction.unusual else return nothing
  @unusual.get(at) else nothing
}

// What a piece's passages and tolls say that a move costs.
spec fn Links.quote(self, trial: Trial) -> Int {
  unusual = @unusual_of(trial.piece)
  trial.passages_rise(@usual_of(trial.piece))
    + trial.passages_rise(unusual.passages)
    + unusual.drift * trial.shift
    + trial.tolls_rise(@tolls, unusual.tolls)
}

// How much longer the piece's wait gets, on one link.
spec fn Trial.stretch(self, end: End, other: Word, lead: u8) -> Int {
  match end {
    :arrival => lengthening(Int(@spots[@piece]) - @spots[other] - lead, @shift)
    :departure => lengthening(Int(@spots[other]) - @spots[@piece] - lead, -@shift)
  }
}

spec fn Trial.link_rise(self, link: Link) -> Int {
  if link.from == link.to { return 0 }
  if link.to == @piece { return link.count * @stretch(:arrival, link.from, link.lead) }
  if link.from == @piece { link.count * @stretch(:departure, link.to, link.lead) } else { 0 }
}

spec fn Trial.half_links_rise(self, end: End, halves: [HalfLink]) -> Int {
  halves.sum(half => half.count * @stretch(end, half.other, half.lead))
}

spec fn Trial.all_tolls_rise(self, tolls: [Toll]) -> Int {
  tolls.sum(toll => if toll.from == @piece or toll.to == @piece { @toll_rise(toll) } else { 0 })
}

spec fn Trial.net_rise(self, passage: Passage) -> Int {
  passage.rise(@spots, @spots[@piece], @shift) + passage.drift(@piece) * @shift
}

spec fn Trial.net_passages_rise(self, passages: [Passage]) -> Int {
  passages.sum(passage => @net_rise(passage))
}

spec fn Trial.last_rise(self, end: End, halves: [HalfLink], count: Int) -> Int {
  if halves.last() is some(half) { count * @stretch(end, half.other, half.lead) } else { 0 }
}

proof fn a_toll_gains_its_link(trial: Trial, before: Toll, after: Toll, link: Link) {
  require link.from != link.to, before.from == link.from, before.to == link.to
  require after.from == link.from, after.to == link.to
  require every apart in 0..drum.sectors {
    after.waiting[apart] == before.waiting[apart] + link.cost_between(0, apart)
  }

  claim if trial.piece == link.from or trial.piece == link.to {
    trial.toll_rise(after) == trial.toll_rise(before) + trial.link_rise(link)
  }
}

// What a trial really adds to the waiting.
spec fn Trial.rise(self, pieces: Pieces, profile: Profile) -> Int {
  profile.transitions.sum(step => @link_rise(pieces.link(step)))
}

// A full recalculation, from the sectors of the pieces' first words.
pub spec fn Links.cost(self, spots: [SmallSector]) -> Int {
  opaque
  @profile.transitions.sum(step => link_cost(spots, @pieces.link(step)))
}

spec fn link_cost(spots: [SmallSector], link: Link) -> Int {
  link.cost_between(spots.get(link.from) else 0, spots.get(link.to) else 0)
}

pub spec fn moved(spots: Spots, piece: Word, to: Int) -> [SmallSector] {
  spots[..].with_item_at(piece, u8(to.floor_mod(drum.sectors)))
}

proof fn a_quote_is_the_change(links: Links, trial: Trial) {
  spec after = moved(trial.spots, trial.piece, trial.spots[trial.piece] + trial.shift)

  require links.are_right()

  claim links.quote(trial) == links.cost(after) - links.cost(trial.spots)

  prove every link: Link {
    trial.link_rise(link) == link_cost(after, link) - link_cost(trial.spots, link)
  }
}

// Blank words' spots don't matter.
pub spec fn agree(spots: Spots, layout: Layout) -> Bool {
  every word: Word {
    layout.is_blank(word) or spots[word] == layout.sector_of(word)
  }
}

pub proof fn spots_give_the_cost(links: Links, spots: Spots, layout: Layout) {
  require links.are_right(), links.pieces.are_whole(layout), agree(spots, layout)
  require layout.word_count == links.pieces.word_count
  claim links.cost(spots) == links.profile.cost(layout)

  prove every step in links.profile.transitions {
    link_cost(spots, links.pieces.link(step)) == step.cost(layout)
  } by {
    // The tables are whole, so each entry is as far from its first word as the lead allows for.
    a_link_waits_as_its_transition(links.pieces, layout, step)
  }
}

// The part of a trial's rise that is on links to or from a table.
spec fn Trial.rise_at_tables(self, pieces: Pieces, steps: [Transition]) -> Int {
  steps.sum(step => {
    link = pieces.link(step)
    if pieces.is_table[link.from] or pieces.is_table[link.to] { @link_rise(link) } else { 0 }
  })
}

// A word's links are of four kinds, by its end of them and by what's at the other.
spec data Kind { end: End, is_with_table: Bool }

spec fn Trial.step_share(self, pieces: Pieces, kind: Kind, step: Transition) -> Int {
  link = pieces.link(step)
  other = link.piece_at(kind.end.opposite())
  if link.piece_at(kind.end) != @piece or other == @piece { return 0 }
  @half_link_share(pieces, kind, HalfLink { other, lead: link.lead, count: link.count })
}

spec fn Trial.half_link_share(self, pieces: Pieces, kind: Kind, half: HalfLink) -> Int {
  if pieces.is_table[half.other] != kind.is_with_table { return 0 }
  half.count * @stretch(kind.end, half.other, half.lead)
}

spec fn Trial.steps_share(self, pieces: Pieces, kind: Kind, steps: [Transition]) -> Int {
  steps.sum(step => @step_share(pieces, kind, step))
}

spec fn Trial.half_links_share(self, pieces: Pieces, kind: Kind, halves: [HalfLink]) -> Int {
  halves.sum(half => @half_link_share(pieces, kind, half))
}

spec fn Trial.positions_share(
  self,
  pieces: Pieces,
  kind: Kind,
  steps: [Transition],
  positions: [u32],
) -> Int {
  positions.sum(at => if steps.get(at) is some(step) { @step_share(pieces, kind, step) } else { 0 })
}

// The positions, from `from` on, of the transitions that have a word at one end.
spec fn positions_of(steps: [Transition], end: End, word: Word, from: Int) -> [Int] {
  decreases steps.size - from
  claim every at in result { 0 <= at < steps.size and steps[at].word_at(end) == word }

  if not 0 <= from < steps.size { return [] }
  rest = positions_of(steps, end, word, from + 1)
  if steps[from].word_at(end) == word { [from] + rest } else { rest }
}

proof fn positions_are_counted(steps: [Transition], end: End, word: Word, from: Int) {
  require 0 <= from <= steps.size
  decreases steps.size - from
  claim positions_of(steps, end, word, from).size
    == steps[from..].count(step => step.word_at(end) == word)
  claim positions_of(steps, end, word, from).size <= steps.count(step => step.word_at(end) == word)

  if from < steps.size { positions_are_counted(steps, end, word, from + 1) }
}

proof fn positions_miss_nothing(
  trial: Trial,
  pieces: Pieces,
  kind: Kind,
  steps: [Transition],
  from: Int,
  positions: [u32],
) {
  require 0 <= from <= steps.size, not pieces.is_table[trial.piece]
  require are_the_same(positions, positions_of(steps, kind.end, trial.piece, from))
  decreases steps.size - from
  claim trial.positions_share(pieces, kind, steps, positions)
    == trial.steps_share(pieces, kind, steps[from..])

  if from < steps.size {
    skipped = Int(steps[from].word_at(kind.end) == trial.piece)
    positions_miss_nothing(trial, pieces, kind, steps, from + 1, positions[skipped..])
  }
}

spec fn are_the_same(stored: [u32], positions: [Int]) -> Bool {
  stored.size == positions.size and every n in 0..stored.size { stored[n] == positions[n] }
}

proof fn the_kinds_share_the_rise(trial: Trial, pieces: Pieces, profile: Profile) {
  spec steps = profile.transitions
  claim if pieces.is_table[trial.piece] {
    trial.rise(pieces, profile) == trial.rise_at_tables(pieces, steps)
  } else {
    trial.rise(pieces, profile)
        == trial.steps_share(pieces, Kind { end: :arrival, is_with_table: false }, steps)
          + trial.steps_share(pieces, Kind { end: :departure, is_with_table: false }, steps)
          + trial.rise_at_tables(pieces, steps)
      and trial.rise_at_tables(pieces, steps)
        == trial.steps_share(pieces, Kind { end: :arrival, is_with_table: true }, steps)
          + trial.steps_share(pieces, Kind { end: :departure, is_with_table: true }, steps)
  }
}

proof fn drift_is_taken_back(trial: Trial, passages: [Passage]) {
  claim trial.net_passages_rise(passages)
    == trial.passages_rise(passages)
      + passages.sum(passage => passage.drift(trial.piece)) * trial.shift
}

spec fn Trial.both_shares(
  self,
  pieces: Pieces,
  is_with_table: Bool,
  inward: [HalfLink],
  outward: [HalfLink],
) -> Int {
  @half_links_share(pieces, Kind { end: :arrival, is_with_table }, inward)
    + @half_links_share(pieces, Kind { end: :departure, is_with_table }, outward)
}

spec fn are_loose(pieces: Pieces, passages: [Passage]) -> Bool {
  every passage in passages {
    pieces.is_loose(passage.before) and pieces.is_loose(passage.after)
  }
}

// Any move of the piece is quoted what it really costs, and a shove only spreads to loose words.
spec fn Links.describe(self, piece: Word, pieces: Pieces, profile: Profile) -> Bool {
  (every trial: Trial {
    trial.piece != piece or @quote(trial) == trial.rise(pieces, profile)
  })
    and if pieces.is_loose(piece) {
      are_loose(pieces, @usual_of(piece)) and are_loose(pieces, @unusual_of(piece).passages)
    }
}

pub spec fn Links.are_right(self) -> Bool {
  opaque
  @profile.stays_below(@pieces.word_count)
    and (every word in @movable { @pieces.is_loose(word) })
    and every word: Word { @describe(word, @pieces, @profile) }
}

spec fn Links.only_differ_at(self, before: Links, piece: Word) -> Bool {
  @tolls == before.tolls and every word: Word {
    if word != piece {
      @junction_numbers[word] == before.junction_numbers[word]
        and @sole[word] == before.sole[word]
        and @usual_of(word) == before.usual_of(word)
        and @unusual_of(word) == before.unusual_of(word)
    }
  }
}
