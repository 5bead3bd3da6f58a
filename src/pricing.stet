// What a price means. None of this is compiled.
part of links

// A move to be priced: with the words in these sectors, the piece goes `shift` sectors later.
pub spec data Trial { spots: Spots, piece: Word, shift: Sector }

// Returns how much longer a wait gets when `delay` is added to it, since it may wrap round.
spec fn lengthening(wait: Int, delay: Int) -> Int {
  (wait + delay).floor_mod(drum.sectors) - wait.floor_mod(drum.sectors)
}

spec fn Passage.rise(self, spots: Spots, at: Sector, shift: Sector) -> Int {
  @count * (
    lengthening(at - spots[@before] - @lead_in, shift)
      + lengthening(spots[@after] - at - @lead_out, -shift)
  )
}

spec fn Trial.passages_rise(self, passages: [Passage]) -> Int {
  passages.sum(passage => passage.rise(@spots, @spots[@piece], @shift))
}

spec fn Trial.toll_rise(self, toll: Toll) -> Int {
  (apart, change) = if @piece == toll.from {
    (Int(@spots[toll.to]) - @spots[@piece], -@shift)
  } else {
    (Int(@spots[@piece]) - @spots[toll.from], @shift)
  }

  toll.waiting[(apart + change).floor_mod(drum.sectors)]
    - toll.waiting[apart.floor_mod(drum.sectors)]
}

spec fn Trial.tolls_rise(self, tolls: [Toll], positions: [Size]) -> Int {
  positions.sum(at => if tolls.get(at) is some(toll) { @toll_rise(toll) } else { 0 })
}

spec fn Links.usual_of(self, piece: Word) -> [Passage] {
  junction = @junctions.get(@junction_numbers[piece] - 1) else return [@sole[piece]]
  junction.usual[..]
}

spec fn Links.unusual_of(self, piece: Word) -> Unusual {
  nothing = Unusual { passages: [], drift: 0, tolls: [] }
  junction = @junctions.get(@junction_numbers[piece] - 1) else return nothing
  at = junction.unusual else return nothing
  @unusual.get(at) else nothing
}

// What a piece's passages and tolls say that a move costs.
pub spec fn Links.quote(self, trial: Trial) -> Int {
  unusual = @unusual_of(trial.piece)
  trial.passages_rise(@usual_of(trial.piece))
    + trial.passages_rise(unusual.passages)
    + unusual.drift * trial.shift
    + trial.tolls_rise(@tolls, unusual.tolls)
}
