// The terms that a shove's claims use, and their lemmas. None of this is compiled.
part of placement

spec fn Shove.is_idle(self) -> Bool {
  every word: Word { @distances[word] == 0 }
}

spec fn Headway.is_within(self, reach: Int) -> Bool {
  0 <= @caught_up <= @sent <= @queued
    and 0 <= @trade_count <= @sent <= reach
    and (@sent > 0 or @traded_sectors == 0)
}

// The queue has each word that has somewhere to go, once, and they're all loose. A shove of no
// distance has just its first word.
spec fn Shove.has_queued(self, queued: Int, pieces: Pieces) -> Bool {
  1 <= queued <= capacity + 1
    and (every n in 0..queued { pieces.is_loose(@queue[n]) })
    and (every n in 0..queued { queued == 1 or @distances[@queue[n]] > 0 })
    and (every later in 0..queued {
      every earlier in 0..later { @queue[earlier] != @queue[later] }
    })
    and every word: Word {
      @distances[word] == 0 or any n in 0..queued { @queue[n] == word }
    }
}

// Words have only joined the queue, or been given further to go.
spec fn Shove.has_grown(self, queued: Int, before: Shove, queued_before: Int) -> Bool {
  0 <= queued_before <= queued <= capacity + 1
    and (@targets, @displaced, @traders) == (before.targets, before.displaced, before.traders)
    and (every n in 0..queued_before { @queue[n] == before.queue[n] })
    and (every n in queued_before..queued { before.distances[@queue[n]] == 0 })
    and every word: Word { @distances[word] >= before.distances[word] }
}

// The layout after a word is sent to a sector. This is what one step of a shove means.
spec fn after_sending(
  layout: Layout,
  is_table_word: WordFlags,
  word: Word,
  to: Sector,
  track: Track,
) -> Layout {
  target = layout.vacancy(to) else drum.address(track, to)
  if is_table_word[layout.occupants[target]] {
    layout
  } else {
    layout.swapped(layout.addresses[word], target)
  }
}

spec fn after_sending_all(
  layout: Layout,
  is_table_word: WordFlags,
  words: [Word],
  targets: [SmallSector],
  track: Track,
) -> Layout {
  decreases words.size

  if words.is_empty() or targets.is_empty() { return layout }
  (last, to) = (words[words.size - 1], targets[targets.size - 1])
  before = after_sending_all(
    layout,
    is_table_word,
    words[..words.size - 1],
    targets[..targets.size - 1],
    track,
  )
  after_sending(before, is_table_word, last, to, track)
}

// The layout after the words in part of the queue have been sent to their targets.
spec fn Shove.plan(
  self,
  layout: Layout,
  is_table_word: WordFlags,
  from: Int,
  until: Int,
  track: Track,
) -> Layout {
  if not 0 <= from <= until <= longest_shove { return layout }
  after_sending_all(layout, is_table_word, @queue[from..until], @targets[from..until], track)
}

// The turns so far lead to `planned`, both from the layout `before` the shove and from the real
// one, which has had some of them.
spec fn Shove.leads_to(
  self,
  planned: Layout,
  before: Layout,
  layout: Layout,
  is_table_word: WordFlags,
  so_far: Headway,
  track: Track,
) -> Bool {
  planned.word_count == before.word_count
    and layout.word_count == before.word_count
    and planned == @plan(before, is_table_word, 0, so_far.sent, track)
    and planned == @plan(layout, is_table_word, so_far.caught_up, so_far.sent, track)
    and (so_far.sent > 0 or planned == layout)
}

// Each word whose spot has changed is in the queue or was displaced, so `tidy` will find it.
spec fn Shove.lists_each_change(self, spots: Spots, before: Spots, so_far: Headway) -> Bool {
  so_far.trade_count <= longest_shove and every word: Word {
    spots[word] == before[word]
      or word == @queue[0]
      or @distances[word] > 0
      or any n in 0..so_far.trade_count { @displaced[n] == word }
  }
}

// Who is on `track` in each sector of the `planned` layout can be told without catching up. It's
// the last word to trade its way in, or else the one in the real layout, unless that may have left.
spec fn Shove.knows_the_track(
  self,
  planned: Layout,
  layout: Layout,
  track: Track,
  so_far: Headway,
) -> Bool {
  (sent, queued) = (so_far.sent, so_far.queued)
  0 <= sent <= queued <= capacity + 1 and every sector in 0..drum.sectors {
    at = drum.address(track, sector)
    if has_bit(so_far.traded_sectors, sector) {
      trader = @traders[sector]
      planned.occupants[at] == trader
        and not planned.is_blank(trader)
        and @distances[trader] > 0
        and every n in sent..queued { @queue[n] != trader }
    } else {
      there = layout.occupants[at]
      layout.is_blank(there) or @distances[there] > 0 or planned.occupants[at] == there
    }
  }
}

// Sending a word only changes who's on the track where that word was, in a vacancy, or by a trade.
proof fn the_track_stays_known(
  before: Shove,
  after: Shove,
  planned: Layout,
  next: Layout,
  layout: Layout,
  track: Track,
  earlier: Headway,
  so_far: Headway,
  to: Sector,
) {
  spec sent = earlier.sent
  spec queued = earlier.queued

  require 0 <= sent < queued <= capacity + 1 and layout.word_count == planned.word_count

  spec word = before.queue[sent]
  spec has_traded = so_far.trade_count > earlier.trade_count
  spec traded = earlier.traded_sectors

  require so_far.sent == sent and so_far.queued == queued
  require so_far.traded_sectors == if has_traded { traded | (u64(1) << to) } else { traded }
  require before.knows_the_track(planned, layout, track, earlier)
  require before.distances[word] > 0 and not planned.is_blank(word)
  require every n in sent + 1..queued { before.queue[n] != word }
  require after.queue == before.queue and after.distances == before.distances
  require every sector in 0..drum.sectors {
    after.traders[sector] == if has_traded and sector == to { word } else { before.traders[sector] }
  }

  require next.word_count == planned.word_count and every at: Address {
    there = planned.occupants[at]
    if has_traded and at == drum.address(track, to) {
      next.occupants[at] == word
    } else {
      next.occupants[at] == there or there == word or planned.is_blank(there)
    }
  }

  claim after.knows_the_track(next, layout, track, Headway { ..so_far, sent: sent + 1 })
}
