// What can be moved. A *piece* is a table, or a word that isn't in one, and goes by its first word.
import ./drum { capacity }
import ./layout { Layout }
import ./profile { End, Transition }
import ./program { Program, Table, Word }

// Says which piece each word is part of. Words from `word_count` on are blank.
pub type Pieces {
  pub readonly first_word: List<Word>,
  pub readonly is_table: List<Bool>,
  pub readonly word_count: Size,
} where first_word.size == capacity, is_table.size == capacity
  claim every word in 0..capacity {
    if @is_table[word] {
      word < @word_count
        and @is_table[@first_word[word]]
        and @first_word[@first_word[word]] == @first_word[word]
    } else {
      @first_word[word] == word
    }
  }

pub fn Pieces.of(program: Program) -> Pieces {
  claim result.are_of(program)

  var first_word: List<Word> = List.filled_by(capacity, word => u16(word))
  var is_table = List.filled(capacity, false)
  for table in program.tables {
    first_word[table.first..table.first + table.size].fill(table.first)
    is_table[table.first..table.first + table.size].fill(true)
  }

  Pieces { first_word, is_table, word_count: program.size() }
}

pub spec fn Pieces.are_of(self, program: Program) -> Bool {
  @word_count == program.size()
    and (every table in program.tables { @has_table(table) })
    and every word: Word {
      if @is_table[word] {
        any table in program.tables { table.has(word) }
      }
    }
}

pub spec fn Pieces.has_table(self, table: Table) -> Bool {
  table.first + table.size <= capacity and every word: Word {
    table.has(word) == (@is_table[word] and @first_word[word] == table.first)
  }
}

// A loose word is one of the program's that can move by itself.
pub spec fn Pieces.is_loose(self, word: Word) -> Bool { word < @word_count and not @is_table[word] }

pub spec fn Pieces.are_whole(self, layout: Layout) -> Bool {
  every word: Word {
    Int(layout.addresses[word]) - layout.addresses[@first_word[word]] == word - @first_word[word]
  }
}

pub proof fn whole_pieces_are_whole_tables(pieces: Pieces, program: Program, layout: Layout) {
  require pieces.are_of(program), pieces.are_whole(layout)
  claim program.tables_are_whole(layout)
}

// A transition between two pieces. There's no wait when `to` is `lead` sectors after `from`.
pub data Link { from: Word, to: Word, lead: u8, count: u32 }

pub inline fn Link.piece_at(self, end: End) -> Word {
  if end is :arrival { @to } else { @from }
}

// All the waiting on a link, when its two pieces are in these sectors.
pub spec fn Link.cost_between(self, from: Int, to: Int) -> Int {
  @count * (to - from - @lead).floor_mod(drum.sectors)
}

// The lead is the transition's gap, allowing for how far each word is into its piece.
pub fn Pieces.link(self, step: Transition) -> Link {
  claim never panics

  (from, to) = (@first_word[step.from], @first_word[step.to])
  lead = drum.wrap(Int(step.from) - from + step.gap - (Int(step.to) - to))
  Link { from, to, lead: u8(lead), count: step.count }
}

// While the pieces are whole, their first words alone decide a wait.
pub proof fn a_link_waits_as_its_transition(pieces: Pieces, layout: Layout, step: Transition) {
  spec link = pieces.link(step)

  require pieces.are_whole(layout)

  claim link.cost_between(layout.sector_of(link.from), layout.sector_of(link.to))
    == step.cost(layout)
}
