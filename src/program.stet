// A program whose words haven't been placed yet.
import ./drum { Address }
import ./emulator { Image }
import ./instruction { Instruction }
import ./layout { Layout }

// Words are numbered as they were written, with the instructions first. The naive layout puts each
// at the address that has its number.
pub type Word = Address

// An index counts addresses, so a table's words have to stay consecutive.
pub data Table { first: Word, size: Size } where size >= 1

pub inline fn Table.has(self, word: Word) -> Bool { 0 <= Int(word) - @first < @size }

// `routine` is the part of the program that the report charges an instruction's time to.
pub data Order { instruction: Instruction, routine: Size }

// The instructions' operands and successors are Words. What a program does mustn't depend on where
// its words are, so it never reads or writes an instruction, and never obeys a number.
pub data Program {
  code: List<Order>,
  numbers: List<i32>,
  tables: List<Table>,
  routines: List<Text>,
  entry: Word,
}
  where code.size + numbers.size <= drum.capacity,
    entry < code.size,
    every order in code { is_movable(order.instruction, code.size, numbers.size) },
    every table in tables {
      code.size <= table.first and table.size <= code.size + numbers.size - table.first
    },
    every later in 0..tables.size {
      every earlier in 0..later {
        tables[earlier].size <= Int(tables[later].first) - tables[earlier].first
      }
    }

fn is_movable(written: Instruction, code_size: Size, number_count: Size) -> Bool {
  written.next < code_size and match written.op.operand {
    :word => code_size <= written.operand < code_size + number_count
    :code => written.operand < code_size and not written.is_indexed
    :count | :unused => not written.is_indexed
  }
}

pub fn Program.size(self) -> Size { @code.size + @numbers.size }

// A variable is a word that some instruction stores into.
pub type Variables { flags: [Bool; drum.capacity] }

pub inline fn Variables.has(self, word: Word) -> Bool { @flags[word] }

pub fn Program.variables(self) -> Variables {
  var flags = [false; drum.capacity]
  for order in @code {
    if order.instruction.op is :store { flags[order.instruction.operand] = true }
  }

  Variables { flags }
}

pub fn Program.naive_layout(self) -> Layout { Layout.naive(@size()) }

// The layout is of this program's words, and breaks none of its tables.
pub spec fn Program.can_use(self, layout: Layout) -> Bool {
  layout.word_count == @size() and @tables_are_whole(layout)
}

// Each entry of a table is as far from its first as it was written.
pub spec fn Program.tables_are_whole(self, layout: Layout) -> Bool {
  every table in @tables { table.is_whole(layout) }
}

pub spec fn Table.is_whole(self, layout: Layout) -> Bool {
  every word: Word {
    if @has(word) {
      layout.addresses[word] - layout.addresses[@first] == word - @first
    }
  }
}

pub fn Program.first_broken_table(self, layout: Layout) -> Table? {
  claim (result is none) == @tables_are_whole(layout)

  for table in @tables {
    if not table.check_whole(layout) { return table }
  }

  none
}

fn Table.check_whole(self, layout: Layout) -> Bool {
  require @size <= drum.capacity - @first
  claim result == @is_whole(layout)

  base = Int(layout.addresses[@first])
  for entry in 0..@size {
    word: Word = u16(@first + entry)
    if layout.addresses[word] != base + entry { return false }
  }

  true
}

// Returns what's on the drum when the words are placed by `layout`.
pub fn Program.image(self, layout: Layout) -> Image {
  require @first_broken_table(layout) is none

  // No word overwrites another.
  claim every word: Word {
    result.words[layout.addresses[word]] == @contents(word, layout)
  }

  claim @is_loaded(result.words, layout, @numbers) and result.entry == layout.addresses[@entry]

  Image {
    words: layout.occupants.map(word => @contents(word, layout)),
    entry: layout.addresses[@entry],
  }
}

// Each instruction and each number is at its own address.
pub spec fn Program.is_loaded(self, words: [i32], layout: Layout, numbers: [i32]) -> Bool {
  words.size == drum.capacity and numbers.size == @numbers.size and every word: Word {
    found = words[layout.addresses[word]]
    if word < @code.size {
      instruction.decode(found) == relocated(@code[word].instruction, layout)
    } else if word < @size() {
      found == numbers[word - @code.size]
    }
  }
}

fn Program.contents(self, word: Word, layout: Layout) -> i32 {
  if word < @code.size { return relocated(@code[word].instruction, layout).encode() }
  if word < @size() { @numbers[Int(word) - @code.size] } else { 0 }
}

pub fn relocated(written: Instruction, layout: Layout) -> Instruction {
  operand = match written.op.operand {
    :word | :code => layout.addresses[written.operand]
    :count | :unused => written.operand
  }

  Instruction { ..written, operand, next: layout.addresses[written.next] }
}
