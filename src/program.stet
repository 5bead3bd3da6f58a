// A program whose words haven't been placed yet.
import ./drum { Address }
import ./emulator { Image }
import ./instruction { Instruction }
import ./layout { Layout }

// Words are numbered as they were written, with the instructions first. The naive layout puts each
// at the address that has its number.
pub type Word = Address

// An index counts addresses, so a table's words have to stay consecutive.
pub data Table { first: Word, size: Size } where size >= 1

// `routine` is the part of the program that the report charges an instruction's time to.
pub data Order { instruction: Instruction, routine: Size }

// The instructions' operands and successors are Words.
pub data Program {
  code: List<Order>,
  numbers: List<i32>,
  tables: List<Table>,
  routines: List<Text>,
  entry: Word,
} where code.size + numbers.size <= drum.capacity

pub fn Program.size(self) -> Size { @code.size + @numbers.size }

pub fn Program.naive_layout(self) -> Layout { Layout.naive(@size()) }

// Returns what's on the drum when the words are placed by `layout`.
pub fn Program.image(self, layout: Layout) -> Image {
  // No word overwrites another.
  claim every word: Word {
    result.words[layout.addresses[word]] == @contents(word, layout)
  }

  Image {
    words: layout.occupants.map(word => @contents(word, layout)),
    entry: layout.addresses[@entry],
  }
}

fn Program.contents(self, word: Word, layout: Layout) -> i32 {
  if word < @code.size { return relocated(@code[word].instruction, layout).encode() }
  if word < @size() { @numbers[Int(word) - @code.size] } else { 0 }
}

fn relocated(written: Instruction, layout: Layout) -> Instruction {
  operand = match written.op.operand {
    :word | :code => layout.addresses[written.operand]
    :count | :unused => written.operand
  }

  Instruction { ..written, operand, next: layout.addresses[written.next] }
}
