// A program whose words haven't been placed yet.
import ./drum { Address }
import ./emulator { Image }
import ./instruction { Instruction }

// Words are numbered as they were written, with the instructions first. The naive layout puts each
// at the address that has its number.
pub type Word = Address

// An index counts addresses, so a table's words have to stay consecutive.
pub data Table { first: Word, size: Size } where size >= 1

// `routine` is the part of the program that the report charges an instruction's time to.
pub data Order { instruction: Instruction, routine: Size }

// The instructions' operands and successors are Words.
pub data Program {
  code: List<Order>,
  numbers: List<i32>,
  tables: List<Table>,
  routines: List<Text>,
  entry: Word,
} where code.size + numbers.size <= drum.capacity

pub fn Program.size(self) -> Size { @code.size + @numbers.size }

pub fn Program.image(self) -> Image {
  var words = @code.map(order => order.instruction.encode())
  words.extend(@numbers)
  words.grow_to(drum.capacity, 0)
  Image { words, entry: @entry }
}
