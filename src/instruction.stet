// The order code of the Meridian, an imaginary computer of the 1950s.
//
// It has an accumulator, an index register and a link register. Words have 32 bits, and arithmetic
// wraps. `multiply` and `divide` put the binary point after the second bit, so 2^30 stands for 1.
import ./drum { Address }

// What an instruction's operand field holds. A `word` is fetched from the drum or written to it.
pub type OperandKind = word | code | count | unused

pub const fraction_bits = 30

// `time` is the word times that an operation takes once it has its operand.
pub table Op  | operand: OperandKind | time: u8 {
  load        | :word                | 1
  store       | :word                | 1
  add         | :word                | 1
  subtract    | :word                | 1
  mask        | :word                | 1
  multiply    | :word                | 16
  divide      | :word                | 32
  negate      | :unused              | 1
  shift_left  | :count               | 2
  shift_right | :count               | 2  // keeps the sign
  set_index   | :unused              | 1  // copies the accumulator to the index register
  if_negative | :code                | 1  // goes to the operand, in place of the successor
  if_zero     | :code                | 1
  call        | :code                | 1  // puts the operand in the link register
  resume      | :unused              | 1  // goes to the address in the link register
  print       | :unused              | 8  // prints the accumulator's nonzero bytes, highest first
  halt        | :unused              | 0
}

// Every instruction names its successor. An indexed one adds the index register to its operand.
pub data Instruction { op: Op, is_indexed: Bool = false, operand: Address = 0, next: Address = 0 }

// From the top, a word has the operation's number, the index bit, the operand and the successor.
// Operations are numbered from 1, so that a blank word isn't an instruction.
pub fn Instruction.encode(self) -> i32 {
  claim decode(result) == self

  head = (Int(@op) + 1) * 2 + Int(@is_indexed)
  i32((head * drum.capacity + @operand) * drum.capacity + @next)
}

pub inline fn decode(word: i32) -> Instruction? {
  bits = u32.wrap(word)
  Instruction {
    op: try Op.all.get(Int(bits >> 25) - 1),
    is_indexed: (bits >> 24) % 2 == 1,
    operand: u16((bits >> 12) % drum.capacity),
    next: u16(bits % drum.capacity),
  }
}

expect Instruction { op: :add, is_indexed: true, operand: 0xabc, next: 0x123 }.encode()
  == 0x07ab_c123

expect decode(0) is none and decode(-1) is none
