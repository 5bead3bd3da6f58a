// Runs the Meridian. It never turns the drum: each wait is worked out, and added to the clock.
import ./drum { Address, Sector }
import ./instruction { Instruction, fraction_bits }

// A word takes one word time to pass the head. An instruction then takes one more to decode, and
// another if it's indexed.
const transfer_time = 1
const decode_time = 1
const indexing_time = 1

// What's on the drum, by address, and where to start.
pub data Image { words: List<i32>, entry: Address } where words.size == drum.capacity

pub type Purpose = instruction | operand | table_entry

// One visit to the drum. The machine waits for the word, and then works until it wants the next.
pub data Access { purpose: Purpose, address: Address, wait: Sector, work: u8 }

// `finished` is when the line's last character was printed, in word times from the start.
pub data Line { text: Text, finished: Size }
pub data Run { lines: List<Line>, elapsed: Size }

pub type Fault = not_an_instruction | off_the_drum | quotient_too_large

// The printer gives up a line when it gets a line feed.
type Printer { lines: List<Line> = [], line: List<u8> = [] }

fn Printer.print(edit self, word: i32, now: Size) {
  for byte in u32.wrap(word).be_bytes() {
    if byte == '\n' {
      @lines.push(Line { text: @line.utf8_lossy(), finished: now })
      @line.clear()
    } else if byte != 0 {
      @line.push(byte)
    }
  }
}

// Runs until the program halts, and tells `observe` of each access. The stopwatch starts as the
// first instruction reaches its head. The link register starts at the entry, since a fixed address
// would hold a different word in each layout.
pub fn run(image: Image, observe: fn(Access)) -> Run {
  var words = copy image.words, printer = Printer {}
  var accumulator = i32(0), index = i32(0), link = image.entry, at = image.entry
  start = drum.sector_of(at)
  var clock: Size = start
  loop {
    order = instruction.decode(words[at]) else fail Fault.not_an_instruction
    operand = effective_operand(order, index)
    op = order.op

    fetch_time = u8(transfer_time + decode_time + if order.is_indexed { indexing_time } else { 0 })
    if op.operand is :word {
      purpose: Purpose = if order.is_indexed { :table_entry } else { :operand }
      observe(visit(edit clock, :instruction, at, fetch_time))
      observe(visit(edit clock, purpose, operand, transfer_time + op.time))
    } else {
      observe(visit(edit clock, :instruction, at, fetch_time + op.time))
    }

    at = order.next
    match op {
      :load => accumulator = words[operand]
      :store => words[operand] = accumulator
      :add => accumulator = accumulator +% words[operand]
      :subtract => accumulator = accumulator -% words[operand]
      :mask => accumulator &= words[operand]
      :multiply => accumulator = i32.wrap((Int(accumulator) * words[operand]) >> fraction_bits)
      :divide => accumulator = quotient(accumulator, words[operand])
      :negate => accumulator = 0 -% accumulator
      :shift_left => accumulator = accumulator <<% shift_count(operand)
      :shift_right => accumulator >>= shift_count(operand)
      :set_index => index = accumulator
      :if_negative => if accumulator < 0 { at = operand }
      :if_zero => if accumulator == 0 { at = operand }
      :call => link = operand
      :resume => at = link
      :print => printer.print(accumulator, clock - start)
      :halt => return Run { lines: printer.lines, elapsed: clock - start }
    }
  }
}

// Moves the clock past the wait for a word, and the work that follows it.
inline fn visit(edit clock: Size, purpose: Purpose, address: Address, work: u8) -> Access {
  wait = drum.wait(clock, drum.sector_of(address))
  clock += wait + work
  Access { purpose, address, wait, work }
}

inline fn effective_operand(order: Instruction, index: i32) -> Address {
  if not order.is_indexed { return order.operand }

  address = Int(order.operand) + index
  if not 0 <= address < drum.capacity { fail Fault.off_the_drum }
  u16(address)
}

fn quotient(dividend: i32, divisor: i32) -> i32 {
  if divisor == 0 { fail Fault.quotient_too_large }
  i32.of((Int(dividend) << fraction_bits) / divisor) else fail Fault.quotient_too_large
}

// The shifter only reads the operand's last five bits.
inline fn shift_count(operand: Address) -> Int { Int(operand) % 32 }
