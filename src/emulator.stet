// Runs the Meridian. It never turns the drum: each wait is worked out, and added to the clock.
import ./drum { Address, Sector }
import ./instruction { Instruction, Op, fraction_bits }

// A word takes one word time to pass the head. An instruction then takes one more to decode, and
// another if it's indexed.
const transfer_time = 1
const decode_time = 1
const indexing_time = 1

// What's on the drum, by address, and where to start.
pub data Image { words: List<i32>, entry: Address } where words.size == drum.capacity

pub type Purpose = instruction | operand | table_entry

// One visit to the drum. The machine waits for the word, and then works until it wants the next.
pub data Access { purpose: Purpose, address: Address, wait: Sector, work: u8 }

// What one instruction takes from the drum.
pub data Accesses { fetch: Access, operand: Access? }

// `finished` is when the line's last character was printed, in word times from the start.
pub data Line { text: Text, finished: Size }

pub type Fault = not_an_instruction | off_the_drum | quotient_too_large

// `clock` counts word times, and is at `start` as the first instruction reaches its head.
// `line_times` has when each line feed was printed.
pub type Machine {
  pub readonly words: List<i32>,
  pub readonly accumulator: i32 = 0,
  pub readonly index: i32 = 0,
  pub readonly link: Address,
  pub readonly at: Address,
  pub readonly printed: List<u8> = [],
  pub readonly has_halted: Bool = false,
  pub readonly start: Sector,
  pub readonly clock: Size,
  line_times: List<Size> = [],
} where words.size == drum.capacity

// The link register starts at the entry, since a fixed address would hold a different word in each
// layout.
pub fn Machine.new(take image: Image) -> Machine {
  Image { words, entry } = take image
  start = drum.sector_of(entry)
  Machine { words, link: entry, at: entry, start, clock: start }
}

pub fn Machine.elapsed(self) -> Size { @clock - @start }

// The printer gives up a line when it gets a line feed.
pub fn Machine.lines(self) -> List<Line> {
  claim result.map(line => line.text) == lines_in(@printed)

  texts = lines_in(@printed)
  List.filled_by(texts.size, n => Line { text: texts[n], finished: @line_times[n] })
}

pub fn lines_in(printed: [u8]) -> List<Text> {
  var lines: List<Text> = printed.split('\n').map(line => line.utf8_lossy())
  _ = lines.pop()
  lines
}

// Turns the drum one word at a time, and returns when an address arrives at its head.
spec fn arrival(now: Int, address: Int) -> Int {
  decreases (address - now).floor_mod(64)

  if now.floor_mod(64) == address.floor_mod(64) { now } else { arrival(now + 1, address) }
}

// When the machine has finished an instruction, as README.md describes it.
spec fn time_after(machine: Machine, order: Instruction) -> Int {
  decoded = arrival(machine.clock, machine.at) + if order.is_indexed { 3 } else { 2 }
  operand = machine.operand_of(order)
  order.op.time + if order.op.operand is :word { arrival(decoded, operand) + 1 } else { decoded }
}

// Obeys one instruction.
pub inline fn Machine.step(edit self) -> Accesses {
  claim if succeeds {
    instruction.decode((old self).words[old @at]) is some(order)
      and @clock == time_after(old self, order)
  }

  // The accesses account for all of that time.
  claim if succeeds {
    result.are_timed_from(old @clock) and @clock == old @clock + result.time()
  }

  claim if succeeds { @has_obeyed(old self, result) }

  order = instruction.decode(@words[@at]) else fail Fault.not_an_instruction
  operand = effective_operand(order, @index)
  op = order.op

  fetch_time = u8(transfer_time + decode_time + if order.is_indexed { indexing_time } else { 0 })
  accesses = if op.operand is :word {
    purpose: Purpose = if order.is_indexed { :table_entry } else { :operand }
    fetch = visit(edit @clock, :instruction, @at, fetch_time)
    Accesses { fetch, operand: visit(edit @clock, purpose, operand, transfer_time + op.time) }
  } else {
    Accesses { fetch: visit(edit @clock, :instruction, @at, fetch_time + op.time), operand: none }
  }

  value = if op.operand is :word { @words[operand] } else { i32(operand) }
  @accumulator = calculate(op, @accumulator, value) else fail Fault.quotient_too_large
  @at = order.next
  match op {
    :store => @words[operand] = @accumulator
    :set_index => @index = @accumulator
    :if_negative => if @accumulator < 0 { @at = operand }
    :if_zero => if @accumulator == 0 { @at = operand }
    :call => @link = operand
    :resume => @at = @link
    :print => @print()
    :halt => @has_halted = true
    else => {}
  }

  accesses
}

pub spec fn Machine.operand_of(self, order: Instruction) -> Int {
  order.operand + if order.is_indexed { @index } else { 0 }
}

// What a step does, apart from the time that it takes.
pub spec fn Machine.has_obeyed(self, before: Machine, accesses: Accesses) -> Bool {
  order = instruction.decode(before.words[before.at]) else return false
  (op, operand) = (order.op, before.operand_of(order))
  word = before.words.get(operand) else return false
  is_taken = (op is :if_negative and @accumulator < 0) or (op is :if_zero and @accumulator == 0)
  decoding = if order.is_indexed { 3 } else { 2 }
  calculate(op, before.accumulator, if op.operand is :word { word } else { i32(operand) })
      == @accumulator
    and @words
      == (if op is :store {
        before.words.with_item_at(operand, @accumulator)
      } else {
        before.words
      })
    and @index == (if op is :set_index { @accumulator } else { before.index })
    and @link == (if op is :call { operand } else { before.link })
    and @at == (if is_taken { operand } else if op is :resume { before.link } else { order.next })
    and @printed
      == (if op is :print { before.printed + characters(@accumulator) } else { before.printed })
    and @has_halted == (before.has_halted or op is :halt)
    and @start == before.start
    and accesses.fetch.address == before.at
    and match accesses.operand {
      some(access) => op.operand is :word
        and (access.address, accesses.fetch.work, access.work) == (operand, decoding, 1 + op.time)
        and (access.purpose is :table_entry) == order.is_indexed
      none => op.operand is not :word and accesses.fetch.work == decoding + op.time
    }
}

// Each wait ends as its word arrives.
pub spec fn Accesses.are_timed_from(self, now: Int) -> Bool {
  @fetch.wait == (@fetch.address - now).floor_mod(drum.sectors)
    and if @operand is some(access) {
      access.wait == (Int(access.address) - @fetch.address - @fetch.work).floor_mod(drum.sectors)
    }
}

pub spec fn Accesses.time(self) -> Int {
  @fetch.wait + @fetch.work + if @operand is some(access) { access.wait + access.work } else { 0 }
}

fn Machine.print(edit self) {
  claim @printed == old @printed + characters(@accumulator)

  spec bytes = u32.wrap(@accumulator).be_bytes()
  for n, byte in u32.wrap(@accumulator).be_bytes() {
    invariant @printed == old @printed + bytes[..n].filter(each => each != 0)

    if byte != 0 { @printed.push(byte) }
    if byte == '\n' { @line_times.push(@elapsed()) }
  }
}

pub spec fn characters(word: i32) -> [u8] { u32.wrap(word).be_bytes().filter(byte => byte != 0) }

// Moves the clock past the wait for a word, and the work that follows it.
inline fn visit(edit clock: Size, purpose: Purpose, address: Address, work: u8) -> Access {
  claim old clock + result.wait == arrival(old clock, address)

  wait = drum.wait(clock, drum.sector_of(address))
  clock += wait + work
  Access { purpose, address, wait, work }
}

// Returns what an operation leaves in the accumulator, or none if it's a quotient that won't fit.
// `value` is the word from the drum, or else the operand itself.
pub inline fn calculate(op: Op, accumulator: i32, value: i32) -> i32? {
  match op {
    :load => value
    :add => accumulator +% value
    :subtract => accumulator -% value
    :mask => accumulator & value
    :multiply => i32.wrap((Int(accumulator) * value) >> fraction_bits)
    :divide => quotient(accumulator, value)
    :negate => 0 -% accumulator
    :shift_left => accumulator <<% shift_count(value)
    :shift_right => accumulator >> shift_count(value)
    :store | :set_index | :if_negative | :if_zero | :call | :resume | :print | :halt => accumulator
  }
}

inline fn effective_operand(order: Instruction, index: i32) -> Address {
  if not order.is_indexed { return order.operand }

  address = Int(order.operand) + index
  if not 0 <= address < drum.capacity { fail Fault.off_the_drum }
  u16(address)
}

fn quotient(dividend: i32, divisor: i32) -> i32? {
  if divisor == 0 { none } else { i32.of((Int(dividend) << fraction_bits) / divisor) }
}

// The shifter only reads the operand's last five bits.
inline fn shift_count(operand: i32) -> Int { Int(operand).floor_mod(32) }
