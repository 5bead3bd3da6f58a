// A plain Meridian that turns its drum one word at a time, written from the machine's description
// in README.md. It shares no code with the emulator, and mustn't.

const op_names = """
  load store add subtract mask multiply divide negate shift_left shift_right set_index
  if_negative if_zero call resume print halt
  """

// `visits` has each address that was read or written, and when it began to pass the head.
pub data Trace { visits: List<(Int, Int)> = [], printed: List<u8> = [], elapsed: Int = 0 }

pub type Stopped {}

type SlowDrum { under_heads: Int, trace: Trace }

fn SlowDrum.turn(edit self, word_times: Int) {
  for _ in 0..word_times {
    @under_heads = if @under_heads == 63 { 0 } else { @under_heads + 1 }
    @trace.elapsed += 1
  }
}

fn SlowDrum.pass_over(edit self, address: Int) {
  while @under_heads != address % 64 { @turn(1) }
  @trace.visits.push((address, @trace.elapsed))
  @turn(1)
}

fn time_taken(op: Str) -> Int {
  match op {
    "multiply" => 16
    "divide" => 32
    "print" => 8
    "shift_left" | "shift_right" => 2
    "halt" => 0
    else => 1
  }
}

pub fn run(image: [i32], entry: Int) -> Trace {
  ops = op_names.words().list()
  var words = image.map(word => Int(word)), at = entry, accumulator = 0, index = 0, link = entry
  var drum = SlowDrum { under_heads: entry % 64, trace: Trace {} }
  loop {
    drum.pass_over(at)
    drum.turn(1)
    word = words[at]
    number = word / (1 << 25) - 1
    op = ops.get(number) else fail Stopped {}
    var operand = word / 4096 % 4096
    if word / (1 << 24) % 2 == 1 {
      operand += index
      drum.turn(1)
    }

    if not 0 <= operand < 4096 { fail Stopped {} }
    if number < 7 { drum.pass_over(operand) }
    drum.turn(time_taken(op))

    at = word % 4096
    match op {
      "load" => accumulator = words[operand]
      "store" => words[operand] = accumulator
      "add" => accumulator += words[operand]
      "subtract" => accumulator -= words[operand]
      "mask" => accumulator &= words[operand]
      "multiply" => accumulator = (accumulator * words[operand]).floor_div(1 << 30)
      "divide" => {
        accumulator = (accumulator * (1 << 30)).checked_div(words[operand]) else fail Stopped {}
        if not -(1 << 31) <= accumulator < 1 << 31 { fail Stopped {} }
      }
      "negate" => accumulator = -accumulator
      "shift_left" => accumulator *= 1 << (operand % 32)
      "shift_right" => accumulator = accumulator.floor_div(1 << (operand % 32))
      "set_index" => index = accumulator
      "if_negative" => if accumulator < 0 { at = operand }
      "if_zero" => if accumulator == 0 { at = operand }
      "call" => link = operand
      "resume" => at = link
      "print" => for shift in [24, 16, 8, 0] {
        byte = u8.wrap(accumulator >> shift)
        if byte != 0 { drum.trace.printed.push(byte) }
      }
      else => return drum.trace
    }

    accumulator = Int(i32.wrap(accumulator))
  }
}
