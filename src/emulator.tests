import ./samples { Run, run }
import ./slow_machine

fn image_of(words: [(Int, i32)]) -> Image {
  var image = Image { words: List.filled(drum.capacity, i32(0)), entry: u16(words[0].0) }
  for (address, word) in words { image.words[address] = word }
  image
}

fn order(op: Op, operand: Address, next: Address) -> i32 {
  Instruction { op, operand, next }.encode()
}

fn time_to_load(operand: Address, next: Address) -> Int {
  run(image_of([(0, order(:load, operand, next)), (next, order(:halt, 0, 0))]), _ => {}).elapsed
}

test "a word that has just passed costs a whole revolution" {
  expect time_to_load(2, 4) == 6
  expect time_to_load(1, 4) == 6 + 64
  expect time_to_load(1, 2) == 4 + 128

  // The track makes no difference.
  expect time_to_load(64 * 9 + 2, 64 * 63 + 4) == 6
}

test "a line is stamped with the time that it was printed" {
  image = image_of([
    (10, order(:load, 12, 14)),
    (12, 0x48_00_69_0a),
    (14, order(:print, 0, 30)),
    (30, order(:halt, 0, 0)),
  ])

  expect run(image, _ => {}) == Run { lines: [Line { text: "Hi", finished: 14 }], elapsed: 22 }
}

test "the machine stops at a fault" {
  expect run(image_of([(0, order(:negate, 0, 1))]), _ => {}) fails :not_an_instruction
  expect run(image_of([(0, order(:divide, 1, 0))]), _ => {}) fails :quotient_too_large

  look_up = Instruction { op: :load, is_indexed: true, operand: 4095 }.encode()
  image = image_of([(0, order(:load, 9, 1)), (1, order(:set_index, 0, 2)), (2, look_up), (9, 1)])
  expect run(image, _ => {}) fails :off_the_drum
}

data Step { op: Op, is_indexed: Bool, sector: Sector, operand: Sector, value: i32 }
type Steps = List<Step> where it.size <= 30

// Step n is on track n, with its data on the last track. Branches go forward, so the program ends.
// It prints its accumulator and a line feed before it does.
fn generated_image(steps: Steps) -> Image {
  ending = 32 * 64
  places = List.filled_by(steps.size + 2, n => {
    if n < steps.size { drum.address(n, steps[n].sector) } else { u16(ending) }
  })

  var words: List<(Int, i32)> = [(places[0], 0)]
  words.extend([(ending, order(:print, 0, 2100)), (2100, order(:load, 2101, 2102)), (2101, 10)])
  words.extend([(2102, order(:print, 0, 2103)), (2103, order(:halt, 0, 0))])
  for n, step in steps {
    value_at = drum.address(63, step.operand)
    words.push((value_at, step.value))
    word = match step.op {
      :call | :resume => {
        subroutine = drum.address(40, step.operand)
        words.push((subroutine, order(:resume, 0, 0)))
        order(:call, places[n + 1], subroutine)
      }
      :if_negative | :if_zero => order(step.op, places[n + 2], places[n + 1])
      :halt => order(:load, value_at, places[n + 1])
      else => {
        is_indexed = step.is_indexed and step.op != :store
        Instruction { op: step.op, is_indexed, operand: value_at, next: places[n + 1] }.encode()
      }
    }

    words.push((places[n], word))
  }

  image_of(words)
}

test "every access happens when it would if the drum turned a word at a time" (steps: Steps) {
  image = generated_image(steps)
  var visits = List<(Int, Int)>(), clock = 0
  fast = run(image, access => {
    visits.push((access.address, clock + access.wait))
    clock += access.wait + access.work
  }) catch _ {
    expect slow_machine.run(image.words, image.entry) fails slow_machine.Stopped {}
    return
  }

  slow = slow_machine.run(image.words, image.entry)
  expect visits == slow.visits and fast.elapsed == slow.elapsed
  expect fast.lines.map(line => line.text + "\n").join("") == slow.printed.utf8_lossy()
}
