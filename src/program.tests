import ./samples

// Words 0 to 3 are instructions, and 4 and 5 are numbers.
test is_movable {
  Instruction { op: :load, operand: 4, next: 3 }, 4, 2                => true
  Instruction { op: :load, is_indexed: true, operand: 5 }, 4, 2       => true
  Instruction { op: :if_zero, operand: 3 }, 4, 2                      => true
  Instruction { op: :shift_left, operand: 31 }, 4, 2                  => true
  Instruction { op: :store, operand: 3 }, 4, 2                        => false
  Instruction { op: :load, operand: 6 }, 4, 2                         => false
  Instruction { op: :load, operand: 4, next: 4 }, 4, 2                => false
  Instruction { op: :call, operand: 4 }, 4, 2                         => false
  Instruction { op: :if_zero, is_indexed: true, operand: 3 }, 4, 2    => false
  Instruction { op: :shift_left, is_indexed: true, operand: 1 }, 4, 2 => false
}

test "a table that's split, or out of order, isn't whole" {
  program = samples.two_tables()
  var layout = program.naive_layout()
  layout.swap(12, 85)
  expect program.first_broken_table(layout) is none

  (a, b) = each((u16(13), u16(200)), (82, 200), (84, 200), (20, 21), (83, 84), (20, 20 + 64))
  layout.swap(a, b)
  expect program.first_broken_table(layout) is not none
}
