import ./samples

test "a program with a loop, a table and a subroutine runs" {
  expect samples.printed_naively(samples.countdown()) == ["c!", "b!", "a!"]
}

test "the instructions come first, and then the numbers, as they were written" {
  countdown = samples.countdown()
  expect countdown.code.size == 12 and countdown.numbers == [0x21_0a, 97, 98, 99, 3, 1]
  expect countdown.tables == [Table { first: 13, size: 3 }]
  expect countdown.routines == ["shout", "count"]

  // The call names where to come back to, which is the top of the loop.
  expect countdown.code[10]
    == Order { instruction: Instruction { op: :call, operand: 4, next: 0 }, routine: 1 }
}

test "both arms of a branch can join again" {
  value = each(i32(-1), 0, 1)
  var code = Builder.new()
  code.routine_is("sign")
  start = code.here()
  code.load(:constant(value))
  is_zero = code.if_zero()
  code.load(:constant(0x79_0a))
  joined = code.jump()
  code.land(is_zero)
  code.load(:constant(0x6e_0a))
  code.land(joined)
  code.print()
  code.halt()
  expect samples.printed_naively(code.finish(start)) == [if value == 0 { "n" } else { "y" }]
}
