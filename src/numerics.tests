import ./samples

fn applied(argument: i32, write: fn(edit Builder)) -> F64 {
  answer = samples.evaluate((edit code) => {
    code.load(:constant(argument))
    write(edit code)
  })

  F64(answer).ldexp(-30)
}

fn expect_sines(turn: i32) {
  exact = (tau * F64(turn).ldexp(-32)).sin()
  expect applied(turn, (edit code) => sine(edit code)).is_near(exact, 0.000002)
  expect applied(turn, (edit code) => {
    sines = sine_table(edit code)
    rough_sine(edit code, sines)
  }).is_near(exact, 0.013)
}

test "the sine of any angle is close to the true one" (turn: i32) { expect_sines(turn) }

test "sines all round the circle are close to the true ones" {
  expect_sines(angle_word(7.5 * F64(each(0..48))))
}

test "square roots are close to the true ones" {
  square = each(0.0, 0.000000001, 0.0001, 0.25, 0.5, 0.99999, 1.0)
  root = applied(fraction_word(square), (edit code) => square_root(edit code))
  expect root.is_near(square.sqrt(), 0.00001)
}

test "arc cosines are within about a second, taking a turn as a day" {
  cosine = F64(each(-50..=50)) / 50.0
  turns = applied(fraction_word(cosine), (edit code) => arc_cosine(edit code))
  expect turns.is_near(cosine.acos() / tau, 0.000012)
}

test angle_word {
  90.0  => 0x4000_0000
  -90.0 => -0x4000_0000
  810.0 => 0x4000_0000
  180.0 => -0x8000_0000
}
