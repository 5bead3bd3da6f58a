import ./samples

fn printout(write: fn(edit Builder, Typist)) -> List<Text> {
  var code = Builder.new()
  typist = Typist.new(edit code)
  start = code.here()
  write(edit code, typist)
  print_text(edit code, "\n")
  code.halt()
  samples.printed_naively(code.finish(start))
}

test "text of any length is printed" {
  text = "Meridian, 1957"[..each(0..=14)]
  expect printout((edit code, _) => print_text(edit code, text)) == [text]
}

test "phrases can have different lengths" {
  texts: List<Text> = ["May", "", "September"]
  number = each(0..3)
  expect printout((edit code, _) => {
    phrases = Phrases.new(edit code, texts)
    code.load(:constant(i32(number)))
    phrases.print(edit code)
  }) == [texts[number]]
}

test "every minute of the day is printed as a clock shows it" {
  lines = printout((edit code, typist) => {
    minute = code.variable()
    top = code.here()
    code.load(minute)
    code.call(typist.clock)
    print_text(edit code, "\n")
    code.load(minute)
    code.add(:constant(1))
    code.store(minute)
    code.subtract(:constant(1441))
    code.land_at(code.if_negative(), top)
  })

  expect lines[..1441] == List.filled_by(1441, n => "{(n / 60).zero_pad(2)}:{(n % 60).zero_pad(2)}")
}

fn time_and_duration(days: F64) -> Text {
  printout((edit code, typist) => {
    code.load(fraction(days))
    typist.print_time(edit code)
    print_text(edit code, " ")
    code.load(fraction(days.abs()))
    typist.print_duration(edit code)
  })[0]
}

test time_and_duration {
  0.0    => "00:00 00:00"
  0.5003 => "12:00 12:00"
  0.5004 => "12:01 12:01"
  0.9999 => "00:00 24:00"
  1.0    => "00:00 24:00"
  -0.125 => "21:00 03:00"
}
