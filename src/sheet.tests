import ./samples

// The sample has 88 words. Its tables are words 13 to 82, and 83 to 84.
fn moved_words(sheet: [u8]) -> List<(Int, Int)> {
  program = samples.two_tables()
  layout = read(program, sheet)
  List
    .filled_by(program.size(), word => (word, Int(layout.addresses[word])))
    .filter(((word, at)) => word != at)
}

test "a sheet moves just the words that it lists" {
  expect moved_words(each("\n", " ", "\r", ";", "\n \t\r\n", "; 1 02:03", "5 00:05")) == []
  expect moved_words("87 63:63\n1 0:2\n2 0:1\n") == [(1, 2), (2, 1), (87, 4095)]
}

expect moved_words("") fails Refusal.empty

test "a line can be written in many ways" {
  sheet = each(
    "1 2:3",
    "1 02:03\r\n",
    " \t001\t \t002:0000000000000000000000003\t ",
    "1 02:03; 4 05:06 ; more\r\n\r\n",
  )

  expect moved_words(sheet) == [(1, 131)]
}

expect moved_words(concat(["1 2:3 ;", [0xff, 0, 0x0b, 0x0c, 0x85], "4 5:6"])) == [(1, 131)]

type Ending = lf | crlf | cr

// A line as an editor shows it, whatever it ends in. The nth moves word n, or else nothing.
data ShownLine { has_entry: Bool, comment: List<u8>?, ending: Ending }

test "each line that an editor shows is read, or else the sheet is refused" (
  first: ShownLine,
  rest: List<ShownLine>,
) {
  // The sample's first 13 words aren't in a table.
  lines = [first] + rest.first_items(12).list()
  var sheet = List<u8>(), moved = List<(Int, Int)>()
  for word, line in lines {
    sheet.extend(if line.has_entry { "{word} 2:{word}" } else { " " })
    if line.has_entry { moved.push((word, 128 + word)) }
    if line.comment is some(bytes) {
      sheet.push(';')
      sheet.extend(bytes.filter(byte => byte is not '\r' | '\n'))
    }

    sheet.extend(match line.ending {
      :lf => "\n"
      :crlf => "\r\n"
      :cr => "\r"
    })
  }

  if lines[..lines.size - 1].find_where(line => line.ending is :cr) is some(n) {
    expect moved_words(sheet) fails Refusal.bad_line(n + 1, :malformed)
  } else {
    expect moved_words(sheet) == moved
  }
}

test "a malformed line is refused" {
  line = each(
    "1",
    "2:3",
    "1 2",
    "1 2:",
    "1 :3",
    "1 2 :3",
    "1 2: 3",
    "1 2:3:4",
    "1 2:3 4",
    "1 1 2:3",
    "+1 2:3",
    "1 -0:3",
    "1 2:0x3",
    "1_0 2:3",
    "1.0 2:3",
    "١ 2:3",
    "1\u{a0}2:3",
    "1\u{c}2:3",
    "\u{feff}1 2:3",
    "1\r2:3",
    "1 2:3\r\r",
    "1 2:3\r;",
    "1 2:3 ;\r4 5:6",
    ";\r\r",
    "\r\r",
    "\r ",
    "88 2:3 ;\r ",
    "1 ;2:3",
    "# note",
  )

  expect moved_words("; first\n\n{line}\nlast") fails Refusal.bad_line(3, :malformed)
}

test "a word or a position that doesn't exist is refused, and so is a word that's repeated" {
  expect moved_words(each("88 2:3", "65537 2:3")) fails Refusal.bad_line(1, :no_such_word)
  expect moved_words(each("1 64:0", "1 2:64", "1 1026:3")) fails Refusal.bad_line(
    1,
    :no_such_position,
  )
  expect moved_words("18446744073709551617 2:3") fails Refusal.bad_line(1, :malformed)
  expect moved_words("1 0:1\r\n01 0:1") fails Refusal.bad_line(2, :repeated_word)
}

test "a bad line is reported before a clash, and a clash before a broken table" {
  expect moved_words("84 9:9\n1 0:2\nx") fails Refusal.bad_line(3, :malformed)
  expect moved_words("84 9:9\n1 0:2") fails Refusal.clash(Clash { at: 2, first: 1, second: 2 })
  expect moved_words("84 9:9") fails Refusal.broken_table(83)
  expect moved_words("84 9:9\n82 9:10") fails Refusal.broken_table(13)
}

test "a table may run on to the next track, but not round a track or the drum" {
  expect moved_words("83 9:63\n84 10:0") == [(83, 639), (84, 640)]
  expect moved_words(
    each("83 9:63\n84 9:0", "83 63:63\n84 0:0\n0 9:9", "83 9:1\n84 9:0")
  ) fails Refusal.broken_table(83)
}

type Crowded = Address where it < 8

test "the lowest shared position is named, with its two lowest words" (crowd: List<Crowded>) {
  places: List<Address> = crowd.map(at => at)
  words: List<Word> = List.filled_by(places.size, word => u16(word))
  clashes = places.sorted().filter_map(at => {
    there = words.filter(word => places[word] == at)
    Clash { at, first: there[0], second: try there.get(1) }
  })

  expect lowest_clash(places) == clashes.first()
}
