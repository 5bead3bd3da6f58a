// What a saved sheet looks like. The writer is proved to make one, and the reader to undo it.
part of sheet

// The sheet has a line for each word in turn, with its address in this layout, and nothing else.
pub spec fn records(sheet: [u8], layout: Layout, word_count: Int) -> Bool {
  lines = sheet.parts('\n')
  0 <= word_count <= drum.capacity
    and lines.size == word_count + 1
    and lines[word_count].size == 0
    and every word: Word {
      if word < word_count { is_line_for(lines[word], word, layout.addresses[word]) }
    }
}

pub spec fn is_line_for(text: [u8], word: Word, at: Address) -> Bool {
  start = padded_fields(word, at)
  text.size > start.size
    and text[..start.size] == start
    and text[start.size] == ';'
    and not text.has('\r')
}

spec fn padded_fields(word: Word, at: Address) -> [u8] {
  repeated_byte(' ', 4 - decimal(word).size) + fields_for(word, at) + [' ']
}

spec fn fields_for(word: Word, at: Address) -> [u8] { decimal(word) + [' '] + position_for(at) }

spec fn position_for(at: Address) -> [u8] {
  zero_padded(at / 64, 2) + [':'] + zero_padded(at % 64, 2)
}

proof fn numbers_read_back(word: Word, at: Address) {
  claim spells(decimal(word), word)
  claim spells(zero_padded(at / 64, 2), at / 64) and spells(zero_padded(at % 64, 2), at % 64)

  number_reads_back(at / 64, 2)
  number_reads_back(at % 64, 2)
}

spec fn spells(digits: [u8], number: Int) -> Bool {
  digits.size > 0
    and digits.parse_digits(10) == number
    and every digit in digits { '0' <= digit <= '9' }
}

proof fn fields_come_apart(word: Word, at: Address) {
  spec fields = fields_for(word, at)
  spec gap = decimal(word).size
  claim fields.find_in(blanks) == gap and fields[..gap] == decimal(word)
  claim fields[gap..].trim_chars(blanks) == position_for(at)
  claim position_for(at).cut(':').0 == zero_padded(at / 64, 2)
  claim position_for(at).cut(':').1 == zero_padded(at % 64, 2)
}

pub proof fn one_more_line(sheet: [u8], added: [u8], layout: Layout, word: Word) {
  require records(sheet, layout, word)
  require is_line_for(added, word, layout.addresses[word]) and not added.has('\n')
  claim records(sheet + added + ['\n'], layout, word + 1)

  a_line_is_added(sheet, added)
}

proof fn a_line_is_added(sheet: [u8], added: [u8]) {
  spec lines = sheet.parts('\n')

  require lines[lines.size - 1].size == 0 and not added.has('\n')
  decreases sheet.size

  claim (sheet + added + ['\n']).parts('\n') == lines[..lines.size - 1] + [added, []]

  end = sheet.find_or_end('\n')
  if end < sheet.size { a_line_is_added(sheet[end + 1..], added) }
}

proof fn lines_show_every_bare_cr(sheet: [u8]) {
  require every line in sheet.parts('\n') { has_no_bare_cr(line) }
  decreases sheet.size

  claim has_no_bare_cr(sheet)

  end = sheet.find_or_end('\n')
  if end < sheet.size { lines_show_every_bare_cr(sheet[end + 1..]) }
}
