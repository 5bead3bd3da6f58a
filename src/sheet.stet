// A coding sheet has a line such as `4 00:04 ; a comment` for each word that it places.
part sheet_proof

import ./drum { Address, Sector, Track }
import ./layout { Layout }
import ./program { Program, Word }

pub table Flaw     | message: Str {
  malformed        | "expected a word's number and its track:sector"
  no_such_word     | "the program has no such word"
  no_such_position | "the drum has no such position"
  repeated_word    | "that word is already listed"
}

pub data Clash { at: Address, first: Word, second: Word }

// Lines are numbered from 1.
pub type Refusal =
  | empty
  | bad_line(number: Size, flaw: Flaw)
  | clash(Clash)
  | broken_table(first: Word)

pub fn Refusal.message(self) -> Text {
  match self {
    :empty => "the sheet is empty"
    :bad_line(number, flaw) => "line {number}: {flaw.message}"
    :clash(Clash { at, first, second }) => "words {first} and {second} share {position(at)}"
    :broken_table(first) => "the table at word {first} isn't at consecutive addresses, in order"
  }
}

pub fn position(at: Address) -> Text {
  "{drum.track_of(at).zero_pad(2)}:{drum.sector_of(at).zero_pad(2)}"
}

pub fn line(word: Word, at: Address, comment: Str) -> Text {
  require not comment.has('\n') and not comment.has('\r')
  claim is_line_for(result, word, at) and not result.has('\n')

  proof numbers_read_back(word, at)
  "{"{word}".pad_start(4)} {position(at)} ;{comment}"
}

// An unlisted word stays at its naive address, so a sheet whose lines were lost would pass for the
// naive layout. A command that fails leaves no bytes at all, and a comment would swallow any lines
// that follow it after a bare CR.
pub spec fn is_intact(sheet: [u8]) -> Bool { sheet.size > 0 and has_no_bare_cr(sheet) }

spec fn has_no_bare_cr(text: [u8]) -> Bool {
  every n in 1..text.size {
    if text[n - 1] == '\r' { text[n] == '\n' }
  }
}

// It takes bytes, since a comment needn't be UTF-8.
pub fn read(program: Program, sheet: [u8]) -> Layout {
  claim if succeeds { is_intact(sheet) and program.can_use(result) }

  // No word is moved aside to make room for another.
  claim if succeeds {
    every word, at in places_in(sheet, program.size()) { result.addresses[word] == at }
  }

  // The words' places decide the whole layout, down to the order of its blanks. So it keeps no
  // trace of how the lines were written or ordered.
  claim if succeeds {
    result == Layout.with_words_at(result.addresses[..program.size()])
  }

  // A saved sheet is never refused, and puts each word back where it was.
  claim every saved: Layout {
    if records(sheet, saved, program.size()) and program.tables_are_whole(saved) {
      succeeds
        and every word in 0..program.size() { result.addresses[word] == saved.addresses[word] }
    }
  }

  if sheet.is_empty() { fail Refusal.empty }
  places = places_in(sheet, program.size())
  if lowest_clash(places) is some(clash) { fail Refusal.clash(clash) }
  layout = Layout.with_words_at(places)
  if program.first_broken_table(layout) is some(table) { fail Refusal.broken_table(table.first) }
  layout
}

// Returns each word's address, which is its naive one if it isn't listed.
fn places_in(sheet: [u8], word_count: Size) -> List<Address> {
  claim if succeeds { result.size == word_count and has_no_bare_cr(sheet) }
  claim every saved: Layout {
    if records(sheet, saved, word_count) {
      succeeds and every word, at in result { at == saved.addresses[word] }
    }
  }

  var places: List<Address> = List.filled_by(word_count, word => u16(word))
  var is_listed = List.filled(word_count, false)
  for n, line in sheet.split('\n') {
    invariant every earlier in 0..n { has_no_bare_cr(sheet.parts('\n')[earlier]) }
    invariant every saved: Layout {
      if records(sheet, saved, word_count) {
        every word in 0..word_count {
          if word < n { places[word] == saved.addresses[word] } else { not is_listed[word] }
        }
      }
    }

    fields = fields_of(line) else fail Refusal.bad_line(n + 1, :malformed)
    if fields.is_empty() { continue }

    entry = entry_in(fields) else fail Refusal.bad_line(n + 1, :malformed)
    if entry.word >= word_count { fail Refusal.bad_line(n + 1, :no_such_word) }
    at = entry.address() else fail Refusal.bad_line(n + 1, :no_such_position)
    if is_listed[entry.word] { fail Refusal.bad_line(n + 1, :repeated_word) }
    places[entry.word] = at
    is_listed[entry.word] = true
  }

  proof lines_show_every_bare_cr(sheet)
  places
}

const blanks = ascii_set(" \t")

// Returns a line without its CR, its comment and the blanks at each end, or none if there's a CR
// before its end.
fn fields_of(line: [u8]) -> [u8]? {
  claim if result is some(fields) { fields.size <= line.size and has_no_bare_cr(line) }
  claim every word: Word {
    every at: Address {
      if is_line_for(line, word, at) { result == fields_for(word, at) }
    }
  }

  text = line.strip_suffix("\r") else line
  if text.has('\r') { return none }
  (before_comment, _) = text.cut(';')
  before_comment.trim_chars(blanks)
}

// A line's numbers, which may be out of range.
data Entry { word: Int, track: Int, sector: Int }

fn Entry.address(self) -> Address? { drum.address(try Track.of(@track), try Sector.of(@sector)) }

fn entry_in(fields: [u8]) -> Entry? {
  claim every word: Word {
    every at: Address {
      if fields == fields_for(word, at) {
        result == Entry { word, track: at / 64, sector: at % 64 }
      }
    }
  } by {
    fields_come_apart(word, at)
    numbers_read_back(word, at)
  }

  gap = try fields.find_in(blanks)
  (track, sector) = fields[gap..].trim_chars(blanks).cut(':')
  Entry {
    word: try fields[..gap].parse_digits(10),
    track: try track.parse_digits(10),
    sector: try (try sector).parse_digits(10),
  }
}

// Returns the lowest address that words share, and the two lowest words that are there.
fn lowest_clash(places: [Address]) -> Clash? {
  claim (result is none) == layout.are_distinct(places)

  var holders = List<Word?>.filled(drum.capacity, none), lowest: Clash? = none
  for word, at in places {
    match holders[at] {
      none => holders[at] = u16(word)
      some(first) => if lowest is not some(known) or at < known.at {
        lowest = Clash { at, first, second: u16(word) }
      }
    }
  }

  lowest
}
