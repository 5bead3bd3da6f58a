// The lines of a coding sheet: where each word is, what it cost a run, and what it holds.
import ./layout { Layout }
import ./profile { Profile }
import ./program { Program, Variables, Word, relocated }
import ./sheet { position }

// `waited` is the word times that were spent waiting for the word.
pub data Usage { word: Word, visits: Int, waited: Int }

// Returns one for each of the program's words, in order.
pub fn usages(program: Program, profile: Profile, layout: Layout) -> List<Usage> {
  claim result.size == program.size() and every n, usage in result { usage.word == n }
  claim result.sum(usage => usage.visits) == profile.visits()
  claim result.sum(usage => usage.waited) == profile.cost(layout)

  var words = List.filled_by(program.size(), n => Usage { word: u16(n), visits: 0, waited: 0 })

  // No transition leads to the run's first visit.
  words[program.entry].visits += 1
  for step in profile.transitions {
    words[step.to].visits += step.count
    words[step.to].waited += step.waiting(layout)
  }

  words
}

// Returns the words that were waited for longest, with the lower number first in a tie.
pub fn costliest(words: [Usage], count: Int) -> List<Usage> {
  waited_for = words.filter(usage => usage.waited > 0)
  waited_for.sorted_by(usage => (-usage.waited, usage.word)).first_items(count)
}

pub fn whole_sheet(program: Program, profile: Profile, layout: Layout) -> Text {
  claim sheet.records(result, layout, program.size())

  variables = program.variables()
  var text = ""
  for n, usage in usages(program, profile, layout) {
    invariant sheet.records(text, layout, n)

    added = line(program, variables, layout, usage)
    proof sheet.one_more_line(text, added, layout, usage.word)
    text.add("{added}\n")
  }

  text
}

pub proof fn a_saved_sheet_reads_back(program: Program, profile: Profile, layout: Layout) {
  require program.tables_are_whole(layout) and profile.stays_below(program.size())
  claim if whole_sheet(program, profile, layout) returns saved {
    sheet.read(program, saved) returns again
      and (every word in 0..program.size() { again.addresses[word] == layout.addresses[word] })
      and profile.cost(again) == profile.cost(layout)
  }
}

pub const column_headings = "word place   visits   waited  contents"

pub fn line(program: Program, variables: Variables, layout: Layout, usage: Usage) -> Text {
  claim sheet.is_line_for(result, usage.word, layout.addresses[usage.word]) and not result.has('\n')

  figures = "{usage.visits}".pad_start(7) + "{usage.waited}".pad_start(9)
  contents = if usage.word < program.code.size {
    instruction_text(program, layout, usage.word)
  } else {
    number_text(program, variables, usage.word)
  }

  sheet.line(usage.word, layout.addresses[usage.word], "{figures}  {contents}")
}

fn instruction_text(program: Program, layout: Layout, word: Word) -> Text {
  order = program.code[word]
  placed = relocated(order.instruction, layout)
  operand = match placed.op.operand {
    :word | :code => " {position(placed.operand)}{if placed.is_indexed { "+i" } else { "" }}"
    :count => " {placed.operand}"
    :unused => ""
  }

  successor = if placed.op is :resume | :halt { "" } else { " next {position(placed.next)}" }
  start = if word == program.entry { " start" } else { "" }
  "{placed.op.name}{operand}{successor} ({program.routines[order.routine]}){start}"
}

fn number_text(program: Program, variables: Variables, word: Word) -> Text {
  value = program.numbers[Int(word) - program.code.size]
  if program.tables.first_where(table => table.has(word)) is some(table) {
    return "table {table.first}[{word - table.first}] {value}"
  }

  if variables.has(word) { "variable {value}" } else { "constant {value}" }
}
