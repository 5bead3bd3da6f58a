// What the command prints. Each section is a text that ends with a line feed.
import ./almanac { Request }
import ./anneal { Stage }
import ./chart { bar, percent, stopwatch }
import ./drum
import ./layout { Layout }
import ./listing
import ./profile { Profile }
import ./program { Program }
import ./race { Account, Race, revolutions }

const bar_width = 40

pub fn introduction(request: Request, program: Program, profile: Profile) -> Text {
  place = request.place
  north = "{place.latitude.abs()}°{if place.latitude < 0.0 { "S" } else { "N" }}"
  east = "{place.longitude.abs()}°{if place.longitude < 0.0 { "W" } else { "E" }}"
  zone = "GMT{if place.zone < 0.0 { "-" } else { "+" }}{place.zone.abs()}"
  revolution = drum.word_time * drum.sectors
  words = program.size().with_noun("word")
  instructions = program.code.size.with_noun("instruction")
  accesses = profile.visits().with_commas()
  steps = profile.transitions.size.with_commas()
  """
    THE MERIDIAN DRUM COMPUTER
      {drum.tracks} tracks of {drum.sectors} words, and a revolution every {revolution}
      Program: an almanac for {request.year} at {north} {east}, {zone}
      {words}, with {instructions} and {program.tables.size} indexed tables
      Profile: {accesses} visits to the drum, by {steps} different steps

    """
}

// The bars are drawn against the naive layout's waiting.
pub fn cooling_heading(naive_cost: Int, sheet_cost: Int?) -> Text {
  var text = "\nANNEALING\n  temperature  moves kept  revolutions spent waiting\n"
  text.add(cooling_row("naive", "", naive_cost, naive_cost))
  if sheet_cost is some(cost) { text.add(cooling_row("sheet", "", cost, naive_cost)) }
  text
}

// Only one stage in this many is shown.
const stages_per_row = 4

pub fn cooling_stage(stage: Stage, naive_cost: Int) -> Text {
  if stage.number % stages_per_row != 0 or stage.tried == 0 { return "" }
  cooling_row(
    stage.temperature.to_fixed(0),
    percent(stage.kept, stage.tried),
    stage.cost,
    naive_cost,
  )
}

fn cooling_row(temperature: Str, kept: Str, cost: Int, naive_cost: Int) -> Text {
  length = bar(min(cost, naive_cost), naive_cost, bar_width).trim_end()
  "{temperature.pad_start(13)}{kept.pad_start(12)}  {length} {whole_revolutions(cost)}\n"
}

pub fn cooling_summary(moves: Size, took: Duration, cost: Int) -> Text {
  "  Tried {moves.with_noun("move")} in {took.float_seconds().to_fixed(1)} s. "
    + "The best layout waits for {whole_revolutions(cost)} revolutions.\n"
}

fn whole_revolutions(word_times: Int) -> Text { revolutions([word_times])[0].with_commas() }

// A page ends with a blank line.
pub fn almanac_pages(race: Race, shows_all: Bool) -> Text {
  proved require race.naive.printout() == race.rival.printout()

  lines = race.rival.printout()
  first_page = (lines.find_where(line => line.is_empty()) else panic("a page is printed")) + 1
  shown = if shows_all { lines.size } else { first_page }

  var text = "\nTHE ALMANAC\n"
  for line in lines[..shown] {
    text.add(if line.is_empty() { "\n" } else { "  {line}\n" })
  }

  text.add("  Both layouts printed the same {lines.size} lines.")
  text.add(if shown < lines.size { " To see the rest, add --full.\n" } else { "\n" })
  text
}

// Shows both lanes at each quarter of the winner's run, and again when the other finishes.
pub fn race_chart(race: Race) -> Text {
  // The annealed layout is never slower than the naive one.
  proved require if race.origin is :annealed { race.rival.elapsed <= race.naive.elapsed }

  (naive, rival) = (race.naive, race.rival)
  (shorter, longer) = (min(naive.elapsed, rival.elapsed), max(naive.elapsed, rival.elapsed))
  var moments = List.filled_by(4, quarter => shorter * (quarter + 1) / 4)
  if longer > shorter { moments.push(longer) }

  var text = "\nTHE RACE\n"
  for moment in moments {
    text.add("  {stopwatch(moment)}  naive     {lane(naive, moment)}\n")
    text.add("           {race.origin.name.pad_end(10)}{lane(rival, moment)}\n\n")
  }

  if longer == shorter { return text + "  It's a dead heat.\n" }
  winner = if rival.elapsed < naive.elapsed { race.origin.name } else { "naive" }
  ratio = (F64(longer) / F64(shorter)).to_fixed(2)
  margin = stopwatch(longer - shorter)
  text + "  The {winner} layout is {ratio} times as fast, and wins by {margin}.\n"
}

fn lane(account: Account, moment: Int) -> Text {
  printed = account.lines[..account.lines_by(moment)]
  position = if moment >= account.elapsed {
    "finished"
  } else {
    printed.filter_map(line => almanac.date_of(line.text)).last() else ""
  }

  "{bar(printed.size, account.lines.size, bar_width)}| {position}".trim_end()
}

pub fn costliest_waits(
  program: Program,
  profile: Profile,
  layout: Layout,
  race: Race,
  count: Int,
) -> Text {
  variables = program.variables()
  var text = "\nTHE COSTLIEST WAITS\n  {listing.column_headings}\n"
  for usage in listing.costliest(listing.usages(program, profile, layout), count) {
    text.add("  {listing.line(program, variables, layout, usage)}\n")
  }

  (naive, rival) = (race.naive.waiting().with_commas(), race.rival.waiting().with_commas())
  text + "  Word times spent waiting: naive {naive}, {race.origin.name} {rival}.\n"
}
