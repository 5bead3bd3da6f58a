// Races a program for a drum computer against itself, before and after its words are well placed.
import cli
import io
import time { Month }
import ./almanac { Request, greenwich }
import ./anneal
import ./breakdown { breakdown }
import ./layout { Layout }
import ./listing
import ./output { Abandoned, Output }
import ./profile { Profile }
import ./program { Program }
import ./race { Race, Rival }
import ./report
import ./sheet
import ./sheet_file { SheetError }
import ./sun { Latitude, Longitude, Place, Zone }

type WordCount = Int where it >= 1

// Anneals an almanac program's layout on an imaginary drum computer, and races the naive layout.
data Options {
  year: almanac.Year = 1957,  // the year to tabulate
  month: Month?,  // tabulate just this month
  latitude: Latitude = greenwich.latitude,  // degrees north
  longitude: Longitude = greenwich.longitude,  // degrees east
  zone: Zone = greenwich.zone,  // hours that the clocks are ahead of Greenwich
  moves: Size?,  // how many moves the annealer tries, 10000000 by default
  seed: Int?,  // for the annealer's random choices (1 by default)
  full: Bool,  // show the whole almanac, and not just its first page
  save: cli.File?,  // write the layout that raced the naive one to this coding sheet
  race: cli.File?,  // race this coding sheet's layout, with no annealing
  from: cli.File?,  // anneal from this coding sheet's layout
  worst: WordCount?,  // list this many of the words that were most waited for
}
  where race is none or from is none, "--from can't be given with --race",
    race is none or moves is none, "--moves can't be given with --race",
    race is none or seed is none, "--seed can't be given with --race"

Options is cli.Cli

// These aren't defaults in Options, since --race has to know whether they were given.
const default_moves = 10_000_000
const default_seed = 1

// A sheet is saved in just one way, and never from a file that only seems to place no words.
claim never uses files except [io.read, sheet_file.save]

claim before sheet_file.save(_, _) {
  every io.read(_, _) returned contents { sheet.is_intact(contents) }
}

// Claims use this, and the code doesn't, so that one slip can't change both.
spec fn Options.gives_a_sheet(self) -> Bool { @race is not none or @from is not none }

fn run(options: Options, edit out: Output) {
  proved require out.must_finish == (options.save is not none)

  // Nothing is printed or saved until a given sheet has been accepted.
  claim before io.write_stdout(_) {
    if options.gives_a_sheet() { sheet_file.load returned _ }
  }

  claim before sheet_file.save(_, _) {
    if options.gives_a_sheet() { sheet_file.load returned _ }
  }

  // The layout that's raced is the given sheet's own, or one that waits less on this almanac.
  claim before Race.run(_, counted, entered) {
    if options.gives_a_sheet() {
      last sheet_file.load returned loaded
        and (entered.layout == loaded or counted.cost(entered.layout) < counted.cost(loaded))
    }
  }

  // A saved sheet's waits are those of the race.
  claim before listing.whole_sheet(_, counted, saved) {
    last Race.run returned raced and raced.rival.waiting() == counted.cost(saved)
  }

  // With --save, lost output doesn't end the job before the sheet is saved. Without it, it does.
  claim if options.save is not none and (succeeds or fails Abandoned) { sheet_file.save returned _ }
  claim before Race.run(_, _, _) { options.save is not none or io.write_stdout never failed }
  claim never uses Stdout except [Output.write, sheet_file.save]

  request = options.request()
  program = almanac.build(request)
  given = load_given_sheet(options, program)
  profile = Profile.of(program)
  out.write(report.introduction(request, program, profile))

  rival = choose_rival(edit out, options, program, profile, given)
  race = Race.run(program, profile, rival)
  out.write(results(options, program, profile, rival.layout, race))

  if options.save is some(file) {
    sheet_file.save(file, listing.whole_sheet(program, profile, rival.layout))
  }
}

fn Options.request(self) -> Request {
  place = Place { latitude: @latitude, longitude: @longitude, zone: @zone }
  Request { year: @year, month: @month, place }
}

fn load_given_sheet(options: Options, program: Program) -> Layout? {
  sheet_file.load(try (options.race else options.from), program)
}

// With --race, that's the given layout as it stands. Otherwise it's annealed.
fn choose_rival(
  edit out: Output,
  options: Options,
  program: Program,
  profile: Profile,
  given: Layout?,
) -> Rival {
  proved require if given is some(layout) { program.can_use(layout) }

  if options.race is not none and given is some(layout) {
    return Rival { origin: :sheet, layout, cost: profile.waiting(layout) }
  }

  (moves, seed) = (options.moves else default_moves, options.seed else default_seed)
  anneal_and_report(edit out, program, profile, given, moves, seed)
}

// Prints the ANNEALING section as it goes.
fn anneal_and_report(
  edit out: Output,
  program: Program,
  profile: Profile,
  given: Layout?,
  moves: Size,
  seed: Int,
) -> Rival {
  proved require if given is some(layout) { program.can_use(layout) }
  claim if succeeds {
    result.cost == profile.cost(result.layout)
      and result.cost <= profile.cost(program.naive_layout())
  }

  claim if succeeds and given is some(layout) {
    result.layout == layout or result.cost < profile.cost(layout)
  }

  claim fails == (not out.must_finish and io.write_stdout failed _)

  naive_cost = profile.waiting(program.naive_layout())
  out.write(report.cooling_heading(naive_cost, given.map(layout => profile.waiting(layout))))
  start = Clock.monotonic()
  annealed = anneal.anneal(program, profile, given, moves, seed, stage => {
    invariant out.must_finish == old out.must_finish

    row = report.cooling_stage(stage, naive_cost)
    if not row.is_empty() { out.write(row) }
  })

  out.write(report.cooling_summary(moves, Clock.monotonic() - start, annealed.cost))
  annealed
}

// The rest of the report, from THE ALMANAC on. `layout` is the rival's.
fn results(
  options: Options,
  program: Program,
  profile: Profile,
  layout: Layout,
  race: Race,
) -> Text {
  proved require race.naive.printout() == race.rival.printout()
  proved require race.naive.adds_up(program) and race.rival.adds_up(program)
  proved require if race.origin is :annealed { race.rival.elapsed <= race.naive.elapsed }

  var text =
    report.almanac_pages(race, options.full) + report.race_chart(race) + breakdown(program, race)
  if options.worst is some(count) {
    text.add(report.costliest_waits(program, profile, layout, race, count))
  }

  text
}

fn print_help(lines: [LogLine]) -> u8 {
  var out = Output.new(must_finish: false)
  for line in lines {
    out.write("{line}\n") catch _ { break }
  }

  out.report_loss()
}

fn main() -> u8 {
  options = cli.read<Options>("drumrace", prints_help: false) catch e {
    return if e.reason is :help { print_help(e.help) } else { cli.report(e) }
  }

  // A layout is worth saving even if the report has no reader.
  var out = Output.new(must_finish: options.save is not none), sheet_error: SheetError? = none
  run(options, edit out) catch failure {
    match failure {
      Abandoned(_) => {}
      SheetError(e) => sheet_error = e
      else => panic("the almanac program has a bug: {failure}")
    }
  }

  // If both the output and the sheet fail, each has its message, and the exit code is the sheet's.
  output_code = out.report_loss()
  if sheet_error is some(e) { e.report() } else { output_code }
}
