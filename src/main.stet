// Races a program for a drum computer against itself, before and after its words are well placed.
import cli
import io
import system
import time { Month }
import ./almanac { Request, greenwich }
import ./anneal
import ./breakdown { breakdown }
import ./layout { Layout }
import ./listing
import ./output { Output }
import ./profile { Profile }
import ./program { Program }
import ./race { Race, Rival }
import ./report
import ./sheet
import ./sun { Latitude, Longitude, Place, Zone }

type WordCount = Int where it >= 1

// Anneals an almanac program's layout on an imaginary drum computer, and races the naive layout.
data Options {
  year: almanac.Year = 1957,  // the year to tabulate
  month: Month?,  // tabulate just this month
  latitude: Latitude = greenwich.latitude,  // degrees north
  longitude: Longitude = greenwich.longitude,  // degrees east
  zone: Zone = greenwich.zone,  // hours that the clocks are ahead of Greenwich
  moves: Size?,  // how many moves the annealer tries, 10000000 by default
  seed: Int?,  // for the annealer's random choices (1 by default)
  full: Bool,  // show the whole almanac, and not just its first page
  save: cli.File?,  // write the layout that raced the naive one to this coding sheet
  race: cli.File?,  // race this coding sheet's layout, with no annealing
  from: cli.File?,  // anneal from this coding sheet's layout
  worst: WordCount?,  // list this many of the words that were most waited for
}
  where race is none or from is none, "--from can't be given with --race",
    race is none or moves is none, "--moves can't be given with --race",
    race is none or seed is none, "--seed can't be given with --race"

Options is cli.Cli

// These aren't defaults in Options, since --race has to know whether they were given.
const default_moves = 10_000_000
const default_seed = 1

type SheetError = unreadable(io.Error) | refused(file: Text, sheet.Refusal) | unwritable(io.Error)

// A sheet is saved in just one way, and never from a file that only seems to place no words.
claim never uses files except [io.read, save_sheet]

claim before save_sheet(_, _) {
  every io.read(_, _) returned contents { sheet.is_intact(contents) }
}

fn run(options: Options) {
  // Nothing is printed or saved until a given sheet has been accepted.
  claim before io.write_stdout(_) {
    (options.race is none and options.from is none) or load_sheet returned _
  }

  claim before save_sheet(_, _) {
    (options.race is none and options.from is none) or load_sheet returned _
  }

  // The layout that's raced is the given sheet's own, or one that waits less on this almanac.
  claim before Race.run(_, counted, entered) {
    (options.race is none and options.from is none)
      or (last load_sheet returned loaded
        and (entered.layout == loaded or counted.cost(entered.layout) < counted.cost(loaded)))
  }

  // A saved sheet's waits are those of the race.
  claim before listing.whole_sheet(_, counted, saved) {
    last Race.run returned raced and raced.rival.waiting() == counted.cost(saved)
  }

  // With --save, lost output doesn't end the job before the sheet is saved. Without it, it does.
  claim if options.save is not none and (succeeds or fails io.Error) { save_sheet returned _ }
  claim before Race.run(_, _, _) { options.save is not none or io.write_stdout never failed }

  place = Place { latitude: options.latitude, longitude: options.longitude, zone: options.zone }
  request = Request { year: options.year, month: options.month, place }
  program = almanac.build(request)
  given: Layout? = if (options.race else options.from) is some(file) {
    load_sheet(program, file.path(), file.text())
  } else {
    none
  }

  profile = Profile.of(program)

  // The layout is worth saving even if the report has no reader.
  var out = Output.new(must_finish: options.save is not none)
  out.write(report.introduction(request, program, profile))

  rival = match given {
    some(layout) if options.race is not none => Rival {
      origin: :sheet,
      layout,
      cost: profile.waiting(layout),
    }
    else => anneal_and_report(
      edit out,
      program,
      profile,
      given,
      options.moves else default_moves,
      options.seed else default_seed,
    )
  }

  race = Race.run(program, profile, rival)
  var results =
    report.almanac_pages(race, options.full) + report.race_chart(race) + breakdown(program, race)
  if options.worst is some(count) {
    results.add(report.costliest_waits(program, profile, rival.layout, race, count))
  }

  out.write(results)
  if options.save is some(file) {
    save_sheet(file.path(), listing.whole_sheet(program, profile, rival.layout)) catch e {
      // The exit code is the sheet's, but lost output still has its message.
      if out.lost is some(lost) { _ = report_lost_output(lost) }
      fail SheetError.unwritable(e)
    }
  }

  if out.lost is some(e) { fail e }
}

// Prints the ANNEALING section as it goes.
fn anneal_and_report(
  edit out: Output,
  program: Program,
  profile: Profile,
  given: Layout?,
  moves: Size,
  seed: Int,
) -> Rival {
  proved require if given is some(layout) { program.can_use(layout) }
  claim if succeeds {
    result.cost == profile.cost(result.layout)
      and result.cost <= profile.cost(program.naive_layout())
  }

  claim if succeeds and given is some(layout) {
    result.layout == layout or result.cost < profile.cost(layout)
  }

  claim fails == (not out.must_finish and io.write_stdout failed _)

  naive_cost = profile.waiting(program.naive_layout())
  out.write(report.cooling_heading(naive_cost, given.map(layout => profile.waiting(layout))))
  start = Clock.monotonic()
  annealed = anneal.anneal(program, profile, given, moves, seed, stage => {
    invariant out.must_finish == old out.must_finish

    row = report.cooling_stage(stage, naive_cost)
    if not row.is_empty() { out.write(row) }
  })

  out.write(report.cooling_summary(moves, Clock.monotonic() - start, annealed.cost))
  annealed
}

fn load_sheet(program: Program, path: Path, name: Str) -> Layout {
  claim if succeeds {
    program.can_use(result) and every io.read(_, _) returned contents { sheet.is_intact(contents) }
  }

  contents = io.read(path) catch e { fail SheetError.unreadable(e) }
  sheet.read(program, contents) catch refusal { fail SheetError.refused(name, refusal) }
}

fn save_sheet(path: Path, contents: Str) {
  // For these names, `save_or_print` would end the command with no message if the reader had left.
  if path.display() is "/dev/stdout" | "/dev/fd/1" {
    io.write_stdout(contents) catch e { fail io.error(path, e.reason) }
  } else {
    io.save_or_print(path, add => add(contents))
  }
}

fn report_lost_output(error: io.Error) -> u8 {
  if error.reason is :closed { return 141 }  // The reader has left, as `head` does.
  io.report(1, "drumrace: output was lost: {error}")
}

fn report_sheet_error(error: SheetError) -> u8 {
  match error {
    :unreadable(e) => io.report(2, "drumrace: can't read the sheet {e}")
    :unwritable(e) => io.report(1, "drumrace: can't write the sheet {e}")
    :refused(file, refusal) =>
      io.report(2, "drumrace: {file}: {system.unquoted_line(refusal.message())}")
  }
}

fn main() -> u8 {
  {
    options = cli.read<Options>("drumrace", prints_help: false) catch e {
      if e.reason is not :help { return cli.report(e) }
      for line in e.help { io.write_stdout("{line}\n") }
      return 0
    }

    run(options)
  } catch failure {
    return match failure {
      io.Error(e) => report_lost_output(e)
      SheetError(e) => report_sheet_error(e)
      else => panic("the almanac program has a bug: {failure}")
    }
  }

  0
}
