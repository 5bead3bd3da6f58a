// Races a program for a drum computer against itself, before and after its words are well placed.
import cli
import io
import time { Month }
import ./almanac { Request, greenwich }
import ./anneal
import ./breakdown { breakdown }
import ./profile { Profile }
import ./race { Race, Rival }
import ./report
import ./sun { Latitude, Longitude, Place, Zone }

// Anneals an almanac program's layout on an imaginary drum computer, and races the naive layout.
data Options {
  year: almanac.Year = 1957,  // the year to tabulate
  month: Month?,  // tabulate just this month
  latitude: Latitude = greenwich.latitude,  // degrees north
  longitude: Longitude = greenwich.longitude,  // degrees east
  zone: Zone = greenwich.zone,  // hours that the clocks are ahead of Greenwich
  moves: Size = 10_000_000,  // how many moves the annealer tries
  seed: Int = 1,  // for the annealer's random choices
  full: Bool,  // show the whole almanac, and not just its first page
}

Options is cli.Cli

fn run(options: Options) {
  place = Place { latitude: options.latitude, longitude: options.longitude, zone: options.zone }
  request = Request { year: options.year, month: options.month, place }
  program = almanac.build(request)
  profile = Profile.of(program)
  io.write_stdout(report.introduction(request, program, profile))

  naive_cost = profile.waiting(program.naive_layout())
  io.write_stdout(report.cooling_heading(naive_cost))
  start = Clock.monotonic()
  annealed = anneal.anneal(program, profile, options.moves, options.seed, stage => {
    io.write_stdout(report.cooling_stage(stage, naive_cost))
  })

  io.write_stdout(report.cooling_summary(options.moves, Clock.monotonic() - start, annealed.cost))

  rival = Rival { origin: :annealed, layout: annealed.layout, cost: annealed.cost }
  race = Race.run(program, profile, rival)
  io.write_stdout(report.almanac_pages(race, options.full))
  io.write_stdout(report.race_chart(race))
  io.write_stdout(breakdown(program, race))
}

fn main() -> u8 {
  {
    options = cli.read<Options>("drumrace", prints_help: false) catch e {
      if e.reason is not :help { return cli.report(e) }
      for line in e.help { io.write_stdout("{line}\n") }
      return 0
    }

    run(options)
  } catch failure {
    return match failure {
      io.Error(e) if e.reason is :closed => 141  // The reader has left, as `head` does.
      io.Error(e) => io.report(1, "drumrace: output was lost: {e}")
      else => panic("the almanac program has a bug: {failure}")
    }
  }

  0
}
