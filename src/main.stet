// Races a program for a drum computer against itself, before and after its words are well placed.
import cli
import time { Month }
import ./almanac
import ./anneal
import ./profile { Profile }
import ./race { Race }
import ./sun

// Runs an almanac program on an imaginary drum computer.
data Options {
  year: almanac.Year = 1957,
  month: Month?,                   // tabulate just this month
  latitude: sun.Latitude = 51.48,  // degrees north
  longitude: sun.Longitude = 0.0,  // degrees east
  zone: sun.Zone = 0.0,            // hours that the clocks are ahead of Greenwich
  moves: Size = 10_000_000,        // how many moves to try
  seed: Int = 1,                   // for the annealer's random choices
}

Options is cli.Cli

fn main() -> u8 {
  options = cli.read<Options>("drumrace") catch e { return cli.report(e) }
  place = sun.Place { latitude: options.latitude, longitude: options.longitude, zone: options.zone }
  program = almanac.build(almanac.Request { year: options.year, month: options.month, place })
  annealed = anneal.anneal(program, Profile.of(program), options.moves, options.seed)
  race = Race.run(program, annealed.layout, annealed.cost)
  for line in race.annealed.printout() { Console.print(line) }
  Console.print("{race.naive.elapsed} word times, and {race.annealed.elapsed} once annealed")
  0
}
