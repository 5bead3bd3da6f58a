// Races a program for a drum computer against itself, before and after its words are well placed.
import cli
import time { Month }
import ./almanac
import ./emulator

// Runs an almanac program on an imaginary drum computer.
data Options {
  year: almanac.Year = 1957,
  month: Month?,  // tabulate just this month
}

Options is cli.Cli

fn main() -> u8 {
  options = cli.read<Options>("drumrace") catch e { return cli.report(e) }
  program = almanac.build(almanac.Request { year: options.year, month: options.month })
  run = emulator.run(program.image(program.naive_layout()), _ => {})
  for line in run.lines { Console.print(line.text) }
  0
}
