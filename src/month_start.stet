// A day has to have the same line in its month and in its year, so a month's run starts exactly
// where a run from New Year would have got to.
import time { Date }
import ./builder { Builder }
import ./emulator { Machine }
import ./orbit { Start }
import ./sun { Place, Sun }

pub fn start_on(first_day: Date, place: Place) -> Start {
  year_start = Start.of_year(first_day.year, place.zone)
  days_gone = first_day.day_of_year() - 1
  Start { ..year_start, days_gone, true_noon: true_noon_after(days_gone, year_start, place) }
}

// Each midnight's true noon is found from the one before. Only the machine's own arithmetic gets
// that right to the last bit, so this runs a small program that skips through the days.
fn true_noon_after(days: Int, year_start: Start, place: Place) -> i32 {
  var code = Builder.new()
  the_sun = Sun.new(edit code, place, year_start)
  days_left = code.variable(i32(days))

  code.routine_is("calendar")
  next_day = code.here()
  code.load(days_left)
  has_arrived = code.if_zero()
  code.subtract(:constant(1))
  code.store(days_left)
  the_sun.skip_day(edit code)
  code.go_to(next_day)

  code.land(has_arrived)
  the_sun.load_true_noon(edit code)
  code.halt()

  program = code.finish(next_day)
  var machine = Machine.new(program.image(program.naive_layout()))
  while not machine.has_halted {
    _ = machine.step() catch fault { panic("the sun's orbit has a bug: {fault}") }
  }

  machine.accumulator
}
