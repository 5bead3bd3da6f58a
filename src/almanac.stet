// The almanac program. It prints a page for each month, and a line for each day.
import time { Date, Month }
import ./builder { Builder, Operand }
import ./month_start
import ./moon { Moon }
import ./program { Program }
import ./sun { Place, Sun }
import ./typing { Phrases, Typist, print_text }

// The program's orbits are fitted to these two centuries.
pub type Year = Int where 1900 <= it <= 2100

pub const greenwich = Place { latitude: 51.48, longitude: 0.0, zone: 0.0 }

// With no month, it covers the whole year.
pub data Request { year: Year, month: Month? = none, place: Place = greenwich }

fn Request.first_day(self) -> Date { Date { year: @year, month: @month else 1, day: 1 } }

const weekday_names: List<Text> = ["Mon", "Tue", "Wed", "Thu", "Fri", "Sat", "Sun"]
const column_headings = "Date      " + sun.column_headings + moon.column_headings

pub fn build(request: Request) -> Program {
  var code = Builder.new()
  typist = Typist.new(edit code)
  calendar = Calendar.new(edit code, request.first_day())
  start = month_start.start_on(request.first_day(), request.place)
  the_sun = Sun.new(edit code, request.place, start)
  the_moon = Moon.new(edit code, request.place, start)

  entry = code.here()
  the_sun.find_last_night(edit code)
  the_moon.find_last_night(edit code)

  code.routine_is("calendar")
  next_month = code.here()
  calendar.start_month(edit code)
  print_text(edit code, " {request.year}\n{column_headings}\n")

  next_day = code.here()
  calendar.print_date(edit code, typist)
  the_sun.print_day(edit code, typist)
  the_moon.print_day(edit code, typist)

  code.routine_is("calendar")
  print_text(edit code, "\n")
  calendar.advance_day(edit code)
  code.land_at(code.if_negative(), next_day)

  print_text(edit code, "\n")
  increment(edit code, calendar.month)
  code.subtract(:constant(i32(request.month else 12)))
  code.land_at(code.if_negative(), next_month)
  code.halt()
  code.finish(entry)
}

// Returns the date that a day's line starts with, such as "4 Oct", or none for any other line.
pub fn date_of(line: Str) -> Text? {
  if not weekday_names.any(name => line.starts_with(name)) { return none }
  (try line.slice(3, 10)).trim()
}

// `day` counts from 1, but `month` and `weekday` count from 0.
type Calendar { year: Int, month: Operand, day: Operand, weekday: Operand }

fn Calendar.new(edit code: Builder, first_day: Date) -> Calendar {
  Calendar {
    year: first_day.year,
    month: code.variable(i32(first_day.month - 1)),
    day: code.variable(),
    weekday: code.variable(i32(first_day.weekday() - 1)),
  }
}

// Goes to the first of the month, and prints the month's name.
fn Calendar.start_month(self, edit code: Builder) {
  code.load(:constant(1))
  code.store(@day)
  code.load(@month)
  Phrases.new(edit code, time.month_names.map(name => "{name}")).print(edit code)
}

fn Calendar.print_date(self, edit code: Builder, typist: Typist) {
  code.load(@weekday)
  Phrases.new(edit code, weekday_names).print(edit code)
  code.load(@day)
  typist.small_numbers.print(edit code)
  code.load(@month)
  Phrases.new(edit code, time.month_names.map(name => " {name[..3]}")).print(edit code)
}

// Leaves a negative number in the accumulator unless the month has ended.
fn Calendar.advance_day(self, edit code: Builder) {
  following_weekdays = code.indexed_table([1, 2, 3, 4, 5, 6, 0])
  code.load(@weekday)
  code.set_index()
  code.load(following_weekdays)
  code.store(@weekday)

  day_after_last = code.indexed_table(List.filled_by(12, month => {
    i32(time.days_in_month(@year, month + 1) + 1)
  }))

  code.load(@month)
  code.set_index()
  increment(edit code, @day)
  code.subtract(day_after_last)
}

fn increment(edit code: Builder, counter: Operand) {
  code.load(counter)
  code.add(:constant(1))
  code.store(counter)
}
