// The part of the report that says where the revolutions went.
import ./chart { bar, percent }
import ./program { Program }
import ./race { Cause, Race, revolutions }

const title_width = 28
const figure_width = 10
const bar_width = 26

pub fn breakdown(program: Program, race: Race) -> Text {
  proved require race.naive.adds_up(program) and race.annealed.adds_up(program)

  // Each table is given all of both runs' time.
  claim before comparison(_, _, naive_times, annealed_times) {
    naive_times.sum() == race.naive.elapsed and annealed_times.sum() == race.annealed.elapsed
  }

  causes = Cause.all.map(cause => "{cause.title}")
  "\nWHERE THE REVOLUTIONS WENT\n"
    + comparison("By cause", causes, race.naive.by_cause, race.annealed.by_cause)
    + "\n"
    + comparison("By routine", program.routines, race.naive.by_routine, race.annealed.by_routine)
    + "\n"
    + wait_histogram(race.naive.by_wait, race.annealed.by_wait)
}

// Takes each row's word times under both layouts.
fn comparison(heading: Str, titles: [Text], naive_times: [Int], annealed_times: [Int]) -> Text {
  // No time is without a row.
  proved require naive_times.size == titles.size and annealed_times.size == titles.size

  (naive, annealed) = (revolutions(naive_times), revolutions(annealed_times))
  longest = (naive + annealed).max() else 0

  var text = row(heading, "naive", "annealed", "█ still spent  ░ recovered")
  for n, title in titles {
    spent = bar(annealed[n], longest, bar_width).trim_end()
    before = bar(naive[n], longest, bar_width).trim_end().char_count()
    recovered = "░".repeat(max(before - spent.char_count(), 0))
    text.add(row("  {title}", naive[n].with_commas(), annealed[n].with_commas(), spent + recovered))
  }

  text + row("  in all", naive.sum().with_commas(), annealed.sum().with_commas(), "")
}

fn row(title: Str, naive: Str, annealed: Str, picture: Str) -> Text {
  figures = naive.pad_start(figure_width) + annealed.pad_start(figure_width)
  "  {title.pad_end(title_width)}{figures}  {picture}".trim_end() + "\n"
}

// The ranges are in word times, and cover a revolution.
table Wait  | title: Str         | from: Size | until: Size {
  no_wait   | "none"             | 0          | 1
  brief     | "under 1/8 turn"   | 1          | 8
  short     | "1/8 to 1/2 turn"  | 8          | 32
  long      | "1/2 to 7/8 turn"  | 32         | 56
  near_miss | "only just missed" | 56         | 64
}

// Takes how many accesses had each wait.
fn wait_histogram(naive: [Int], annealed: [Int]) -> Text {
  var text = "  {"Each wait".pad_end(22)}{"naive".pad_end(bar_width + 1)}annealed\n"
  for wait in Wait.all {
    shares = [naive, annealed].map(counts => {
      (count, total) = (counts[wait.from..wait.until].sum(), counts.sum())
      "{percent(count, total).pad_start(4)} {bar(count, total, bar_width - 5)}"
    })

    text.add("    {wait.title.pad_end(20)}{shares.join(" ")}".trim_end() + "\n")
  }

  text
}
