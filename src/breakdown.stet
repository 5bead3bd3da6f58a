// The part of the report that says where the revolutions went.
import ./chart { bar, percent }
import ./program { Program }
import ./race { Cause, Origin, Race, revolutions }

const title_width = 28
const figure_width = 10
const bar_width = 26

pub fn breakdown(program: Program, race: Race) -> Text {
  proved require race.naive.adds_up(program) and race.rival.adds_up(program)

  // Each table is given all of both runs' time.
  claim before comparison(_, _, naive_times, rival_times, _) {
    naive_times.sum() == race.naive.elapsed and rival_times.sum() == race.rival.elapsed
  }

  Race { naive, rival, origin } = race
  causes = Cause.all.map(cause => "{cause.title}")
  "\nWHERE THE REVOLUTIONS WENT\n"
    + comparison("By cause", causes, naive.by_cause, rival.by_cause, origin)
    + "\n"
    + comparison("By routine", program.routines, naive.by_routine, rival.by_routine, origin)
    + "\n"
    + wait_histogram(naive.by_wait, rival.by_wait, origin)
}

// Takes each row's word times under both layouts.
fn comparison(
  heading: Str,
  titles: [Text],
  naive_times: [Int],
  rival_times: [Int],
  origin: Origin,
) -> Text {
  // No time is without a row.
  proved require naive_times.size == titles.size and rival_times.size == titles.size

  (naive, rival) = (revolutions(naive_times), revolutions(rival_times))
  longest = (naive + rival).max() else 0

  var text = row(heading, "naive", origin.name, "█ still spent  ░ recovered")
  for n, title in titles {
    spent = bar(rival[n], longest, bar_width).trim_end()
    before = bar(naive[n], longest, bar_width).trim_end().char_count()
    recovered = "░".repeat(max(before - spent.char_count(), 0))
    text.add(row("  {title}", naive[n].with_commas(), rival[n].with_commas(), spent + recovered))
  }

  text + row("  in all", naive.sum().with_commas(), rival.sum().with_commas(), "")
}

fn row(title: Str, naive: Str, rival: Str, picture: Str) -> Text {
  figures = naive.pad_start(figure_width) + rival.pad_start(figure_width)
  "  {title.pad_end(title_width)}{figures}  {picture}".trim_end() + "\n"
}

// The ranges are in word times, and cover a revolution.
table Wait  | title: Str         | from: Size | until: Size {
  no_wait   | "none"             | 0          | 1
  brief     | "under 1/8 turn"   | 1          | 8
  short     | "1/8 to 1/2 turn"  | 8          | 32
  long      | "1/2 to 7/8 turn"  | 32         | 56
  near_miss | "only just missed" | 56         | 64
}

// Takes how many accesses had each wait.
fn wait_histogram(naive: [Int], rival: [Int], origin: Origin) -> Text {
  var text = "  {"Each wait".pad_end(22)}{"naive".pad_end(bar_width + 1)}{origin.name}\n"
  for wait in Wait.all {
    shares = [naive, rival].map(counts => {
      (count, total) = (counts[wait.from..wait.until].sum(), counts.sum())
      "{percent(count, total).pad_start(4)} {bar(count, total, bar_width - 5)}"
    })

    text.add("    {wait.title.pad_end(20)}{shares.join(" ")}".trim_end() + "\n")
  }

  text
}
