// Bars and figures for a terminal.
import ./drum

const partial_blocks = ["", "▏", "▎", "▍", "▌", "▋", "▊", "▉"]

// Returns `width` columns, of which the bar fills `part` over `whole`, to the nearest eighth.
pub fn bar(part: Int, whole: Int, width: Size) -> Text {
  require 0 <= part <= whole

  eighths = if whole == 0 { 0 } else { (16 * width * part + whole) / (2 * whole) }
  ("█".repeat(eighths / 8) + partial_blocks[eighths % 8]).pad_end(width)
}

// Shows a number of word times as the Meridian's operator would time them, to the last full second.
pub fn stopwatch(word_times: Int) -> Text {
  seconds = (drum.word_time * word_times).seconds()
  "{seconds / 3600}:{(seconds / 60 % 60).zero_pad(2)}:{(seconds % 60).zero_pad(2)}"
}

pub fn percent(part: Int, whole: Int) -> Text {
  if whole == 0 { "-" } else { "{(100.0 * F64(part) / F64(whole)).to_fixed(0)}%" }
}

test bar {
  0, 0, 2  => "  "
  0, 9, 2  => "  "
  3, 4, 2  => "█▌"
  1, 30, 2 => "▏ "
  9, 9, 2  => "██"
}

test stopwatch {
  3999       => "0:00:00"
  4000       => "0:00:01"
  14_644_000 => "1:01:01"
}

expect percent(2, 3) == "67%" and percent(0, 0) == "-"
