// Sheets that --race and --from refuse.
import server/scenarios { CommandResult, read_file, run_command, write_file }
import ../main { with_tool }

// However the sheet is given, the command only prints the message, and saves nothing.
fn expect_refusal(sheet: Str, message: Str) {
  with_tool(() => {
    write_file("my.sheet", sheet)
    write_file("good.sheet", "2276 60:03\n")
    job = each(
      "--race",
      "--from",
      "--month 2 --race",
      "--month 2 --from",
      "--month 2 --moves 1000 --from",
    )
    saving = each("", " --save my.sheet", " --save good.sheet", " --save new.sheet")
    expect run_command("{job} my.sheet{saving}")
      == CommandResult { exit_code: 2, stderr: "drumrace: my.sheet: {message}\n" }
    expect read_file("my.sheet") == sheet and read_file("good.sheet") == "2276 60:03\n"
    expect read_file("new.sheet") is none
  })
}

test "a sheet that can't be read is named" with scenarios {
  with_tool(() => {
    expect run_command("{each("--race", "--month 2 --from")} lost.sheet") == CommandResult {
      exit_code: 2,
      stderr: "drumrace: can't read the sheet \"lost.sheet\": no such file or folder\n",
    }
  })
}

test "an empty sheet is refused" with scenarios { expect_refusal("", "the sheet is empty") }

test "a sheet with a CR inside a line is refused" with scenarios {
  (sheet, line) = each(
    ("; my best layout\r2276 60:03\r2278 60:08\r", 1),
    ("; tuned by hand\r\n\r\n2276 60:03 ; was 35:36\r2278 60:08\r\n3774 60:00\r\n", 3),
  )

  expect_refusal(sheet, "line {line}: expected a word's number and its track:sector")
}

test "a sheet is refused for its first bad line, even if words clash before it" with scenarios {
  (sheet, message) = each(
    (
      "4 00:05\n; the last word is 3773\n3774 60:00\n5 60:64\n",
      "line 3: the program has no such word",
    ),
    ("; word 9 is listed twice\n9 63:09\n\n9 63:10\n", "line 4: that word is already listed"),
    ("3773 63:63\n5 60:64\n", "line 2: the drum has no such position"),
    ("\u{feff}2276 60:03\n", "line 1: expected a word's number and its track:sector"),
  )

  expect_refusal(sheet, message)
}

test "a sheet is refused for its lowest shared position, even if it breaks a table" with scenarios {
  (sheet, message) = each(
    ("4 0:5", "words 4 and 5 share 00:05"),
    ("100 00:17\n", "words 17 and 100 share 00:17"),
    ("9 00:20\n4 00:05\n3709 60:00\n", "words 4 and 5 share 00:05"),
  )

  expect_refusal(sheet, message)
}

test "a sheet is refused for the first table that it breaks" with scenarios {
  (sheet, first_word) = each(
    ("3713 63:01\n", 3712),
    ("3713 60:01\n3709 57:62\n3710 57:61\n", 3708),
    ("0 60:00\n1 60:01\n3708 63:62\n3709 63:63\n3710 00:00\n3711 00:01\n", 3708),
  )

  expect_refusal(sheet, "the table at word {first_word} isn't at consecutive addresses, in order")
}
