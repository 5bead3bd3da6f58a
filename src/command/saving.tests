// What --save does to its file.
import server/scenarios { read_file, run_command, write_file }
import ../main { with_tool }

test "a sheet can be saved over the one that was raced" with scenarios {
  with_tool(() => {
    write_file("my.sheet", "5 61:5")
    expect run_command("--month 2 --race my.sheet --save my.sheet").exit_code == 0
    saved = read_file("my.sheet") else panic("it was saved")
    lines = saved.lines()
    expect lines.size == 3774 and lines.count(line => line.ends_with(" start")) == 1
    expect lines[4] == "   4 00:04 ;    143     8866  load 33:02+i next 61:05 (printing times)"
    expect lines[2554] == "2554 39:58 ;    896    27392  variable 0"
  })
}

test "an older sheet is replaced whole, or left as it was" with scenarios {
  set_time_limit(120s)
  with_tool(() => {
    write_file("my.sheet", "5 61:5")
    scenarios.check_all_or_nothing("--month 2 --race my.sheet --save my.sheet")
  })
}

test "two runs can save to one file at once" with scenarios {
  set_time_limit(120s)
  with_tool(() => {
    write_file("a.sheet", "5 61:5")
    write_file("b.sheet", "5 62:9")
    scenarios.check_concurrent(
      "--month 2 --race a.sheet --save my.sheet",
      "--month 2 --race b.sheet --save my.sheet",
    )
  })
}
