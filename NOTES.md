# Notes

## Rules that must always hold
1. Both layouts print the same almanac, and no sheet that's accepted changes it.
2. No two words ever share a drum position, whether the annealer or a sheet placed them.
3. An indexed table stays in one piece and in order, wherever the annealer or a sheet moves it.
4. The annealer's running cost always equals a full recalculation, and that's the waiting that the race then shows.
5. The emulator's timings are those of turning the drum one word at a time.
6. The report accounts for every revolution, once.
7. The almanac tells the truth: its dates, sunrises and moon phases are those of the real sky.
8. On the almanac that's raced, the annealed layout is never slower than the naive one, or than the `--from` sheet. Unless it has less waiting than that sheet, every word stays where the sheet had it. A sheet that's raced with `--race` may be slower than the naive layout.
9. A saved sheet reads back as the very same layout, so for the same almanac it runs the same race.
10. A saved sheet's visits add up to the profile's, and its waits to exactly the race's waiting.
11. Any sheet serves for any year, month and place, so none of those may change how the program's words are numbered.
12. An older sheet is replaced whole, or left as it was. A sheet that's empty, or has a CR inside a line, is refused. If a sheet is refused for any reason, nothing is saved, and nothing goes to standard output.
13. The same layout and options give the same result, however the sheet's lines are written or ordered.
14. What `--save` writes never depends on whether the report is read.
15. A day has the same line, whether its month or its whole year is asked for.

## Other rules
- The same options give the same report, apart from how long the annealing took.
- If neither a stage nor the `--from` sheet beats the naive layout, the race is a dead heat.
- Under ANNEALING, no bar is drawn longer than the naive one's. A sheet or a stage that waits longer has a full bar, and its true figure.
- The profile is of the same run that's raced.
- A run's stopwatch starts when its first instruction reaches the head.
- A wait is charged to the routine of the instruction that's being fetched or obeyed. A variable is a word that some instruction stores into.
- Times are by a clock that's `--zone` hours ahead of Greenwich all year, with no summer time. The zone doesn't follow from the longitude.
- Sunrise and sunset are when the sun's center is 0.833° below the horizon, and dawn and dusk when it's 6° below.
- A day's line has the events on either side of that day's noon, so a sunset after midnight is on the earlier day's line. One that doesn't happen is `--:--`, and the Light column tells polar day (24:00) from polar night (00:00).
- Near a pole, the sun can rise after noon or set before it. If it crosses the horizon and goes back between a noon and a midnight, neither event is shown.
- The moon is shown as it is at the midnight that ends the day, and its picture is mirrored south of the equator. A quarter in a day's last half minute is at 24:00.
- On a sheet, a wait is charged to the word that's waited for. The run's first fetch is a visit with no wait.
- A sheet's lines are counted from 1, by their line feeds, with blank lines and comments. A comment may hold any bytes but a CR. Outside one, a sign, a byte-order mark or a space beside the colon makes a line malformed.
- The sheet is saved after the report is printed, so a sheet that can't be written doesn't cost the report. Once output is lost, no more of the report is written.
- The exit code is 2 for a bad option, 1 if output was lost or the sheet can't be written, and 141 if the output's reader went away. If both the output and the sheet are lost, it's 1, and each has its usual message. That goes for a sheet that's saved to `/dev/stdout` too.
