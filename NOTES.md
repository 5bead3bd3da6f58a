# Notes

## Open questions
- The spec doesn't say which years the almanac covers. It takes 1900 to 2100, since its orbits leave out the terms that matter over longer spans.
- The spec doesn't say how exact the almanac has to be. It makes no allowance for the slowing of the earth's spin, so today's moon phases are about a minute late on average, and up to four. The alternative is a correction by year, which for future years would be a guess.

## Rules that must always hold
1. Both layouts print the same almanac.
2. No two words ever share a drum position.
3. An indexed table stays in one piece and in order, wherever it's moved.
4. The annealer's running cost always equals a full recalculation, and that's the waiting that the race then shows.
5. The emulator's timings are those of turning the drum one word at a time.
6. The report accounts for every revolution, once.
7. The almanac tells the truth: its dates, sunrises and moon phases are those of the real sky.
8. The annealed layout is never slower than the naive one.

## Other rules
- The same options give the same report, apart from how long the annealing took.
- If no stage beats the naive layout, the race is a dead heat.
- The profile is of the same run that's raced.
- A run's stopwatch starts when its first instruction reaches the head.
- A wait is charged to the routine of the instruction that's being fetched or obeyed. A variable is a word that some instruction stores into.
- Times are by a clock that's `--zone` hours ahead of Greenwich all year, with no summer time. The zone doesn't follow from the longitude.
- Sunrise and sunset are when the sun's center is 0.833° below the horizon, and dawn and dusk when it's 6° below.
- A day's line has the events on either side of that day's noon, so a sunset after midnight is on the earlier day's line. One that doesn't happen is `--:--`, and the Light column tells polar day (24:00) from polar night (00:00).
- Near a pole, the sun can rise after noon or set before it. If it crosses the horizon and goes back between a noon and a midnight, neither event is shown.
- The moon is shown as it is at the midnight that ends the day, and its picture is mirrored south of the equator. A quarter in a day's last half minute is at 24:00.
- The exit code is 2 for a bad option, 1 if output was lost, and 141 if its reader went away.
