# Reviews

## 2027-01-06, at f521b2a
**No bug found.**

### For the owner to decide
README.md or NOTES.md allows each of these, but each could hurt a user. All four exit with 0 and give no warning.
1. **A sheet that only just loses is replaced by the naive layout.** Put `3773 63:63` in `x`, which then waits 0.002% longer than the naive layout. `--from x --moves 0 --save x` writes the naive layout over it, with word 3773 back at 58:61. The ticket's words on `--moves 0` can be read as keeping the sheet. This is NOTES.md's open question.
2. **Saving over a sheet loses the work that was in it.**
   - Comments that were written by hand are dropped, and so is an edit that's made while the annealer runs.
   - Words that this almanac never visits don't keep their places. Run `--save y`, and then `--from y --latitude 90 --month 6 --save y`. That June's waiting falls from 352,969 word times to 289,758, but the default almanac's rises from 8,986,869 to 27,499,722.
3. **A sheet with nothing to read counts as the naive layout.** So when the first command of `drumrace --from missing --save /dev/stdout | drumrace --race /dev/stdin --save s` fails, the second writes the naive layout over `s`. A sheet that starts with a comment and ends its lines in a bare CR is all one comment, so `--race s --save s` erases its layout too.
4. **Close to a pole, the sun's times and the Light column can be hours out,** on the few days when it grazes the horizon. The altitude stays within README.md's 0.05°, but the only figure that it gave for the time was "most of an hour".
   - `--year 1906 --month 3 --latitude 89.9 --longitude 119 --zone 8` has the sun set at 14:18 on 19 March. By Meeus's chapter 25 it sets at about 18:20.
   - `--year 1920 --month 9 --latitude -89.9 --longitude -165 --zone -11` has no light on 20 September, where that gives five and a half hours.
   - Below 89.5°, the Light column's worst error that I saw was 50 minutes.

### What I tried
- **Sheets.** 300 that were shuffled, reversed, packed to either end of the drum or already annealed, on random almanacs, by `--race` and by `--from` with 0 to 300,000 moves. A separate emulator, written from README.md, ran each saved sheet. It agreed on the almanac and each word's visits and waits, and on that layout's rows, histogram and dates in the race chart. `--worst` listed the right lines. `--from` never slowed a sheet, and gave the same report and sheet when the lines were rewritten and reordered.
- **The sky.** 4,020 whole years, 20 for each year from 1900 to 2100, with the poles, the date line and zones far from the longitude, and 10,000 equinox months beyond 88°. None panicked, and in the years every date was right and no quarter was skipped or repeated. Up to 55° the sun's times were within 34 s. Quarters were within 2.9 minutes. Just beyond 55°, rounding to the minute puts the altitude up to 0.08° out, which the tests allow for and README.md didn't mention.
- **Files.** Links, a dangling link, folders, pipes, the program piped into itself, a name that isn't UTF-8, sheets that were cut short, one of 100 million lines (0.7 s), full and closed output, a kill while annealing, and two runs that save to one file.
- **Options.** Values at and beyond their limits, the least and greatest seeds, and 100 million moves from a sheet (16 s).
- **Nearly naive sheets.** Over six seeds and two sheets, ten million moves ended from 1% better to 4% worse than a fresh start, and 2% worse on average. README.md said about 1%.

## 2027-01-06, at 9d38efe
A second review, of what the first didn't try. **One small bug found.**

### Bug: with `--month`, the first day can lose a sunrise, or gain one
Run `--year 2030 --latitude -81.5 --longitude 15.6 --zone 1 --moves 0` with `--month 2`, with `--month 3`, and with `--full` for the whole year:

                          Dawn   Rise    Set   Dusk  Light
    --month 2   28 Feb   --:--  --:--  00:06  --:--  23:56
    --month 3    1 Mar   --:--  --:--  23:02  --:--  22:52
    whole year   1 Mar   --:--  00:16  23:02  --:--  22:46

- **The right answer** has a sunrise on 1 March, as the whole year does. README.md says that rises and sets take turns, and by Meeus's chapter 25 the sun is down from about 00:06 to 00:18.
- **The program's** monthly pages have the sun set twice, with no rise between. So the same day and place get two different answers, with no warning.
- **It goes the other way too.** With `--year 2026 --latitude 84.72`, `--month 3` has no sunset on 31 March, and yet `--month 4` has a sunrise at 00:04 on 1 April. The whole year rightly has neither.
- **It's rare.** It takes a sun that grazes the horizon on the night before the month begins. I tried each hundredth of a degree from 74.41°S to 75.40°S, on Greenwich's meridian. October and November disagreed at one of those latitudes in 72 of the 201 years, and at none in the rest.
- **A moon's quarter can be lost between months too,** but I only saw that with zones that nobody would use. With `--year 2040 --zone -10.340823`, the whole year has LAST QUARTER 00:00 on 1 July, and neither `--month 6` nor `--month 7` has it.

### For the owner to decide
1. **README.md's polar limits were loosened after you settled them.** The coding-sheet ticket (8488927) says that they "stay as README.md gives them". That was "most of an hour", and 0.05° at the printed time. 9d38efe allows "several hours", and rounding to the minute, to match the first review's gap 4. If you meant the old figures as bounds, that gap is a bug.
2. **`drumrace --save x | head -8` saves nothing, and gives no message.** It exits with 141, which the pipeline hides. NOTES.md allows this.
3. **Repeating `--from y --save y` soon stops improving the sheet, for good.** The default seed is always the same, so a run that finds nothing is repeated exactly. Five annealed sheets each stopped changing after one to six runs. A new `--seed` each time can go on, but gained under 1% in 15 runs.

### What I tried
- **Months against years.** 402 whole years, each against its twelve `--month` runs, at random places. 176 figures differed by a minute, and one grazing night's pair of events was in the month alone.
- **The moon's disc,** in those years, against Meeus's chapter 48. The percentage was within 0.9, and the picture, its side in each hemisphere and the phase's name were right.
- **Edges, found by halving.** 600 zones at which a quarter crosses midnight, and 1,000 searches for the latitude at which an event vanishes. None panicked or printed an impossible time, and no quarter was skipped or repeated within a run.
- **Refusals.** 10,000 edited sheets, with stray bytes, huge numbers, repeats, clashes and broken tables, against a reader written from the ticket. Each was accepted or refused alike, for the same line, position or table, and no refusal printed a report or saved.
- **The ticket's promises.** 300 reports and sheets without `--from` matched those of a build from before it (c91a731). With each of 300 seeds, 100,000 moves cut February's sheet to 9,090,155 word times or less.
- **Saving.** `/dev/stdout` and `/dev/stderr` appended to files, process substitution, hard links, `..` after a link, odd and 255-byte names, and a file-size limit, which left the old sheet whole. `--save /dev/fd/3` on a plain file is denied, with a message and exit code 1. I ran as root, so I couldn't try files that a user may not read or write.
