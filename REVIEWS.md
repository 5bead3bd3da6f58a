# Reviews

## 2027-01-06, at f521b2a
**No bug found.**

### For the owner to decide
README.md or NOTES.md allows each of these, but each could hurt a user. All four exit with 0 and give no warning.
1. **A sheet that only just loses is replaced by the naive layout.** Put `3773 63:63` in `x`, which then waits 0.002% longer than the naive layout. `--from x --moves 0 --save x` writes the naive layout over it, with word 3773 back at 58:61. The ticket's words on `--moves 0` can be read as keeping the sheet. This is NOTES.md's open question.
2. **Saving over a sheet loses the work that was in it.**
   - Comments that were written by hand are dropped, and so is an edit that's made while the annealer runs.
   - Words that this almanac never visits don't keep their places. Run `--save y`, and then `--from y --latitude 90 --month 6 --save y`. That June's waiting falls from 352,969 word times to 289,758, but the default almanac's rises from 8,986,869 to 27,499,722.
3. **A sheet with nothing to read counts as the naive layout.** So when the first command of `drumrace --from missing --save /dev/stdout | drumrace --race /dev/stdin --save s` fails, the second writes the naive layout over `s`. A sheet that starts with a comment and ends its lines in a bare CR is all one comment, so `--race s --save s` erases its layout too.
4. **Close to a pole, the sun's times and the Light column can be hours out,** on the few days when it grazes the horizon. The altitude stays within README.md's 0.05°, but the only figure that it gave for the time was "most of an hour".
   - `--year 1906 --month 3 --latitude 89.9 --longitude 119 --zone 8` has the sun set at 14:18 on 19 March. By Meeus's chapter 25 it sets at about 18:20.
   - `--year 1920 --month 9 --latitude -89.9 --longitude -165 --zone -11` has no light on 20 September, where that gives five and a half hours.
   - Below 89.5°, the Light column's worst error that I saw was 50 minutes.

### What I tried
- **Sheets.** 300 that were shuffled, reversed, packed to either end of the drum or already annealed, on random almanacs, by `--race` and by `--from` with 0 to 300,000 moves. A separate emulator, written from README.md, ran each saved sheet. It agreed on the almanac and each word's visits and waits, and on that layout's rows, histogram and dates in the race chart. `--worst` listed the right lines. `--from` never slowed a sheet, and gave the same report and sheet when the lines were rewritten and reordered.
- **The sky.** 4,020 whole years, 20 for each year from 1900 to 2100, with the poles, the date line and zones far from the longitude, and 10,000 equinox months beyond 88°. None panicked, and in the years every date was right and no quarter was skipped or repeated. Up to 55° the sun's times were within 34 s. Quarters were within 2.9 minutes. Just beyond 55°, rounding to the minute puts the altitude up to 0.08° out, which the tests allow for and README.md didn't mention.
- **Files.** Links, a dangling link, folders, pipes, the program piped into itself, a name that isn't UTF-8, sheets that were cut short, one of 100 million lines (0.7 s), full and closed output, a kill while annealing, and two runs that save to one file.
- **Options.** Values at and beyond their limits, the least and greatest seeds, and 100 million moves from a sheet (16 s).
- **Nearly naive sheets.** Over six seeds and two sheets, ten million moves ended from 1% better to 4% worse than a fresh start, and 2% worse on average. README.md said about 1%.
