# Notes

## Open questions
None.

## Rules that must always hold
1. Both layouts print the same almanac.
2. No two words ever share a drum position.
3. An indexed table stays in one piece and in order, wherever it's moved.
4. The annealer's running cost always equals a full recalculation, and that's the waiting that the race then shows.
5. The emulator's timings are those of turning the drum one word at a time.
6. The report accounts for every revolution, once.
7. The almanac tells the truth: its dates, sunrises and moon phases are those of the real sky.
