# drumrace

This command shows how much time the careful placement of a program saves on a 1950s drum computer. It runs the same program in two layouts on an imaginary machine, the Meridian, and reports which one wins and where the time went.

The Meridian keeps its instructions and numbers on a spinning *drum*. Each of them is a *word*. The drum has 64 *tracks*, which are rings of 64 words, and each track has a fixed *head* that reads and writes it. A word's place round its track is its *sector*, and its position, or *address*, is written as `track:sector`. One word passes a head in 250 µs, which is a *word time*, so a *revolution* takes 16 ms. A word that has just passed its head costs a whole revolution of waiting.

A *layout* says where each word is. The *naive* layout puts the instructions at consecutive addresses, in the order they were written, and then the numbers. The command first *profiles* a run, to count how often each word is wanted after each other one. Then it *anneals* the layout: it tries millions of small moves, and keeps those that cut the waiting and, less and less often, some that add to it. A *table* is a list of numbers that the program looks up by an index, so its words have to stay together.

The program that's raced has 3,774 words, and prints an almanac of sunrises, sunsets and moon phases.

## Running a race
Build the command and run it, from the top of this project:

    stet build -o tmp/drumrace
    tmp/drumrace

This tabulates 1957 at Greenwich and tries ten million moves, which takes about two seconds. Here are some lines of its report:

      Tue  1 Jan  07:26  08:06  16:02  16:42  07:56   1% (......) NEW MOON 02:14
      ...
      1:01:45  naive     ███████████▎                            | 12 Apr
               annealed  ████████████████████████████████████████| finished
      ...
      The annealed layout is 3.63 times as fast, and wins by 2:42:07.
      ...
      By cause                         naive  annealed  █ still spent  ░ recovered
        working                       91,156    91,156  █████▌
        waiting for an instruction   434,198    77,555  ████▋░░░░░░░░░░░░░░░░░░░░░
        waiting for a constant       107,227    13,450  ▊░░░░░░
        waiting for a variable       198,447    42,899  ██▋░░░░░░░░░
        waiting for a table entry      8,523     6,516  ▍
        in all                       839,551   231,576

The report has four sections after its introduction:
- **ANNEALING** shows the waiting fall as the moves are tried.
- **THE ALMANAC** is the first page that the program printed. Each day has its dawn, sunrise, sunset and dusk, its hours of daylight in the Light column, and the moon's phase.
- **THE RACE** shows which date each layout has reached as the Meridian's time passes.
- **WHERE THE REVOLUTIONS WENT** shares out each layout's time by cause, and then by routine, which is a part of the program. The time spent working out the Light column is in the sunset row. It ends with how long the waits were.

Some waiting can't be placed away. A number that's stored and then needed again has to come round first, and a long table's entries are all over the track.

You can choose any year from 1900 to 2100, one month of it, and any place. You can also try more moves, change the seed of the annealer's random choices, and show the whole almanac. `--help` lists the options.

    tmp/drumrace --year 1969 --month 7 --latitude 28.6 --longitude -80.6 --zone -4
    tmp/drumrace --moves 50000000 --seed 7 --full

## Keeping a layout on a coding sheet
A *coding sheet* is a text file that gives the words' positions. These commands save a layout, race it on another year's almanac, and go on annealing it for that year:

    tmp/drumrace --save my.sheet
    tmp/drumrace --race my.sheet --year 1969 --worst 10
    tmp/drumrace --from my.sheet --year 1969 --save my.sheet

`--save FILE` writes the layout that raced the naive one, with a line for each word. An older sheet is replaced whole, or left as it was. If the report is lost, as with `| head` or a full disk, the job still finishes and saves the same sheet. Without `--save`, it stops at once.

       4 00:04 ;    143     8866  load 33:02+i next 00:05 (printing times)
    2554 39:58 ;    896    27392  variable 0

A line has the word's number, which is its naive address counted from 0, and then its track and sector. Its comment has this run's visits to the word, the word times spent waiting for it, and its contents before the run. `+i` marks an indexed operand, and `start` the run's first instruction. `table 3708[2] 77` is the third entry of the table that begins at word 3708.

`--worst N` ends the report with the lines of the N words that were most waited for, and both layouts' total waiting. It leaves out words that cost none.

`--race FILE` races a sheet's layout as it stands, so it takes no `--moves` or `--seed`, and it may lose. Any sheet serves for any year, month and place, and `--save` may name the same file. Only each line's number and `track:sector` are read, in decimal, with spaces or tabs between them. Blank lines and anything from `;` on are ignored, and lines can come in any order and end in CRLF. An unlisted word stays at its naive address, so a few lines make a sheet.

`--from FILE` goes on annealing from a sheet's layout, for this run's year, month and place. The sheet is read as for `--race`, which can't be given too, and ANNEALING has a row for its waiting. Unless a layout with less waiting turns up, the sheet's own is raced and saved, so `--save` can name the same file run after run. The naive layout counts as one: if the sheet loses to it, and annealing doesn't catch up, the naive layout is raced and saved.

Keep a copy of a sheet that you value before you save over it or anneal from it:
- **Saving writes a fresh sheet.** The old one's comments are lost, and so is any edit that's made to it during the run.
- **`--from` serves only this run's almanac.** Words that it never visits don't keep their places, so annealing for a polar June can triple a sheet's waiting on another almanac.
- **Repeating `--from` with one seed soon stops helping,** since a run that finds nothing is repeated exactly. Try another `--seed`.

A sheet is refused, with exit code 2, for the first of these:
1. It can't be read, or it's empty, with no bytes at all. One with only blank lines or comments is the naive layout.
2. A line is malformed, has a word or position that doesn't exist, or repeats a word. A CR makes its line malformed, even in a comment, unless it's right before a line feed or is the sheet's last byte.
3. Words share a position, whether they're listed or not.
4. A table isn't at consecutive addresses, in order. It may run on to the next track, but not from 63:63 to 00:00.

## Limits of the almanac
Up to 55° from the equator, the sun's times are within a minute of another formula's. Nearer the poles, the sun is within 0.05° of the right altitude at some moment that rounds to the printed time. Within a year, rises and sets take turns there, and the Light column agrees with them. Near a pole the sun climbs so slowly that a time can still be most of an hour out. Around 89.9°, where it can graze the horizon for hours, a time or the Light column can be several hours out.

The moon's quarters are within three minutes of another series. Neither that series nor the almanac allows for the slowing of the earth's spin, so by a real clock a quarter can be four minutes late.

`--month` prints the very page that the whole year has for that month. But each year is worked out afresh, so two years can disagree about the midnight between them. If the sun only just grazes the horizon then, or the altitude of dawn and dusk, an event can be lost or gained. That takes a latitude within about 0.0001° of where it grazes: at `--latitude -66.132`, the sun sets on 31 December 1997, and again on 1 January with no rise between. A moon's quarter that's within a fraction of a second of that midnight can be lost too, as the full moon that ends 2009 is with `--zone 4.743472`.

## The machine
The Meridian's words have 32 bits, and its arithmetic wraps. It has three registers. The accumulator holds the number that's being worked on, the index register picks a table's entry, and the link register holds the address that a subroutine returns to.

An instruction has an operation (7 bits, numbered from 1 in the order below), an index bit, an operand (12 bits) and the address of its successor, which is the instruction to obey next (12 bits). The machine waits for the instruction, and takes a word time to read it, one to decode it, and one more to add the index register if it's indexed. If it needs a word from the drum, it waits for that, and takes a word time to read or write it. Then it does the operation. The accumulator and the index register start at 0, and the link register at the first instruction.

| Operation | Word times | What it does |
|-|-:|-|
| load, store, add, subtract, mask | 1 | Works on the accumulator and a word on the drum |
| multiply | 16 | Multiplies the accumulator by a word on the drum, with 2^30 standing for 1, rounding down |
| divide | 32 | Divides in the same way, rounding toward 0. It stops the machine if the quotient won't fit |
| negate | 1 | Changes the accumulator's sign |
| shift_left, shift_right | 2 | Shifts the accumulator by the operand's last five bits |
| set_index | 1 | Copies the accumulator to the index register |
| if_negative, if_zero | 1 | Goes to the operand, in place of the successor |
| call, resume | 1 | Puts the operand in the link register, or goes to the address that's there |
| print | 8 | Sends the accumulator's nonzero bytes to a buffered printer, highest first |
| halt | 0 | Stops the machine |

## The annealer
A layout's *cost* is each wait times how often the profile saw it. There are three kinds of move, and each is priced from just the waits next to the words that it moves.
- A word is tucked in right after one that it follows, or right before one that it leads to.
- A *shove* does the same, and also pushes along any neighbors that would then be missed, up to 24 words in all.
- A table moves as one block of consecutive addresses, and the words in its way step to another track.

A move that adds to the cost is likelier to be kept at a higher *temperature*. The temperature falls by a steady ratio through 40 stages, and the best layout at the end of any stage is raced. From a sheet it starts at a twentieth of the heat, so as not to melt the layout, and ends ten times colder. The sheet that `--month 2` saves waits for 9,572,059 word times on the whole of 1957. From it, 100,000 moves reach about 9,050,000, where as many from the naive layout reach 9,674,130. A sheet that's nearly naive does about 2% worse in ten million moves than a fresh start, though that varies with the seed.

Two moves in three are turned down, so a word's move is tried on sectors alone, and tracks are chosen if it's kept. Fifty million moves take about 11 s and 1.1 MB. Two thirds of that time is in shoves. It runs on one core, since each move depends on the last.

## What's proved
The proofs are about runs that finish. They don't rule out a run that stops with a panic or a machine fault, and they don't say that annealing saves anything. Whatever isn't listed here is at most tested, as the last section describes.

These are proved of the race:
- **No two words share a position,** in any layout, even partway through a move.
- **Tables stay whole and in order** after every move, and in the layout that's raced.
- **The running cost equals a full recalculation** from the profile after every move, whether it's kept or refused. A refused move leaves the layout as it was.
- **Both layouts print the same almanac.** Wherever the words are, the emulator does what the program says, as src/meaning.stet defines it.
- **A layout's cost is the waiting in its race,** and both layouts do the same work. So **the annealed layout is never slower** than the naive one.
- **Each instruction ends when it would if the drum turned one word at a time.**
- **The rows by cause add up to the elapsed time, and so do the rows by routine.** None is negative. In whole revolutions, each row is less than one out, and the rows add up to the rounded total.

These are proved of sheets:
- **An accepted sheet is a sound layout.** Each word is at the address that was read for it, no two share a position, and its tables are whole. It prints the same almanac, and its cost is the race's waiting.
- **The same addresses always give the same layout.**
- **Annealing from a sheet never gives a slower layout,** on the almanac that's raced. The raced layout either waits less than the one that was loaded, or has every word in the same place.
- **No report is printed, and nothing is saved, if loading a sheet fails.** It always fails for a sheet that's empty, or has a CR inside a line.
- **With `--save`, lost output doesn't end the job before the sheet is saved.** Without it, no race is run once output is lost.
- **A saved sheet reads back.** The text that's made for a layout is accepted for the same almanac, with each word where it was, and waits as long as the raced layout did.
- **The words' visits add up to the profile's, and their waits to the race's waiting.**

These are proved of the inner workings:
- The annealer's quick records of each word's sector and each sector's free places agree with the layout after every move.
- A shove that's tried on sectors alone, and then kept, gives the same layout as moving its words one by one.
- Drawing random numbers ahead keeps the generator's order.
- An instruction decodes to what was encoded.

## What's checked on every run
The command stops if one of these checks fails.

The proofs rest on the first group. The program never reads or writes an instruction, or obeys a number, and its tables don't overlap. In the profiled run, no index leaves its table. Before annealing, the profile is checked for visits to blank words. No comment on a saved sheet has a line feed or a CR.

The second group repeats what's proved. Tables are whole when the drum is loaded, the running cost equals a full recalculation after each stage, that cost equals the waiting in the race, and both layouts print the same almanac.

## What's only tested
- **Finishing and winning.** It's only tested that a run ends with no panic or machine fault, and that annealing saves time.
- **The almanac.** Its dates and times are tested to the limits above. On generated years, months and places, a day has the same line in its month and in its year, and the machine works it out by the same sums.
- **The emulator's arithmetic and each operation's time.** They match a separate machine that turns the drum one word at a time, on generated programs and on both layouts of a month's almanac. Splitting the printout into lines is only tested too, and so is the time at which each line is printed, which the race chart draws.
- **The annealer's choices.** It makes the same moves as a plain annealer that's kept in the tests, on generated programs, on made-up profiles and on a month's almanac, and from shuffled sheets of small programs. That covers choosing a move, which words a shove reaches and how far it sends them, and whether a move is kept. Drawing a random number below a limit is only tested too. No proved rule depends on these choices. Four long runs' whole reports are pinned by their checksums.
- **The report.** It's only tested which row a wait goes to, and that the histogram of waits, the choice and order of the costliest waits, and the printing of each figure are right.
- **Reading a sheet.** That covers getting it from its file, reading lines that are written by hand, naming the right fault, and passing the layout or the refusal on to the rest of the command. It's only tested that rewriting or reordering the lines gives the same addresses, report and saved sheet, that `--from` starts its moves from the sheet, and that `--race` makes none.
- **Using a sheet for any year, month and place.** Generated requests change only the values of the program's numbers.
- **Saving a sheet.** It's only tested that the saved layout is the very one that was raced, and that the figures and contents in its comments are right. Each word's visits and waits match a watched run of the emulator. An older sheet is replaced whole or left alone, through simulated kills, power cuts, disk failures and a second run that saves at once.
- **Lost output, messages and exit codes.** A run that loses its report saves the same sheet as a whole run, and each failure has its message and its exit code.
