# Reviews

## 2027-01-08, of 8c37844
**No bug was found.**

### What was tried
- About 54,000 runs of random strings and tables, with up to 255 colors or states, against a plain
  ant in C. The ant, paint, bounds, picture, shortest period, drift and beginning all matched, and so
  did a sample of PNGs. About 16,000 of them had only just the steps that NOTES.md says a repeat
  needs, and none was missed. Periods of 790,488 and 2,098,896 matched too.
- 2,100 surveys with random prefixes and limits. The strings, their order and the summary were right,
  and so were the rows, ties and pictures of `--latest`, on one core and four. 9,243 rows matched
  their own runs.
- 1,160 runs of up to 1e9 steps with the largest pictures, surveys in which every ant outgrows its
  share or the whole limit, and the start of the family with 255 colors and 255 states. None panicked
  or went over its limit. The highest peak under 32M was 22M.
- Odd rules, prefixes, `--steps` and `--memory`, output that's full or closed, and a PNG sent to a
  link, a pipe, a folder and a missing folder.

### Gaps for the owner to decide
The first four are named in NOTES.md, so they aren't counted as bugs.

1. **A highway with a long period is called disorder or a pattern, with no hint that `--memory` is
   why.** No period above the limit over 1,024 is looked for, however many steps are taken. Small
   tables reach that, even by default. Should the program look further, or say where it stopped?
   - `run '{{{1,8,1},{2,1,0},{2,8,1}},{{1,8,0},{1,2,0},{0,2,0}}}' -n 2e9` says `disorder?` and exits
     with 0. That ant is on a highway from step 965,420, with period 2,098,896. `-m 3G` proves it, and
     uses only 18M to do so.
   - `survey -c 15 --starts-with RRLRLLRRLRRRRR -n 1e8 -m 200M --latest 1` lists nothing, names no
     table and exits with 0. Without `-m` it lists `RRLRLLRRLRRRRRR`, with period 790,488, in 16M.
2. **A long period also needs about 32 laps' worth of `--steps`.** `run RRRRRRRLLRRLRRR -n 1e6`,
   which is a survey's default, says `pattern?` after 13 whole laps of its highway.
3. **A prefix with no R or L leaves strings out, and doesn't say so.**
   `survey -c 3 --all-turns --starts-with U` has 10 rows for 16 strings. The other six are mirror
   images. This is the open question in NOTES.md.
4. **Under a small limit, an ant is stopped with most of it unused.** `run RLLLLRRL -n 1e9 -m 32M -w 0`
   says that it "needs more than --memory 32M" when the process has peaked at 13M.
5. **Four strings can take a little longer than four runs,** if each outgrows its share and is walked
   again, as the last closing note warned. With `-c 40 -n 2.6e8 -m 64M` and the prefix
   `RLLLLRRLRLLLLRRLRLLLLRRLRLLLLRRLRLLLLR`, two tries took 4.5 s and 5.3 s, against 4.6 s and 3.6 s.

## 2027-01-08, of feb79c1
This looked where the review above didn't: far past 1e9 steps, and at the default memory limit.
**One bug was found.**

### Bug: drawing a straight highway takes minutes, where the walk takes seconds
- **Input:** `run '{{{0,2,1},{0,4,1}},{{1,1,0},{0,4,0}}}' -n 1e12 --keep-going`
- **Right answer:** the report and its picture in about 8 s. The same run takes 8.1 s with `-w 0`,
  which already counts all of the paint, and the picture is one line of 78 characters. A diagonal
  highway is drawn at no cost to speak of: `run RL -n 5e11 --keep-going` holds as much memory, and
  takes 5.7 s with its picture.
- **What it did:** it took 220 s, and printed nothing until the end. What it printed then looked right.

The picture is on by default, and short strings do this too. `run RLN -n 6e10 --keep-going` takes 6.8 s
with `-w 0`. With its picture and `--png a.png` it takes 174 s, for one character and a PNG that's one
pixel wide. At 1e10 steps it takes 1.1 s with `-w 0`, and 12.8 s without.

Of the 319 highways among the strings of 3 to 5 turns with `--all-turns`, 52 took over three times as
long with the picture as without, at 1e9 steps. All 52 run along an axis, but some that do, such as
`RRU`, aren't slowed.

### What else was tried
- 627 ants, mostly patterns and spirals, for 1e7 to 3e8 steps against a plain ant in C. The ant, paint,
  bounds and every pixel of the PNG matched. Each of the 213 called `spiral?` had really gone round
  the origin.
- 594 runs of up to 1e12 steps under 32M with the largest pictures, for at most 5 s each. None panicked.
- `RL`, `RLN`, `N` and `LRRRRRLLR` until they filled the default 1G, where the highest peak was 861M.
  Surveys of 3e9 steps with pictures stayed under 64M, 100M and 200M.
- 1,725 rows from surveys of 3e6 to 5e7 steps, with full tables among them, matched their own runs.
- Spaced, broken and deeply nested tables, `--memory` up to 2^63 - 1, and color on a terminal, with
  and without NO_COLOR.

### More gaps for the owner to decide
The first two are named in NOTES.md.

1. **A guess can change back and forth with `--memory`, though the ant is nowhere near the limit.**
   `run RLLLLRRLRLLLLLRR -n 3e9` uses under 40M. It says `pattern?` with `-m 100M`, `spiral?` with
   `-m 200M`, and `pattern?` by default.
2. **An ant that paints nothing runs out of memory.** `run N -n 1e12 --keep-going` is stopped at step
   13,629,357,568, with 852M held for a blank grid.
3. **A bad `--png` path is found only after the whole walk,** so a long one has to be taken again. It
   also hides a stop for memory. `run RL -n 1e12 --keep-going -m 32M --png missing/a.png` exits with 1,
   and doesn't say why it took only 7,341,257,510 steps.
4. **A long survey shows no rows for a long time.** `survey -c 10 -n 1e9`, stopped after 20 s, had
   printed only its heading, so all of that work was lost.
5. **`run` can't be given the largest tables,** as a rule has to fit in one argument. Linux passed a
   table of 100 colors and 100 states, and refused one of 120 and 120.
