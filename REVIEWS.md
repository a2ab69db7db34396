# Reviews

## 2027-01-08, of 8c37844
**No bug was found.**

### What was tried
- About 54,000 runs of random strings and tables, with up to 255 colors or states, against a plain
  ant in C. The ant, paint, bounds, picture, shortest period, drift and beginning all matched, and so
  did a sample of PNGs. About 16,000 of them had only just the steps that NOTES.md says a repeat
  needs, and none was missed. Periods of 790,488 and 2,098,896 matched too.
- 2,100 surveys with random prefixes and limits. The strings, their order and the summary were right,
  and so were the rows, ties and pictures of `--latest`, on one core and four. 9,243 rows matched
  their own runs.
- 1,160 runs of up to 1e9 steps with the largest pictures, surveys in which every ant outgrows its
  share or the whole limit, and the start of the family with 255 colors and 255 states. None panicked
  or went over its limit. The highest peak under 32M was 22M.
- Odd rules, prefixes, `--steps` and `--memory`, output that's full or closed, and a PNG sent to a
  link, a pipe, a folder and a missing folder.

### Gaps for the owner to decide
The first four are named in NOTES.md, so they aren't counted as bugs.

1. **A highway with a long period is called disorder or a pattern, with no hint that `--memory` is
   why.** No period above the limit over 1,024 is looked for, however many steps are taken. Small
   tables reach that, even by default. Should the program look further, or say where it stopped?
   - `run '{{{1,8,1},{2,1,0},{2,8,1}},{{1,8,0},{1,2,0},{0,2,0}}}' -n 2e9` says `disorder?` and exits
     with 0. That ant is on a highway from step 965,420, with period 2,098,896. `-m 3G` proves it, and
     uses only 18M to do so.
   - `survey -c 15 --starts-with RRLRLLRRLRRRRR -n 1e8 -m 200M --latest 1` lists nothing, names no
     table and exits with 0. Without `-m` it lists `RRLRLLRRLRRRRRR`, with period 790,488, in 16M.
2. **A long period also needs about 32 laps' worth of `--steps`.** `run RRRRRRRLLRRLRRR -n 1e6`,
   which is a survey's default, says `pattern?` after 13 whole laps of its highway.
3. **A prefix with no R or L leaves strings out, and doesn't say so.**
   `survey -c 3 --all-turns --starts-with U` has 10 rows for 16 strings. The other six are mirror
   images. This is the open question in NOTES.md.
4. **Under a small limit, an ant is stopped with most of it unused.** `run RLLLLRRL -n 1e9 -m 32M -w 0`
   says that it "needs more than --memory 32M" when the process has peaked at 13M.
5. **Four strings can take a little longer than four runs,** if each outgrows its share and is walked
   again, as the last closing note warned. With `-c 40 -n 2.6e8 -m 64M` and the prefix
   `RLLLLRRLRLLLLRRLRLLLLRRLRLLLLRRLRLLLLR`, two tries took 4.5 s and 5.3 s, against 4.6 s and 3.6 s.
