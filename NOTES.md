# Notes

## Open questions
- **What is "a small table"?** We take both kinds that hobbyists use: a string of turns such as
  `RL`, and a table with states (a turmite). A color and a state each fit in a byte, so there can be
  at most 255 of either.
- **What makes a spiral, or disorder?** SPEC.md doesn't say, and no finite walk can settle either.
  So they are only guesses, and are always printed with a question mark.

## Rules that must always hold
1. Jumping across patches leaves exactly the grid, the ant and the step count that moving one step
   at a time would.
2. An ant that's said to build a highway really does so for ever, with the period and drift that are
   printed. Both the repeat and the clear ground ahead are verified first.
3. The step at which a repeat is said to have begun is exact: the ant repeats for ever from there,
   and doesn't from one step sooner. So it may be 0, and no option changes it.
4. A guess never hides a period up to the number that it gives, unless that repeat began in the last
   sixteenth of the steps, or the last 512.
5. A survey lists each table of its family or that table's mirror image, never both and never
   neither, and lists nothing else. With `--starts-with TURNS`, the family is the strings that begin
   with TURNS. So `--starts-with LR` lists them all, and `--starts-with N` lists `NR` and not `NL`.
6. On any number of cores, a survey's row has the fate, period, drift and beginning that a run of its
   table gives, with the same steps, longest period and memory limit.
7. A run or a survey stays within its memory limit, and an ant is stopped only when what's really
   held for it won't fit. It's then reported as such, and never gets a made-up fate.
8. `--memory` never changes a fate, a guess or a beginning. It can only leave one unknown, and the
   program then says so. An ant that fits gets the same report or row under every limit.
9. `--steps` is read as exactly the number that was written, or is refused.

## Other rules
### Ants and their fates
- The answers are the same on every machine. That includes the step at which a repeat is proved or
  memory runs out, the share that's `looked up`, and the guess at a shape.
- The ant starts at (0, 0) in state 0, facing north, on a grid of color 0. x grows to the east, and
  y to the north.
- A period counts steps until the ant has the same heading and state, and reads the same colors
  again. An ant that travels without leaving any paint still counts as a highway.
- `spiral?` means that the ant has gone right round the origin since it was last near it, or last on
  ground too unfamiliar to look up. Otherwise `disorder?` means that most of its tiles differ, and
  `pattern?` that they don't, or that it has hardly spread. A symmetric but speckled ant such as
  `LLRR` counts as disorder.

### Options
- `--steps` goes up to 2^56, and underscores in it are ignored. With an exponent it may have a
  decimal point between digits, if its value is whole. Without one it may have commas, after one to
  three digits and with three after each.
- `--max-period` is checked against `--memory` even if `--steps` is too small for it to matter. It
  sets how long an ant is watched, so like `--steps` it can change a guess, and when a repeat is
  proved.
- Spaces around a rule, or around the turns of `--starts-with`, are ignored.

### Surveys
- Of two mirror images, a survey lists the one whose first turn to either side is to the right. No
  other tables are merged, so `RLRL` is listed though it walks as `RL` does, and so are tables that
  differ only in how their states are numbered.
- A survey's summary goes to standard error, so that its rows can be piped.
- With `--latest`, the heading comes at once, and ties keep the survey's order. A table that's
  `too-big`, or whose beginning is unknown, is named when it's met, and isn't ranked. The summary
  counts them all.

### Memory
- The memory limit is at least 32M, and K, M and G are powers of 1,024.
- About 14M of the limit is set aside for the program, the memo and the rows that `--latest` keeps.
  Another 7M, and a seventh of the rest, are for watching the ant, verifying a repeat and drawing.
  The grid has what's left, which is 9M of 32M and 863M of 1G.
- An ant holds about two bytes for each page that it has come near, so even one on a blank highway is
  stopped in the end.
- A run that's out of memory still prints what it has, with any fate that was already proved.
- A beginning is looked for once the ant's grid has been freed, so it has all of the ant's share,
  even after `--keep-going` has filled that. If there's still no room, the fate stands.
- A survey tries an ant again with the whole limit before it says `too-big`, or shows `?` for its
  beginning, and then goes on. That try begins after the cores have taken a few more rules. No other
  ant is followed meanwhile, and its row and all later ones wait for it.

### Pictures
- The bounds of the paint always include the origin, and so do pictures.
- A picture that's scaled down shows the average color, and a pixel with any paint is never blank.
  It's in color on a terminal, unless NO_COLOR is set. A PNG is at most 1,000 pixels on a side, and
  replaces any file of that name.
- A `--png` path that ends in a slash, or can't be a file's name, is refused before the walk, as a
  folder is. Trouble such as a folder that can't be written is only found at the end.
- If a run loses its PNG or its output and also runs out of memory, it says each, and exits with 1.
