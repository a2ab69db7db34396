# Notes

## Open questions
- **What is "a small table"?** We take both kinds that hobbyists use: a string of turns such as `RL`,
  and a table with states (a turmite). A color and a state each fit in a byte, so there can be at
  most 255 of either.
- **What makes a spiral, or disorder?** SPEC.md doesn't say, and no finite walk can settle either.
  So they are only guesses, and are always printed with a question mark.

## Rules that must always hold
1. Jumping across patches leaves exactly the grid, the ant and the step count that moving one step
   at a time would.
2. An ant that's said to build a highway really does so for ever, with the period and drift that are
   printed. Both the repeat and the clear ground ahead are verified first.
3. A survey lists a table or its mirror image, never both and never neither.
4. A run or a survey stays within its memory limit. An ant that doesn't fit is reported as such, and
   never gets a made-up fate.
5. A table's fate is the same in a survey as on its own, on any number of cores.

## Other rules
- The ant starts at (0, 0) in state 0, facing north, on a grid of color 0. x grows to the east, and y
  to the north.
