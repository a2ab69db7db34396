// Guesses at the shape that an ant makes when it doesn't repeat. None of this is a proof, and the
// thresholds were chosen by looking at pictures.
import ./ant { Point }
import ./census { Census }
import ./grid { Grid }
import ./tile { Tile, blank }

pub type Shape = spiral | pattern | disorder

// How far the ant has gone round the origin since it was last near it. A spiral never comes back.
pub type Track {
  last: Point = ant.origin,
  quarter_turns: Int = 0,
  farthest: Int = 0,
  has_strolled: Bool = false,
}

pub fn Track.new() -> Track { Track {} }

// On a stroll, the ant may have been anywhere.
pub fn Track.note_stroll(edit self) { @has_strolled = true }

// In so few steps the ant can't go round the origin unseen, or get much farther out.
pub inline fn steps_between_notes(from: Point) -> Int { 1 + (from.distance() >> 2) }

// Returns how many of these single steps the ant may take before its next note. Notes slow it down,
// so with no turns to lose it takes them all, as a stroll.
pub fn Track.allow(edit self, steps: Int) -> Int {
  if @quarter_turns != 0 { return min(steps, steps_between_notes(@last)) }
  @note_stroll()
  steps
}

// Records where the ant is now.
pub inline fn Track.note(edit self, cell: Point) {
  @quarter_turns += quarter_turns_between(@last, cell)
  @last = cell
  @farthest = max(@farthest, cell.distance())
  if cell.distance() < 16 + @farthest / 16 or @has_strolled { @quarter_turns = 0 }
  @has_strolled = false
}

// Returns how many axes lie between two cells, the short way round. Counterclockwise is positive.
fn quarter_turns_between(from: Point, to: Point) -> Int {
  axes = Int((from.x < 0) != (to.x < 0)) + Int((from.y < 0) != (to.y < 0))
  if axes == 0 { return 0 }

  // The axes run along the edges of cells, so this compares the cells' middles.
  cross = i128(2 * from.x + 1) * (2 * to.y + 1) - i128(2 * from.y + 1) * (2 * to.x + 1)
  if cross > 0 { axes } else { -axes }
}

const sample_size = 4096

pub fn guess(grid: Grid, track: Track, steps: Int) -> Shape {
  if track.quarter_turns.abs() >= 4 { return :spiral }

  Census { painted, tiles, .. } = Census.of(grid)

  // An ant that has hardly spread at all is counting, on too few tiles for any to be repeated.
  if 4 * painted < steps.isqrt() { return :pattern }

  // In disorder, few tiles are alike.
  stride = tiles / sample_size + 1
  if 2 * count_kinds(grid, stride) * stride > tiles { :disorder } else { :pattern }
}

// Counts the kinds among one in every `stride` of the painted tiles, from the oldest page on.
simd fn count_kinds(grid: Grid, stride: Int) -> Int {
  var kinds = Set<Tile>(), to_skip = 0
  grid.made.each(place => {
    tiles = grid.page(grid.find_page(place))
    count = tiles.count(tile => tile != blank)
    if count <= to_skip {
      to_skip -= count
      return
    }

    for tile in tiles {
      if tile == blank { continue }
      if to_skip == 0 {
        kinds.add(tile)
        to_skip = stride
      }

      to_skip -= 1
    }
  })

  kinds.size
}
