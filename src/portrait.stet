// All that a run has to show of its ant.
import ./census { Census }
import ./picture { Picture }
import ./png
import ./sighting { Sighting }
import ./study { Study }

// The sighting has the picture for the terminal, and `poster` is the one for a PNG.
pub data Portrait { sighting: Sighting, census: Census, poster: Picture? }

// The grid is counted and drawn first, as it's freed to make room for finding the beginning. A
// `width` of 0 leaves out the terminal's picture.
pub fn Portrait.of(take found: Study, width: Int, has_poster: Bool) -> Portrait {
  claim result.sighting.rule == found.walker.rule

  census = Census.of(found.walker.grid)
  small: Picture? = if width > 0 { draw(found, census, width) } else { none }
  poster: Picture? = if has_poster { draw(found, census, png.side) } else { none }
  Portrait { sighting: Sighting.of(take found, small), census, poster }
}

fn draw(found: Study, census: Census, side: Int) -> Picture {
  picture.draw(found.walker.grid, found.walker.rule.colors, census.bounds, side)
}
