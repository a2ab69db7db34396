// An ant on its grid.
import ./ant { Ant }
import ./grid { Grid }
import ./rule { Rule }
import ./tile { Layout }

// If a move fails for lack of memory, it has changed no cell, and the walker can still be read.
pub type Walker {
  pub readonly rule: Rule,
  pub readonly grid: Grid,
  pub readonly ant: Ant = Ant {},
  pub readonly steps: Int = 0,
}

pub fn Walker.new(take rule: Rule, grid_bytes: Int) -> Walker {
  Walker { grid: Grid.new(Layout.for_colors(rule.colors), grid_bytes), rule }
}

// Takes one step, and returns the color that the ant read.
pub fn Walker.step(edit self) -> u8 {
  (layout, at) = (@grid.layout, @ant.at)
  slot = @grid.slot(at.x >> layout.x_shift, at.y >> layout.y_shift)
  tile = @grid.load(slot)
  color = layout.color(tile, at.x, at.y)
  action = @rule.action(@ant.state, color)
  @grid.store(slot, layout.painted(tile, at.x, at.y, action.paint))
  @ant = @ant.after(action)
  @steps += 1
  color
}
