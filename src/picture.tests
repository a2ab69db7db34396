import ./census { Census }
import ./plain { Plain }
import ./rule { Rule }
import ./samples { Recipe }
import ./walker { Walker }

fn drawn(take rule: Rule, steps: Int, side: Int) -> (Picture, Bounds) {
  var walker = Walker.new(rule, 1 << 30)
  walker.walk_to(steps)
  bounds = Census.of(walker.grid).bounds
  (draw(walker.grid, walker.rule.colors, bounds, side), bounds)
}

test "north is up, and east is to the right" {
  // Five steps leave (1, 0), (1, -1) and (0, -1) painted, and the sixth paints (-1, 0).
  (picture, _) = drawn(Rule.parse("RL"), 6, 80)
  expect picture == Picture { width: 3, height: 2, scale: 1, shades: [255, 0, 255, 0, 255, 255] }
  expect picture.text(false) == "▀▄█"
}

test "a blank grid is one blank pixel" {
  expect drawn(Rule.parse("R"), 10, 80).0 == Picture { width: 1, height: 1, scale: 1, shades: [0] }
}

test "each pixel has the average of the plain ant's cells" (recipe: Recipe, size: u8) {
  side = 1 + Int(size) % 40
  (picture, bounds) = drawn(recipe.rule(), 1000, side)
  expect picture.width <= side and picture.height <= side

  var plain = Plain { rule: recipe.rule() }
  plain.walk(1000)
  expect_averages(picture, bounds, plain)
}

fn expect_averages(picture: Picture, bounds: Bounds, plain: Plain) {
  var sums = List.filled(picture.shades.size, 0)
  for (x, y), color in plain.cells {
    if color == 0 { continue }
    (column, row) = ((x - bounds.low.x) / picture.scale, (bounds.high.y - y) / picture.scale)
    sums[row * picture.width + column] += color
  }

  darkest = max(plain.rule.colors - 1, 1) * picture.scale * picture.scale
  expect picture.shades == sums.map(sum => u8((255 * sum).ceil_div(darkest)))
}

test "a line in color ends by restoring the terminal's own" {
  picture = Picture { width: 1, height: 1, scale: 1, shades: [64] }
  expect picture.text(true) == "\u{1b}[38;2;214;96;56;48;2;250;246;235m▀\u{1b}[0m"
}

test "no two shades look the same" {
  expect Set.of(List.filled_by(256, shade => rgb(u8(shade)))).size == 256
}

test "a long road is drawn right, where many of its pages and nodes are shared" {
  steps = 60_000
  var walker = Walker.new(Rule.parse("LLR".repeat(6)), 1 << 30), plain = Plain { rule: walker.rule }
  walker.walk_to(steps)
  plain.walk(steps)
  bounds = Census.of(walker.grid).bounds
  expect_averages(draw(walker.grid, 18, bounds, each(1, 3, 50)), bounds, plain)
}

test "a long road with no paint takes no time to draw" {
  expect drawn(Rule.parse("N"), 20_000_000, 80).0.shades == [0]
}
