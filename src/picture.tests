import tasks
import ./census { Census }
import ./family { Family }
import ./plain { Plain }
import ./rule { Rule }
import ./samples { Recipe }
import ./setup { roomy_budget, walked }
import ./study { study }
import ./walker { Walker }

fn drawn(take rule: Rule, steps: Int, side: Int) -> (Picture, Bounds) {
  walker = walked(rule, steps)
  bounds = Census.of(walker.grid).bounds
  (draw(walker.grid, walker.rule.colors, bounds, side), bounds)
}

test "north is up, and east is to the right" {
  // Five steps leave (1, 0), (1, -1) and (0, -1) painted, and the sixth paints (-1, 0).
  (picture, _) = drawn(Rule.parse("RL"), 6, 80)
  expect picture == Picture { width: 3, height: 2, scale: 1, shades: [255, 0, 255, 0, 255, 255] }
  expect picture.text(false) == "▀▄█"
}

test "a blank grid is one blank pixel" {
  expect drawn(Rule.parse("R"), 10, 80).0 == Picture { width: 1, height: 1, scale: 1, shades: [0] }
}

test "each pixel has the average of the plain ant's cells" (recipe: Recipe, size: u8) {
  side = 1 + Int(size) % 40
  (picture, bounds) = drawn(recipe.rule(), 1000, side)
  expect picture.width <= side and picture.height <= side

  var plain = Plain { rule: recipe.rule() }
  plain.walk(1000)
  expect_averages(picture, bounds, plain)
}

fn expect_averages(picture: Picture, bounds: Bounds, plain: Plain) {
  var sums = List.filled(picture.shades.size, 0)
  for (x, y), color in plain.cells {
    if color == 0 { continue }
    (column, row) = ((x - bounds.low.x) / picture.scale, (bounds.high.y - y) / picture.scale)
    sums[row * picture.width + column] += color
  }

  darkest = max(plain.rule.colors - 1, 1) * picture.scale * picture.scale
  expect picture.shades == sums.map(sum => u8((255 * sum).ceil_div(darkest)))
}

test "a line in color ends by restoring the terminal's own" {
  picture = Picture { width: 1, height: 1, scale: 1, shades: [64] }
  expect picture.text(true) == "\u{1b}[38;2;214;96;56;48;2;250;246;235m▀\u{1b}[0m"
}

test "no two shades look the same" {
  expect Set.of(List.filled_by(256, shade => rgb(u8(shade)))).size == 256
}

test "a long road is drawn right, where many of its pages and nodes are shared" {
  steps = 60_000
  walker = walked(Rule.parse("LLR".repeat(6)), steps)
  var plain = Plain { rule: walker.rule }
  plain.walk(steps)
  bounds = Census.of(walker.grid).bounds
  expect_averages(draw(walker.grid, 18, bounds, each(1, 3, 50)), bounds, plain)
}

test "a long road with no paint takes no time to draw" {
  expect drawn(Rule.parse("N"), 20_000_000, 80).0.shades == [0]
}

// Calls `visit` with each highway of four turns, and some with more colors, once it's this long.
fn each_road(length: Int, visit: fn(Walker)) {
  var rules = ["RLN".repeat(6), "RRLLLRLRLRRL", "LLR".repeat(6)].map(name => Rule.parse(name))
  Family { colors: 4, states: none, has_all_turns: true }.each_rule(rule => rules.push(rule))
  for rule in rules {
    var found = study(rule, 1_000_000, roomy_budget)
    :repeats(road) = found.fate else continue
    if road.drift == ant.origin or road.period > 200 * road.drift.distance() { continue }
    found.walk_to(found.walker.steps + length / road.drift.distance() * road.period)
    visit(found.walker)
  }
}

// Returns the bounds of the paint, and some wider ones that put the edge of a row or column of
// pixels right along the road, if it's straight. Paint that's far to one side can do that.
fn framings(walker: Walker, side: Int) -> List<Bounds> {
  tight = Census.of(walker.grid).bounds
  scale = max(tight.width(), tight.height()).ceil_div(side)
  var all: List<Bounds> = [tight]
  for shift in 0..=1 {
    all.push(tight.including(Point { x: 0, y: walker.ant.at.y + scale - shift }))
    all.push(tight.including(Point { x: walker.ant.at.x - scale + shift, y: 0 }))
  }

  all
}

test "a road is drawn right in any direction, wherever the pixels' edges fall" {
  set_time_limit(120s)
  each_road(5000, walker => {
    var plain = Plain { rule: walker.rule }
    plain.walk(walker.steps)
    for side in [2, 7] {
      for bounds in framings(walker, side) {
        expect_averages(draw(walker.grid, walker.rule.colors, bounds, side), bounds, plain)
      }
    }
  })
}

// A test measures this limit in steps, so it comes out the same on any machine.
test "and a very long one is drawn without going along it" {
  set_time_limit(120s)
  each_road(10_000_000, walker => {
    for bounds in framings(walker, 20) {
      picture = tasks.isolated(
        limits: tasks.Limits { cpu: :total(200ms) },
        () => draw(walker.grid, walker.rule.colors, bounds, 20),
      )

      expect picture.shades.any(shade => shade > 0) == (Census.of(walker.grid).painted > 0)
    }
  })
}
