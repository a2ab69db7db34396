// A picture of the grid, scaled down to fit, and its form as text.
import ./ant { Bounds, Point }
import ./census { Ledger }
import ./grid { Grid, Part }
import ./page
import ./pool { Id }
import ./rule

// A pixel covers `scale` by `scale` cells, and its shade is 0 only if they're all blank. Otherwise
// it goes up to 255 with their average color. The rows run from north to south.
pub data Picture { width: Int, height: Int, scale: Int, shades: List<u8> }

// Draws the cells within `bounds`, which have to hold all of the paint, in at most `side` by `side`
// pixels.
pub fn draw(grid: Grid, colors: rule.Count, bounds: Bounds, side: Int) -> Picture {
  scale = max(bounds.width(), bounds.height()).ceil_div(side)
  (width, height) = (bounds.width().ceil_div(scale), bounds.height().ceil_div(scale))
  var canvas = Canvas {
    bounds,
    scale,
    width,
    sums: List.filled(width * height, 0),
    ledger: Ledger.new(grid),
    colors: List.filled(page_span * page.stride, 0),
  }

  grid.each_root(root => canvas.add(grid, root))

  // Rounding up keeps a thin road in sight, however far out the picture is zoomed.
  darkest = i128(max(colors - 1, 1)) * scale * scale
  shades = canvas.sums.map(sum => u8((i128(sum) * 255 + darkest - 1) / darkest))
  Picture { width, height, scale, shades }
}

// A node that lies in two pixels, and how far into it the eastern or southern one starts.
type Cut { node: Id, is_upright: Bool, depth: Int }

const max_cuts = 1 << 13

// `sums` has the total of the colors in each pixel, and `colors` is for unpacking a page. `cuts`
// has what some recent nodes added to the first of their two pixels.
type Canvas {
  bounds: Bounds,
  scale: Int,
  width: Int,
  sums: List<Int>,
  ledger: Ledger,
  colors: List<u8>,
  cuts: Map<Cut, Int> = Map(),
}

// Returns the column and row of a cell's pixel, which may be outside the picture.
inline fn Canvas.pixel(self, cell: Point) -> Point {
  Point {
    x: (cell.x - @bounds.low.x).floor_div(@scale),
    y: (@bounds.high.y - cell.y).floor_div(@scale),
  }
}

// Outside the picture, every sum is 0.
inline fn Canvas.add_sum(edit self, pixel: Point, sum: Int) {
  if sum != 0 { @sums[pixel.y * @width + pixel.x] += sum }
}

fn Canvas.add(edit self, grid: Grid, part: Part) {
  // An ant can go a long way, and make many pages, without painting.
  if part.level > 0 and @ledger.tally(grid, part).painted == 0 { return }

  cells = grid.cells_of(part)
  first = @nearest_pixel(cells.low.x, cells.high.y)
  last = @nearest_pixel(cells.high.x, cells.low.y)
  if first == last {
    @add_sum(first, @ledger.tally(grid, part).color_sum)
  } else if part.level == 0 {
    @add_page(grid, part)
  } else if (last.x - first.x) + (last.y - first.y) == 1 {
    @add_to_pair(grid, part, first, last)
  } else {
    grid.each_part(part, inner => @add(grid, inner))
  }
}

// Every cell outside the bounds is blank, so it doesn't matter which pixel those are counted in.
inline fn Canvas.nearest_pixel(self, x: Int, y: Int) -> Point {
  Bounds { low, high } = @bounds
  @pixel(Point { x: x.clamp(low.x, high.x), y: y.clamp(low.y, high.y) })
}

// A road that runs along the edge between two pixels has the same few nodes cut in the same place,
// over and over.
fn Canvas.add_to_pair(edit self, grid: Grid, node: Part, first: Point, last: Point) {
  (cells, is_upright) = (grid.cells_of(node), first.y == last.y)
  depth = if is_upright {
    @bounds.low.x + last.x * @scale - cells.low.x
  } else {
    cells.high.y - (@bounds.high.y - last.y * @scale)
  }

  cut = Cut { node: node.id, is_upright, depth }
  if @cuts.get(cut) is some(sum) {
    @add_sum(first, sum)
    @add_sum(last, @ledger.tally(grid, node).color_sum - sum)
    return
  }

  at = first.y * @width + first.x
  before = @sums[at]
  grid.each_part(node, inner => @add(grid, inner))
  if @cuts.size >= max_cuts { @cuts.clear() }
  @cuts[cut] = @sums[at] - before
}

// No page has more cells than this on a side.
const page_span = 64

// Adds up each column of cells, as far down as the same row of pixels goes.
simd fn Canvas.add_page(edit self, grid: Grid, part: Part) {
  grid.layout.as_constant(layout => page.unpack(layout, grid.page(part.id), edit @colors))

  cells = grid.cells_of(part)
  var top = cells.high.y
  while top >= cells.low.y {
    var pixel = @pixel(Point { x: cells.low.x, y: top }), columns = [u16(0); page_span]
    bottom = max(@bounds.high.y - (pixel.y + 1) * @scale + 1, cells.low.y)
    for y in bottom - cells.low.y..=top - cells.low.y {
      row = @colors[y * page.stride..y * page.stride + page_span]
      for x in 0..page_span { columns[x] += row[x] }
    }

    var start = 0
    while start < cells.width() {
      end = min(@bounds.low.x + (pixel.x + 1) * @scale - cells.low.x, cells.width())
      @add_sum(pixel, columns[start..end].sum(column => Int(column)))
      pixel.x += 1
      start = end
    }

    top = bottom - 1
  }
}

// A character is about twice as high as it's wide, so each shows two pixels.
pub fn Picture.text(self, in_color: Bool) -> Text {
  var lines = List<Text>()
  for y in 0..@height by 2 {
    var line = ""
    for x in 0..@width {
      upper = @shades[y * @width + x]
      lower = if y + 1 < @height { @shades[(y + 1) * @width + x] } else { 0 }
      line.add(if in_color { colored_pair(upper, lower) } else { plain_pair(upper, lower) })
    }

    lines.push(if in_color { line + "\u{1b}[0m" } else { line.trim_end() })
  }

  lines.join("\n")
}

const blocks: List<Text> = ["░", "▒", "▓", "█"]

fn plain_pair(upper: u8, lower: u8) -> Text {
  if upper == 0 {
    return if lower == 0 { " " } else { "▄" }
  }

  if lower == 0 { "▀" } else { blocks[(Int(upper) + lower) / 128] }
}

fn colored_pair(upper: u8, lower: u8) -> Text {
  [r, g, b] = rgb(upper)
  [back_r, back_g, back_b] = rgb(lower)
  "\u{1b}[38;2;{r};{g};{b};48;2;{back_r};{back_g};{back_b}m▀"
}

const paper: [u8; 3] = [250, 246, 235]

// The shades run evenly through these: ochre, rust, plum, teal and ink.
const inks: [[Int; 3]; 5] = [
  [240, 190, 80],
  [214, 96, 56],
  [140, 52, 100],
  [36, 104, 128],
  [20, 28, 48],
]

pub fn rgb(shade: u8) -> [u8; 3] {
  if shade == 0 { return paper }
  (from, part) = (shade / 64, Int(shade % 64))
  var mixed = [u8(0); 3]
  for channel in 0..3 {
    mixed[channel] = u8((inks[from][channel] * (64 - part) + inks[from + 1][channel] * part) / 64)
  }

  mixed
}
