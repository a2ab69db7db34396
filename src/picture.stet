// A picture of the grid, scaled down to fit, and its form as text.
import ./ant { Bounds, Point }
import ./grid { Grid }
import ./rule

// A pixel covers `scale` by `scale` cells, and its shade is 0 only if they're all blank. Otherwise
// it goes up to 255 with their average color. The rows run from north to south.
pub data Picture { width: Int, height: Int, scale: Int, shades: List<u8> }

// Draws the cells within `bounds`, which have to hold all of the paint, in at most `side` by `side`
// pixels.
pub fn draw(grid: Grid, colors: rule.Count, bounds: Bounds, side: Int) -> Picture {
  scale = max(bounds.width(), bounds.height()).ceil_div(side)
  (width, height) = (bounds.width().ceil_div(scale), bounds.height().ceil_div(scale))
  frame = Frame { bounds, scale, width }
  var sums = List.filled(width * height, 0)
  grid.each_tile((cells, tile) => {
    is_inside = bounds.has(cells.low) and bounds.has(cells.high)
    if is_inside and frame.pixel(cells.low) == frame.pixel(cells.high) {
      sums[frame.pixel(cells.low)] += grid.layout.color_sum(tile)
    } else {
      grid.each_painted(cells, tile, (cell, color) => { sums[frame.pixel(cell)] += color })
    }
  })

  // Rounding up keeps a thin road in sight, however far out the picture is zoomed.
  darkest = i128(max(colors - 1, 1)) * scale * scale
  shades = sums.map(sum => u8((i128(sum) * 255 + darkest - 1) / darkest))
  Picture { width, height, scale, shades }
}

type Frame { bounds: Bounds, scale: Int, width: Int }

fn Frame.pixel(self, cell: Point) -> Int {
  (@bounds.high.y - cell.y) / @scale * @width + (cell.x - @bounds.low.x) / @scale
}

// A character is about twice as high as it's wide, so each shows two pixels.
pub fn Picture.text(self, in_color: Bool) -> Text {
  var lines = List<Text>()
  for y in 0..@height by 2 {
    var line = ""
    for x in 0..@width {
      upper = @shades[y * @width + x]
      lower = if y + 1 < @height { @shades[(y + 1) * @width + x] } else { 0 }
      line.add(if in_color { colored_pair(upper, lower) } else { plain_pair(upper, lower) })
    }

    lines.push(if in_color { line + "\u{1b}[0m" } else { line.trim_end() })
  }

  lines.join("\n")
}

const blocks: List<Text> = ["░", "▒", "▓", "█"]

fn plain_pair(upper: u8, lower: u8) -> Text {
  if upper == 0 {
    return if lower == 0 { " " } else { "▄" }
  }

  if lower == 0 { "▀" } else { blocks[(Int(upper) + lower) / 128] }
}

fn colored_pair(upper: u8, lower: u8) -> Text {
  [r, g, b] = rgb(upper)
  [back_r, back_g, back_b] = rgb(lower)
  "\u{1b}[38;2;{r};{g};{b};48;2;{back_r};{back_g};{back_b}m▀"
}

const paper: [u8; 3] = [250, 246, 235]

// The shades run evenly through these: ochre, rust, plum, teal and ink.
const inks: [[Int; 3]; 5] = [
  [240, 190, 80],
  [214, 96, 56],
  [140, 52, 100],
  [36, 104, 128],
  [20, 28, 48],
]

pub fn rgb(shade: u8) -> [u8; 3] {
  if shade == 0 { return paper }
  (from, part) = (shade / 64, Int(shade % 64))
  var mixed = [u8(0); 3]
  for channel in 0..3 {
    mixed[channel] = u8((inks[from][channel] * (64 - part) + inks[from + 1][channel] * part) / 64)
  }

  mixed
}
