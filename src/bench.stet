// The bench, where the ant takes its steps. Tiles are unpacked onto it, to a byte for each cell,
// and everything else is wall. So a step needs no coordinates.
import ./ant { Ant, Heading, Point }
import ./compass { Compass }
import ./page { Page }
import ./rule { Rule }
import ./tile { Layout, Tile }
import ./trace { Sight, Trace }
import ./zigzag { Zigzag, faces_along_row }

pub const side = 512

pub const wall: u8 = rule.max_count
const spot_bits = 18

// A place on the bench, counted along its rows from the south-west.
pub type Spot = Int where 0 <= it < side * side

pub inline fn spot(x: Int, y: Int) -> Spot { y * side + x }

// An ant never walks near the first or last row. Testing that once saves a guard on each read.
pub inline fn check_inland(at: Int) {
  if not (4 * side <= at < (side - 4) * side) { panic("the ant has got through a wall") }
}

// An ant on the bench: its spot in the low bits, then its heading, and then its state.
pub type Pose = u32

// `anchor` is the cell of the grid that's at the bench's south-west corner.
pub inline fn pose_of(ant: Ant, anchor: Point) -> Pose {
  cell = ant.at.minus(anchor)
  pose(spot(cell.x, cell.y), stance(ant.state, ant.heading))
}

pub inline fn ant_of(pose: Pose, anchor: Point) -> Ant {
  Ant {
    at: anchor.plus(cell_on_bench(pose)),
    heading: Heading.all[stance_of(pose) % 4],
    state: u8(stance_of(pose) / 4),
  }
}

pub inline fn cell_on_bench(pose: Pose) -> Point {
  Point { x: spot_of(pose) % side, y: spot_of(pose) / side }
}

inline fn stance(state: u8, heading: Heading) -> Int { Int(state) * 4 + Int(heading) }
pub inline fn pose(at: Spot, stance: Int) -> Pose { u32(at | (stance << spot_bits)) }
pub inline fn spot_of(pose: Pose) -> Spot { Int(pose) % (1 << spot_bits) }
pub inline fn stance_of(pose: Pose) -> Int { Int(pose) >> spot_bits }

// An ant on the bench, and the steps that it has taken in its life.
pub data Pacer { pose: Pose, steps: Int }

pub type ColorBits = Int where 0 <= it <= 8
type Shift = u8 where it < 32

// An action, worked out for one heading. `shift` picks the next cell from among the neighbors, and
// `row` is where the moves for the next step begin.
pub type Move { pub readonly paint: u8 = 0, shift: Shift = 0, offset: i16 = 0, row: u32 = 0 }

pub fn Move.heading(self) -> Heading { Heading.all[@shift / 8] }

// `paints` and `rows` repeat those fields of the first moves. They're kept beside the cells so that
// one register finds all three.
pub data Surface { paints: [u8; 256], rows: [u8; 256], cells: [u8; side * side] }

// A rule is stepped in the first of these ways that suits it.
type Gait = zigzag(Zigzag) | compass(Compass) | by_table

// The methods take the layout, though it never changes, so that a caller can pass a constant.
pub type Bench { moves: List<Move>, color_bits: ColorBits, gait: Gait, surface: Box<Surface> }

pub fn Bench.new(rule: Rule) -> Bench {
  color_bits = (rule.colors - 1).bit_width()
  var moves = List.filled((rule.states * 4) << color_bits, Move {})
  for state in 0..rule.states {
    for heading in Heading.all {
      for color in 0..rule.colors {
        action = rule.action(u8(state), u8(color))
        next = Ant { heading }.after(action)
        moves[(stance(u8(state), heading) << color_bits) + color] = Move {
          paint: action.paint,
          shift: u8(8 * Int(next.heading)),
          offset: i16(next.at.y * side + next.at.x),
          row: u32(stance(next.state, next.heading) << color_bits),
        }
      }
    }
  }

  gait = gait_for(rule, moves)
  var surface = Box.of(Surface { paints: [0; 256], rows: [0; 256], cells: [wall; side * side] })
  if gait is not :by_table {
    for sight, move in moves {
      surface.value.paints[sight] = move.paint
      surface.value.rows[sight] = u8(move.row)
    }
  }

  Bench { moves, color_bits, gait, surface }
}

fn gait_for(rule: Rule, moves: [Move]) -> Gait {
  if Zigzag.of(rule) is some(gait) { return :zigzag(gait) }
  gait = Compass.of(moves) else return :by_table
  :compass(gait)
}

// Every sight is below this.
pub fn Bench.sight_kinds(self) -> Int { @moves.size }

// Walks the ant until it stands on a wall, or has taken `limit` more steps.
pub simd fn Bench.run(edit self, edit ant: Pacer, limit: Int) { @watch(edit ant, limit, _ => true) }

// Does the same, and adds each step to the trace.
pub simd fn Bench.record(edit self, edit ant: Pacer, limit: Int, edit trace: Trace) {
  trace.record(limit, see => @watch(edit ant, limit, sight => {
    see(sight)
    true
  }))
}

// Does the same, and also stops after a step that breaks the trace's period.
pub simd fn Bench.record_while_periodic(edit self, edit ant: Pacer, limit: Int, edit trace: Trace) {
  @watch(edit ant, limit, sight => trace.goes_on_with(sight))
}

// Whether two ants like this one are faster together than apart.
pub fn Bench.likes_company(self) -> Bool { @gait is :zigzag(_) }

// Walks two ants that like company, each on its own bench, for up to `limit` more steps. If neither
// is on a wall, at least one of them moves.
pub fn run_together(
  edit first: Bench,
  edit first_ant: Pacer,
  edit second: Bench,
  edit second_ant: Pacer,
  limit: Int,
) {
  :zigzag(first_gait) = first.gait else panic("the first ant walks alone")
  :zigzag(second_gait) = second.gait else panic("the second ant walks alone")
  is_ending = limit < zigzag.round
  if is_ending or faces_along_row(first_ant.pose) or faces_along_row(second_ant.pose) {
    if is_ending or faces_along_row(first_ant.pose) { first.run(edit first_ant, 1) }
    if is_ending or faces_along_row(second_ant.pose) { second.run(edit second_ant, 1) }
    return
  }

  (first_pose, second_pose, steps) = zigzag.run_two(
    first_gait,
    edit first.surface.value,
    first_ant.pose,
    second_gait,
    edit second.surface.value,
    second_ant.pose,
    limit / zigzag.round,
  )
  first_ant = Pacer { pose: first_pose, steps: first_ant.steps + steps }
  second_ant = Pacer { pose: second_pose, steps: second_ant.steps + steps }
}

// Calls `see` at each step, which is the last if that returns false.
inline fn Bench.watch(edit self, edit ant: Pacer, limit: Int, see: fn(Sight) -> Bool) {
  (after, steps) = match @gait {
    :zigzag(gait) => gait.run(edit @surface.value, ant.pose, limit, see)
    :compass(gait) if @color_bits == 1 => gait.run(edit @surface.value, 1, ant.pose, limit, see)
    :compass(gait) => gait.run(edit @surface.value, @color_bits, ant.pose, limit, see)
    :by_table => @run_by_table(ant.pose, limit, see)
  }

  ant.pose = after
  ant.steps += steps
}

inline fn Bench.run_by_table(
  edit self,
  start: Pose,
  limit: Int,
  see: fn(Sight) -> Bool,
) -> (Pose, Int) {
  edit cells = @surface.value.cells
  var at: Int = spot_of(start), row = stance_of(start) << @color_bits, steps = 0
  var color = cells[at]
  while steps < limit and color != wall {
    // Reading all four in advance is faster than waiting to learn which one is next.
    check_inland(at)
    neighbors = u32(cells[at + side])
      | (u32(cells[at + 1]) << 8)
      | ((u32(cells[at - side]) << 16) | (u32(cells[at - 1]) << 24))
    sight = row + color
    move = @moves[sight]
    cells[at] = move.paint
    color = u8.wrap(neighbors >> move.shift)
    at += move.offset
    row = move.row
    steps += 1
    if not see(u32(sight)) { break }
  }

  (pose(at, row >> @color_bits), steps)
}

pub inline fn Bench.is_on_wall(self, ant: Pose) -> Bool {
  @surface.value.cells[spot_of(ant)] == wall
}

// Unpacks a page, with its south-west cell at `start`.
pub inline fn Bench.lay_page(edit self, layout: Layout, start: Spot, tiles: Page) {
  page.unpack(layout, tiles, edit @surface.value.cells[start..], side)
}

// Packs the page that was laid at `start`, and walls it off.
pub inline fn Bench.take_up_page(edit self, layout: Layout, start: Spot, edit tiles: Page) {
  (width, height) = (page.side * layout.width(), page.side * layout.height())
  edit cells = @surface.value.cells[start..start + (height - 1) * side + width]
  page.pack(layout, edit tiles, cells, side)
  for y in 0..height {
    for x in 0..width { cells[y * side + x] = wall }
  }
}

// Unpacks a tile, with its south-west cell at `start`.
pub inline fn Bench.lay(edit self, layout: Layout, start: Spot, tile: Tile) {
  for number in 0..layout.plane_count() {
    @store_plane(layout, start, number, layout.plane(tile, number))
  }
}

// Packs the tile that was laid at `start`.
pub inline fn Bench.lift(self, layout: Layout, start: Spot) -> Tile {
  var packed = tile.blank
  for number in 0..layout.plane_count() {
    packed |= layout.of_plane(@load_plane(layout, start, number), number)
  }

  packed
}

pub inline fn Bench.wall_off(edit self, layout: Layout, start: Spot) {
  for number in 0..layout.plane_count() {
    @store_plane(layout, start, number, u64(wall) * tile.lowest_bits)
  }
}

// A plane is one row of a wide tile, or two rows of a narrow one.
inline fn Bench.store_plane(edit self, layout: Layout, start: Spot, number: Int, plane: u64) {
  if layout.width() == 8 {
    @surface.value.cells.store_le64(start + number * side, plane)
  } else {
    @surface.value.cells.store_le32(start + 2 * number * side, u32.wrap(plane))
    @surface.value.cells.store_le32(start + (2 * number + 1) * side, u32(plane >> 32))
  }
}

inline fn Bench.load_plane(self, layout: Layout, start: Spot, number: Int) -> u64 {
  if layout.width() == 8 { return @surface.value.cells.load_le64(start + number * side) }
  south = @surface.value.cells.load_le32(start + 2 * number * side)
  north = @surface.value.cells.load_le32(start + (2 * number + 1) * side)
  u64(south) | (u64(north) << 32)
}
