// The bench, where the ant takes its steps. Tiles are unpacked onto it, to a byte for each cell,
// and everything else is wall. So a step needs no coordinates.
import ./ant { Ant, Heading, Point }
import ./board { Board, ant_in, board_of, cell_at, color_on, step_for, stride_of }
import ./compass { Compass }
import ./history { Cell, cell_of, moved, place_of, seen_from }
import ./page { Page }
import ./rule { Rule }
import ./tile { Layout, Tile }
import ./trace { Sight, Trace }
import ./zigzag { Zigzag, faces_along_row }

pub const side = 512

pub const wall: u8 = rule.max_count
const spot_bits = 18

// A place on the bench, counted along its rows from the south-west.
pub type Spot = Int where 0 <= it < side * side

pub inline fn spot(x: Int, y: Int) -> Spot { y * side + x }

// An ant never walks near the first or last row. Testing that once saves a guard on each read.
pub inline fn check_inland(at: Int) {
  if not (4 * side <= at < (side - 4) * side) { panic("the ant has got through a wall") }
}

// An ant on the bench: its spot in the low bits, then its heading, and then its state.
pub type Pose = u32

// `anchor` is the cell of the grid that's at the bench's south-west corner.
pub inline fn pose_of(ant: Ant, anchor: Point) -> Pose {
  claim if 0 <= ant.at.x - anchor.x < side { ant_in(result, cell_of(anchor)) == place_of(ant) }

  cell = ant.at.minus(anchor)
  pose(spot(cell.x, cell.y), stance(ant.state, ant.heading))
}

pub inline fn ant_of(pose: Pose, anchor: Point) -> Ant {
  claim place_of(result) == ant_in(pose, cell_of(anchor))

  Ant {
    at: anchor.plus(cell_on_bench(pose)),
    heading: Heading.all[stance_of(pose) % 4],
    state: u8(stance_of(pose) / 4),
  }
}

pub inline fn cell_on_bench(pose: Pose) -> Point {
  Point { x: spot_of(pose) % side, y: spot_of(pose) / side }
}

inline fn stance(state: u8, heading: Heading) -> Int { Int(state) * 4 + Int(heading) }
pub inline fn pose(at: Spot, stance: Int) -> Pose { u32(at | (stance << spot_bits)) }
pub inline fn spot_of(pose: Pose) -> Spot { Int(pose) % (1 << spot_bits) }
pub inline fn stance_of(pose: Pose) -> Int { Int(pose) >> spot_bits }

// An ant on the bench, and the steps that it has taken in its life.
pub data Pacer { pose: Pose, steps: Int }

pub type ColorBits = Int where 0 <= it <= 8
type Shift = u8 where it < 32

// An action, worked out for one heading. `shift` picks the next cell from among the neighbors, and
// `row` is where the moves for the next step begin.
pub type Move { pub readonly paint: u8 = 0, shift: Shift = 0, offset: i16 = 0, row: u32 = 0 }

pub fn Move.heading(self) -> Heading { Heading.all[@shift / 8] }

// A sight is a stance, followed by a color in the low bits.
fn Move.of(rule: Rule, color_bits: ColorBits, sight: Int) -> Move {
  proved require 0 <= sight < (4 * rule.states) << color_bits
  claim result.is_for(rule, color_bits, sight)
  claim result.row < (4 * rule.states) << color_bits

  (stance_now, color) = (sight >> color_bits, sight % (1 << color_bits))
  if color >= rule.colors { return Move {} }
  action = rule.action(u8(stance_now / 4), u8(color))
  next = Ant { heading: Heading.all[stance_now % 4] }.after(action)
  Move {
    paint: action.paint,
    shift: u8(8 * Int(next.heading)),
    offset: i16(next.at.y * side + next.at.x),
    row: u32(stance(next.state, next.heading) << color_bits),
  }
}

pub spec fn Move.is_for(self, rule: Rule, color_bits: ColorBits, sight: Int) -> Bool {
  color = sight % (1 << color_bits)
  if sight < 0 or color >= rule.colors { return true }
  step = step_for(rule, sight >> color_bits, u8(color))
  @paint == step.paint
    and @shift == 8 * (step.stance % 4)
    and @offset == stride_of(step.stance)
    and @row == step.stance << color_bits
}

pub spec fn are_moves_for(rule: Rule, color_bits: ColorBits, moves: [Move]) -> Bool {
  rule.colors <= 1 << color_bits
    and moves.size == (4 * rule.states) << color_bits
    and every sight, move in moves { move.is_for(rule, color_bits, sight) }
}

// `paints` and `rows` repeat those fields of the first moves. They're kept beside the cells so that
// one register finds all three.
pub data Surface { paints: [u8; 256], rows: [u8; 256], cells: [u8; side * side] }

// A rule is stepped in the first of these ways that suits it.
type Gait = zigzag(Zigzag) | compass(Compass) | by_table

// The methods take the layout, though it never changes, so that a caller can pass a constant.
pub type Bench {
  pub readonly rule: ProofOnly<Rule>,
  moves: List<Move>,
  color_bits: ColorBits,
  gait: Gait,
  surface: Box<Surface>,
}
  claim are_moves_for(@rule, @color_bits, @moves)
  claim if @gait is not :by_table {
    are_copied(@moves, @surface.value.paints, @surface.value.rows)
  }
  claim if @gait is :compass(gait) { gait.moves == @moves }
  claim if @gait is :zigzag(gait) { gait.rule == @rule }

pub spec fn are_copied(moves: [Move], paints: [u8; 256], rows: [u8; 256]) -> Bool {
  moves.size <= 256
    and every sight, move in moves { paints[sight] == move.paint and rows[sight] == move.row }
}

pub spec fn Bench.cells(self) -> [u8] { @surface.value.cells }

pub spec fn Bench.can_walk(self, ant: Pacer) -> Bool { board_of(@cells(), ant.pose).suits(@rule) }

// Whether the bench and the ant are just as single steps from an earlier pair would leave them.
pub spec fn Bench.has_walked(self, ant: Pacer, earlier: Bench, start: Pacer) -> Bool {
  @rule == earlier.rule
    and board_of(earlier.cells(), start.pose).after(@rule, ant.steps - start.steps)
      == board_of(@cells(), ant.pose)
}

pub fn Bench.new(rule: Rule) -> Bench {
  claim result.rule == rule and every color in result.cells() { color == wall }

  color_bits = color_bits_of(rule)
  moves = List.filled_by(sight_kinds(rule), sight => Move.of(rule, color_bits, sight))
  gait = gait_for(rule, moves)
  var surface = Box.of(Surface { paints: [0; 256], rows: [0; 256], cells: [wall; side * side] })
  if gait is not :by_table {
    for sight, move in moves {
      surface.value.paints[sight] = move.paint
      surface.value.rows[sight] = u8(move.row)
    }
  }

  Bench { rule: proof_only(rule), moves, color_bits, gait, surface }
}

fn gait_for(rule: Rule, moves: [Move]) -> Gait {
  if Zigzag.of(rule) is some(gait) { return :zigzag(gait) }
  gait = Compass.of(moves) else return :by_table
  :compass(gait)
}

// Returns a word with a bit for each item that passes the test.
pub fn bits_where<T>(items: [T], passes: fn(T) -> Bool) -> u64 {
  require items.size <= 64
  claim every k, item in items { has_bit(result, k) == passes(item) }

  var bits: u64 = 0
  for at, item in items {
    bits |= if passes(item) { u64(1) << at } else { 0 }
  }

  bits
}

// Every sight of this rule's ant is below this.
pub fn sight_kinds(rule: Rule) -> Int { (rule.states * 4) << color_bits_of(rule) }

fn color_bits_of(rule: Rule) -> ColorBits { (rule.colors - 1).bit_width() }

// Walks the ant until it stands on a wall, or has taken `limit` more steps.
pub simd fn Bench.run(edit self, edit ant: Pacer, limit: Int) {
  proved require @can_walk(ant)
  claim @has_walked(ant, old self, old ant)

  @watch(edit ant, limit, _ => true)
}

// Does the same, and adds each step to the trace.
pub simd fn Bench.record(edit self, edit ant: Pacer, limit: Int, edit trace: Trace) {
  proved require @can_walk(ant)
  claim @has_walked(ant, old self, old ant)

  trace.record(limit, see => @watch(edit ant, limit, sight => {
    see(sight)
    true
  }))
}

// Does the same, and also stops after a step that breaks the trace's period.
pub simd fn Bench.record_while_periodic(edit self, edit ant: Pacer, limit: Int, edit trace: Trace) {
  proved require @can_walk(ant)
  claim @has_walked(ant, old self, old ant)

  @watch(edit ant, limit, sight => trace.goes_on_with(sight))
}

// Whether two ants like this one are faster together than apart.
pub fn Bench.likes_company(self) -> Bool { @gait is :zigzag(_) }

// Walks two ants that like company, each on its own bench, for up to `limit` more steps. If neither
// is on a wall, at least one of them moves.
pub fn run_together(
  edit first: Bench,
  edit first_ant: Pacer,
  edit second: Bench,
  edit second_ant: Pacer,
  limit: Int,
) {
  proved require first.can_walk(first_ant), second.can_walk(second_ant)
  claim first.has_walked(first_ant, old first, old first_ant)
  claim second.has_walked(second_ant, old second, old second_ant)

  :zigzag(first_gait) = first.gait else panic("the first ant walks alone")
  :zigzag(second_gait) = second.gait else panic("the second ant walks alone")
  is_ending = limit < zigzag.round
  if is_ending or faces_along_row(first_ant.pose) or faces_along_row(second_ant.pose) {
    if is_ending or faces_along_row(first_ant.pose) { first.run(edit first_ant, 1) }
    if is_ending or faces_along_row(second_ant.pose) { second.run(edit second_ant, 1) }
    return
  }

  // A zigzag's sight in stance 0 is just the color, so that's how it finds its paint.
  proof {
    paints_are_copied(first)
    paints_are_copied(second)
  }

  (first_pose, second_pose, steps) = zigzag.run_two(
    first_gait,
    edit first.surface.value,
    first_ant.pose,
    second_gait,
    edit second.surface.value,
    second_ant.pose,
    limit / zigzag.round,
  )
  first_ant = Pacer { pose: first_pose, steps: first_ant.steps + steps }
  second_ant = Pacer { pose: second_pose, steps: second_ant.steps + steps }
}

// Calls `see` at each step, which is the last if that returns false.
inline fn Bench.watch(edit self, edit ant: Pacer, limit: Int, see: fn(Sight) -> Bool) {
  proved require @can_walk(ant)
  claim @has_walked(ant, old self, old ant)

  (after, steps) = match @gait {
    :zigzag(gait) => gait.run(edit @surface.value, ant.pose, limit, see)
    :compass(gait) if @color_bits == 1 =>
      gait.run(edit @surface.value, @rule, 1, ant.pose, limit, see)
    :compass(gait) => gait.run(edit @surface.value, @rule, @color_bits, ant.pose, limit, see)
    :by_table => @run_by_table(ant.pose, limit, see)
  }

  ant.pose = after
  ant.steps += steps
}

inline fn Bench.run_by_table(
  edit self,
  start: Pose,
  limit: Int,
  see: fn(Sight) -> Bool,
) -> (Pose, Int) {
  spec first = board_of(old @cells(), start)
  proved require first.suits(@rule)
  claim first.after(@rule, result.1) == board_of(@cells(), result.0)

  spec (rule, color_bits) = (@rule, @color_bits)
  spec var stance_now = stance_of(start)
  edit cells = @surface.value.cells
  var at: Int = spot_of(start), row = stance_of(start) << @color_bits, steps = 0
  var color = cells[at]
  while steps < limit and color != wall {
    invariant first.after(rule, steps) == Board { cells, at, stance: stance_now }
    invariant row == stance_now << color_bits and 0 <= at < cells.size and color == cells[at]

    proof sight_has_its_parts(stance_now, color, color_bits, 4 * rule.states)
    spec stance_now = step_for(rule, stance_now, color).stance

    // Reading all four in advance is faster than waiting to learn which one is next.
    check_inland(at)
    neighbors = u32(cells[at + side])
      | (u32(cells[at + 1]) << 8)
      | ((u32(cells[at - side]) << 16) | (u32(cells[at - 1]) << 24))
    sight = row + color
    move = @moves[sight]
    cells[at] = move.paint
    color = u8.wrap(neighbors >> move.shift)
    at += move.offset
    row = move.row
    steps += 1
    if not see(u32(sight)) { break }
  }

  (pose(at, row >> @color_bits), steps)
}

pub inline fn Bench.is_on_wall(self, ant: Pose) -> Bool {
  @surface.value.cells[spot_of(ant)] == wall
}

// Unpacks a page, with its south-west cell at `start`.
pub inline fn Bench.lay_page(edit self, layout: Layout, start: Spot, tiles: Page) {
  spec corner = cell_at(start)
  proved require has_room(layout, start, page.side)
  claim every cell: Cell {
    color_on(@cells(), cell)
      == if page.is_in_rows(layout, page.side, seen_from(corner, cell)) {
        page.color_on_page(layout, tiles, seen_from(corner, cell))
      } else {
        color_on(old @cells(), cell)
      }
  }

  page.unpack(layout, tiles, edit @surface.value.cells[start..])
}

// Packs the page that was laid at `start`, and walls it off.
pub inline fn Bench.take_up_page(edit self, layout: Layout, start: Spot, edit tiles: Page) {
  spec corner = cell_at(start)
  proved require has_room(layout, start, page.side)
  proved require every cell: Cell {
    if page.is_in_rows(layout, page.side, seen_from(corner, cell)) {
      layout.fits(color_on(@cells(), cell))
    }
  }

  claim every cell: Cell {
    if page.is_in_rows(layout, page.side, seen_from(corner, cell)) {
      color_on(@cells(), cell) == wall
        and page.color_on_page(layout, tiles, seen_from(corner, cell))
          == color_on(old @cells(), cell)
    } else {
      color_on(@cells(), cell) == color_on(old @cells(), cell)
    }
  }

  (width, height) = (page.side * layout.width(), page.side * layout.height())
  cells = @surface.value.cells[start..start + (height - 1) * side + width]
  prove every cell: Cell {
    if page.is_in_rows(layout, page.side, cell) {
      color_on(cells, cell) == color_on(@cells(), moved(cell, corner))
    }
  }

  page.pack(layout, edit tiles, cells)
  @wall_off(start, width, height)
}

// Unpacks a tile, with its south-west cell at `start`.
pub inline fn Bench.lay(edit self, layout: Layout, start: Spot, tile: Tile) {
  proved require has_room(layout, start, 1)
  claim is_laid(layout, start, tile, layout.height(), @cells(), old @cells())

  for y in 0..layout.height() {
    invariant is_laid(layout, start, tile, y, @cells(), old @cells())

    layout.unpack_row(tile, y, edit @surface.value.cells, start + y * side)
  }
}

// Packs the tile that was laid at `start`.
pub inline fn Bench.lift(self, layout: Layout, start: Spot) -> Tile {
  spec corner = cell_at(start)
  proved require has_room(layout, start, 1)
  proved require every cell: Cell {
    if layout.has(seen_from(corner, cell)) { layout.fits(color_on(@cells(), cell)) }
  }

  claim is_lifted(layout, start, result, layout.height(), @cells())

  var packed = tile.blank
  for y in 0..layout.height() {
    invariant is_lifted(layout, start, packed, y, @cells())

    prove every x in 0..layout.width() {
      layout.color_in(packed, x, y) == 0 and layout.fits(@cells().get(start + y * side + x) else 0)
    } by {
      prove layout.fits(color_on(@cells(), moved(Cell { x, y }, corner)))
    }

    packed = layout.with_row(packed, y, @surface.value.cells, start + y * side)
  }

  packed
}

pub inline fn Bench.wall_off(edit self, start: Spot, width: Int, height: Int) {
  proved require 0 < width <= side - start % side, height > 0
  claim is_walled_off(start, width, height, @cells(), old @cells())

  edit cells = @surface.value.cells[start..start + (height - 1) * side + width]
  for y in 0..height {
    for x in 0..width { cells[y * side + x] = wall }
  }
}

// Whether a square of tiles fits on the bench, from this spot.
pub spec fn has_room(layout: Layout, start: Int, tiles: Int) -> Bool {
  far = moved(cell_at(start), layout.corner_of(Cell { x: tiles, y: tiles }))
  far.x <= side and far.y <= side
}

// Whether the first rows of the tile have been laid, and nothing else has changed.
pub spec fn is_laid(
  layout: Layout,
  start: Int,
  tile: Tile,
  rows: Int,
  cells: [u8],
  before: [u8],
) -> Bool {
  every cell: Cell {
    offset = seen_from(cell_at(start), cell)
    color_on(cells, cell)
      == if layout.has(offset) and offset.y < rows {
        layout.color_in(tile, offset.x, offset.y)
      } else {
        color_on(before, cell)
      }
  }
}

// Whether the tile has the first rows from the bench, and is blank above them.
pub spec fn is_lifted(layout: Layout, start: Int, tile: Tile, rows: Int, cells: [u8]) -> Bool {
  every cell: Cell {
    offset = seen_from(cell_at(start), cell)
    if layout.has(offset) {
      layout.color_in(tile, offset.x, offset.y)
        == if offset.y < rows { color_on(cells, cell) } else { 0 }
    }
  }
}

pub spec fn is_walled_off(start: Int, width: Int, height: Int, cells: [u8], before: [u8]) -> Bool {
  every cell: Cell {
    offset = seen_from(cell_at(start), cell)
    color_on(cells, cell)
      == if 0 <= offset.x < width and 0 <= offset.y < height {
        wall
      } else {
        color_on(before, cell)
      }
  }
}

pub proof fn sight_has_its_parts(stance: Int, color: Int, color_bits: ColorBits, stances: Int) {
  require 0 <= stance < stances <= 1024

  spec row = stance << color_bits
  claim row >> color_bits == stance
  claim if 0 <= color < 1 << color_bits {
    (row + color) >> color_bits == stance
      and (row + color) % (1 << color_bits) == color
      and row | color == row + color
      and 0 <= row + color < stances << color_bits
  }
}

proof fn paints_are_copied(bench: Bench) {
  claim if bench.gait is :zigzag(gait) { gait.can_paint(bench.surface.value.paints) }
}
