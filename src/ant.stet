// The plane, and an ant's place on it.
import ./history { place_of, stepped }
import ./rule { Action, Turn }

// x grows to the east, and y to the north.
pub data Point { x: Int, y: Int }

pub const origin = Point { x: 0, y: 0 }

pub fn Point.plus(self, offset: Point) -> Point { Point { x: @x + offset.x, y: @y + offset.y } }
pub fn Point.minus(self, offset: Point) -> Point { Point { x: @x - offset.x, y: @y - offset.y } }

// Returns how far the cell is from the origin, in king's moves.
pub fn Point.distance(self) -> Int { max(@x.abs(), @y.abs()) }

// The cells from the south-west corner `low` to the north-east corner `high`, including both.
pub data Bounds { low: Point, high: Point }

pub fn Bounds.of(cell: Point) -> Bounds { Bounds { low: cell, high: cell } }
pub fn Bounds.width(self) -> Int { @high.x - @low.x + 1 }
pub fn Bounds.height(self) -> Int { @high.y - @low.y + 1 }

pub fn Bounds.has(self, cell: Point) -> Bool {
  @low.x <= cell.x <= @high.x and @low.y <= cell.y <= @high.y
}

pub fn Bounds.holds(self, inner: Bounds) -> Bool { @has(inner.low) and @has(inner.high) }

pub fn Bounds.including(self, cell: Point) -> Bounds {
  Bounds {
    low: Point { x: min(@low.x, cell.x), y: min(@low.y, cell.y) },
    high: Point { x: max(@high.x, cell.x), y: max(@high.y, cell.y) },
  }
}

// These are in clockwise order.
pub table Heading | dx: Int | dy: Int {
  north           | 0       | 1
  east            | 1       | 0
  south           | 0       | -1
  west            | -1      | 0
}

pub fn Heading.turned(self, turn: Turn) -> Heading {
  Heading.all[(Int(self) + turn.quarters_right) % 4]
}

pub data Ant { at: Point = origin, heading: Heading = :north, state: u8 = 0 }

// Returns the ant once it has turned and stepped.
pub fn Ant.after(self, action: Action) -> Ant {
  claim place_of(result) == stepped(place_of(self), action)

  heading = @heading.turned(action.turn)
  Ant { at: @at.plus(Point { x: heading.dx, y: heading.dy }), heading, state: action.state }
}
