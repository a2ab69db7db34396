// A list of places that takes two bytes for each, if it's near the one before.
import ./ant { Point }
import ./scroll { Scroll }

// This stands for a move that's kept among the `long_moves`. No short move is written as this one.
const long_move: (i8, i8) = (0, 0)

pub type Chronicle {
  moves: Scroll<(i8, i8)> = Scroll.new(),
  long_moves: Scroll<Point> = Scroll.new(),
  last: Point = ant.origin,
}

pub fn Chronicle.new() -> Chronicle { Chronicle {} }

pub fn Chronicle.size(self) -> Int { @moves.size() }

pub fn Chronicle.bytes(self) -> Int { @moves.bytes(2) + @long_moves.bytes(16) }

pub inline fn Chronicle.push(edit self, place: Point) {
  move = place.minus(replace(edit @last, place))
  if i8.of(move.x) is some(x) and i8.of(move.y) is some(y) and (x, y) != long_move {
    @moves.push((x, y))
  } else {
    @moves.push(long_move)
    @long_moves.push(move)
  }
}

pub inline fn Chronicle.each(self, visit: fn(Point)) {
  var place = ant.origin, long_count = 0
  for index in 0..@size() {
    (x, y) = @moves.get(index)
    if (x, y) == long_move {
      place = place.plus(@long_moves.get(long_count))
      long_count += 1
    } else {
      place = place.plus(Point { x, y })
    }

    visit(place)
  }
}

// Returns all but the first `count` places.
pub fn Chronicle.since(self, count: Int) -> List<Point> {
  var places = List<Point>(), place = @last, long_count = @long_moves.size()
  for index in reverse count..@size() {
    (x, y) = @moves.get(index)
    places.push(place)
    if (x, y) == long_move {
      long_count -= 1
      place = place.minus(@long_moves.get(long_count))
    } else {
      place = place.minus(Point { x, y })
    }
  }

  places.reverse()
  places
}

test "a chronicle gives back its places" (pairs: List<(i16, i8)>) {
  places = pairs.map(((x, y)) => Point { x, y })
  var chronicle = Chronicle.new(), found = List<Point>()
  for place in places { chronicle.push(place) }
  chronicle.each(place => found.push(place))
  expect found == places
  expect chronicle.since(places.size / 2) == places[places.size / 2..]
}
