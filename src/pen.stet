// The pen: a grid of squares with a post at each corner, the ropes between the posts, and how far
// each square is from the ride.

pub const columns = 12
pub const rows = 6

pub type Column = Int where 0 <= it < columns
pub type Row = Int where 0 <= it < rows

// Room for one visitor. Row 0 is at the top.
pub data Square { column: Column, row: Row }

pub const entrance = Square { column: 0, row: 0 }

// The square from which visitors board.
pub const gate = Square { column: columns - 1, row: 0 }

pub table Direction | across: Int | along: Int {
  right             | 1           | 0
  up                | 0           | -1
  down              | 0           | 1
  left              | -1          | 0
}

// A place for a rope, named by the square whose side it runs along.
pub type Rope = right_of(Square) | below(Square)

pub type Pen {
  pub readonly ropes: Set<Rope>,
  // The steps from each square to the gate. A square that's sealed off has no entry.
  pub readonly distances: Map<Square, Size>,
}

pub fn Pen.new(take ropes: Set<Rope>) -> Pen {
  distances = distances_to_gate(ropes)
  Pen { ropes, distances }
}

// The pen as the day begins. The top row leads straight to the ride, and under it hang six
// switchbacks, each of which is put to use by hooking one rope across that row.
pub fn Pen.at_opening() -> Pen {
  var ropes = Set<Rope>()
  for column in 0..columns - 1 {
    lowest = if column % 2 == 0 { rows - 2 } else { rows - 1 }
    for row in 1..=lowest { ropes.add(:right_of(Square { column, row })) }
  }

  Pen.new(ropes)
}

// Returns the pen with this rope hooked if it wasn't, or unhooked if it was.
pub fn Pen.toggled(self, rope: Rope) -> Pen {
  var ropes = @ropes
  if ropes.has(rope) { _ = ropes.swap_remove(rope) } else { ropes.add(rope) }
  Pen.new(ropes)
}

pub fn Pen.has_way_from(self, square: Square) -> Bool { @distances.has(square) }

// Returns the squares that begin a shortest way from this one to the gate.
pub fn Pen.steps_from(self, square: Square) -> List<Square> {
  distance = @distances.get(square) else return []
  open_neighbors(@ropes, square).filter(next => @distances.get(next) is some(d) and d < distance)
}

// Returns the square one step away, unless a rope or the fence is between them.
fn neighbor(ropes: Set<Rope>, from: Square, direction: Direction) -> Square? {
  to = Square {
    column: try Column.of(from.column + direction.across),
    row: try Row.of(from.row + direction.along),
  }

  rope: Rope = match direction {
    :right => :right_of(from)
    :left => :right_of(to)
    :down => :below(from)
    :up => :below(to)
  }

  if ropes.has(rope) { none } else { to }
}

fn open_neighbors(ropes: Set<Rope>, from: Square) -> List<Square> {
  Direction.all.filter_map(direction => neighbor(ropes, from, direction))
}

// A breadth-first search, outward from the gate.
fn distances_to_gate(ropes: Set<Rope>) -> Map<Square, Size> {
  var distances = Map<Square, Size>(), frontier: List<Square> = [gate], steps: Size = 0
  distances[gate] = 0
  while not frontier.is_empty() {
    var found = List<Square>()
    for square in frontier {
      for next in open_neighbors(ropes, square) {
        if not distances.has(next) {
          distances[next] = steps + 1
          found.push(next)
        }
      }
    }

    frontier = found
    steps += 1
  }

  distances
}
