// The pen: a grid of squares with a post at each corner, the ropes between the posts, and how far
// each square is from the ride.

pub const columns = 12
pub const rows = 6

pub type Column = Int where 0 <= it < columns
pub type Row = Int where 0 <= it < rows

// Room for one visitor. Row 0 is at the top.
pub data Square { column: Column, row: Row }

pub const entrance = Square { column: 0, row: 0 }

// The square from which visitors board.
pub const gate = Square { column: columns - 1, row: 0 }

pub table Direction | across: Int | along: Int {
  right             | 1           | 0
  up                | 0           | -1
  down              | 0           | 1
  left              | -1          | 0
}

// A place for a rope, named by the square whose side it runs along.
pub type Rope = right_of(Square) | below(Square)

// The places marked `┊`, where one rope puts a switchback to use.
pub const switchbacks: List<Rope> =
  List.filled_by(columns / 2, at => Rope.right_of(Square { column: Column(2 * at), row: 0 }))

pub type Pen {
  pub readonly ropes: Set<Rope>,
  // The square that's being mopped. No way leads through it.
  pub readonly closed: Square?,
  // The steps from each square to the gate. A square that's closed or sealed off has no entry.
  pub readonly distances: Map<Square, Size>,
}
  // `no_way_is_shorter` and `shortest_way` show that these make the distances exact.
  claim @distances.get(gate) == 0
  claim leads_to_gate(@ropes, @distances)
  claim every from: Square { misses_no_step(@ropes, @closed, @distances, from) }
  claim if @closed is some(square) { not @distances.has(square) }

// The two squares are side by side, with no rope between them.
pub spec fn is_open(ropes: Set<Rope>, a: Square, b: Square) -> Bool {
  (a.row == b.row and a.column + 1 == b.column and not ropes.has(:right_of(a)))
    or (a.row == b.row and b.column + 1 == a.column and not ropes.has(:right_of(b)))
    or (a.column == b.column and a.row + 1 == b.row and not ropes.has(:below(a)))
    or (a.column == b.column and b.row + 1 == a.row and not ropes.has(:below(b)))
}

// The step is open, and leaves one step fewer to go.
pub spec fn is_step_nearer(
  ropes: Set<Rope>,
  distances: Map<Square, Size>,
  from: Square,
  to: Square,
) -> Bool {
  is_open(ropes, from, to)
    and distances.has(from)
    and distances.has(to)
    and distances[to] + 1 == distances[from]
}

spec fn leads_to_gate(ropes: Set<Rope>, distances: Map<Square, Size>) -> Bool {
  every from, _ in distances {
    from == gate or any to: Square { is_step_nearer(ropes, distances, from, to) }
  }
}

// If this square has a distance, so does each that's open to it and isn't closed, and that's at
// most one more.
spec fn misses_no_step(
  ropes: Set<Rope>,
  closed: Square?,
  distances: Map<Square, Size>,
  from: Square,
) -> Bool {
  every to: Square {
    if distances.has(from) and is_open(ropes, from, to) and closed != to {
      distances.has(to) and distances[to] <= distances[from] + 1
    }
  }
}

pub fn Pen.new(take ropes: Set<Rope>, closed: Square? = none) -> Pen {
  require closed != gate

  distances = distances_to_gate(ropes, closed)
  Pen { ropes, closed, distances }
}

// The pen as the day begins. The top row leads straight to the ride, and under it hang six
// switchbacks, each of which is put to use by hooking one rope across that row.
pub fn Pen.at_opening() -> Pen {
  claim result.has_way_from(entrance) and result.closed is none
  claim is_clear_up_and_along(result.ropes)

  var ropes = Set<Rope>()
  for column in 0..columns - 1 {
    invariant is_clear_up_and_along(ropes)

    lowest = if column % 2 == 0 { rows - 2 } else { rows - 1 }
    for row in 1..=lowest { ropes.add(:right_of(Square { column, row })) }
  }

  opening = Pen.new(ropes)
  proof way_up_and_along(opening, entrance)
  opening
}

// No rope crosses a column, or the top row.
spec fn is_clear_up_and_along(ropes: Set<Rope>) -> Bool {
  every square: Square {
    not ropes.has(:below(square)) and (square.row > 0 or not ropes.has(:right_of(square)))
  }
}

// From any square, one can then walk up to the top row, and along it to the gate.
proof fn way_up_and_along(pen: Pen, from: Square) {
  require is_clear_up_and_along(pen.ropes), pen.closed is none
  claim pen.has_way_from(from)
  decreases from.row + columns - from.column

  if from.row > 0 {
    way_up_and_along(pen, Square { ..from, row: from.row - 1 })
  } else if from != gate {
    way_up_and_along(pen, Square { ..from, column: from.column + 1 })
  }
}

// Returns the pen with this rope hooked if it wasn't, or unhooked if it was.
pub fn Pen.toggled(self, rope: Rope) -> Pen {
  claim every other: Rope {
    result.ropes.has(other) == (@ropes.has(other) != (other == rope))
  }

  claim result.closed == @closed

  var ropes = @ropes
  if ropes.has(rope) { _ = ropes.swap_remove(rope) } else { ropes.add(rope) }
  Pen.new(ropes, @closed)
}

// Returns the pen with just this square closed, or with none.
pub fn Pen.with_closed(self, closed: Square?) -> Pen {
  claim identical(result.ropes, @ropes) and result.closed == closed

  Pen.new(copy @ropes, closed)
}

// Returns the pen with the ropes that it had at opening. A closed square stays closed.
pub fn Pen.with_opening_ropes(self) -> Pen {
  claim identical(result.ropes, Pen.at_opening().ropes) and result.closed == @closed
  claim every square: Square {
    if @closed is none { result.has_way_from(square) }
  } by {
    if @closed is none { way_up_and_along(result, square) }
  }

  Pen.at_opening().with_closed(@closed)
}

// Some rope is hooked on a `┊`, across the top of a switchback, and beside none of these squares.
pub fn Pen.has_switchback_hooked(self, away_from: [Square]) -> Bool {
  switchbacks.any(rope => @ropes.has(rope) and not away_from.any(square => has_side(square, rope)))
}

// The rope's place is on the square's left or right.
fn has_side(square: Square, rope: Rope) -> Bool {
  rope is :right_of(left)
    and left.row == square.row
    and (left.column == square.column or left.column + 1 == square.column)
}

pub fn Pen.has_way_from(self, square: Square) -> Bool {
  claim if result {
    @distances.has(square) and is_way(self, shortest_way(self, square))
  }

  @distances.has(square)
}

// Returns the squares that begin a shortest way from this one to the gate.
pub fn Pen.steps_from(self, square: Square) -> List<Square> {
  claim every next: Square {
    result.has(next) == is_step_nearer(@ropes, @distances, square, next)
  }

  distance = @distances.get(square) else return []
  open_neighbors(@ropes, square).filter(next => @distances.get(next) is some(d) and d < distance)
}

// Returns the square one step away, unless a rope or the fence is between them.
fn neighbor(ropes: Set<Rope>, from: Square, direction: Direction) -> Square? {
  to = Square {
    column: try Column.of(from.column + direction.across),
    row: try Row.of(from.row + direction.along),
  }

  rope: Rope = match direction {
    :right => :right_of(from)
    :left => :right_of(to)
    :down => :below(from)
    :up => :below(to)
  }

  if ropes.has(rope) { none } else { to }
}

fn open_neighbors(ropes: Set<Rope>, from: Square) -> List<Square> {
  claim every to: Square { result.has(to) == is_open(ropes, from, to) }

  Direction.all.filter_map(direction => neighbor(ropes, from, direction))
}

// A breadth-first search, outward from the gate.
fn distances_to_gate(ropes: Set<Rope>, closed: Square?) -> Map<Square, Size> {
  proved require closed != gate
  claim result.get(gate) == 0 and leads_to_gate(ropes, result)
  claim every from: Square { misses_no_step(ropes, closed, result, from) }
  claim if closed is some(square) { not result.has(square) }

  var distances = Map<Square, Size>(), steps: Size = 0
  distances[gate] = 0
  loop {
    invariant distances.get(gate) == 0 and leads_to_gate(ropes, distances)
    invariant every square, distance in distances { distance <= steps and closed != square }
    invariant every from, distance in distances {
      distance == steps or misses_no_step(ropes, closed, distances, from)
    }

    found = next_ring(ropes, closed, distances, steps)
    if found.is_empty() { return distances }
    steps += 1
    set_all(edit distances, found, steps)
  }
}

// Returns the squares with no distance yet that are one step from a square at this distance,
// apart from the closed one.
fn next_ring(
  ropes: Set<Rope>,
  closed: Square?,
  distances: Map<Square, Size>,
  steps: Size,
) -> List<Square> {
  claim every to in result {
    not distances.has(to)
      and closed != to
      and any from: Square { distances.get(from) == steps and is_open(ropes, to, from) }
  }

  claim every from: Square, to: Square {
    if distances.get(from) == steps and is_open(ropes, from, to) and closed != to {
      distances.has(to) or result.has(to)
    }
  }

  var found = List<Square>()
  for from, distance in distances {
    invariant every done: Square, to: Square {
      if distances.get(done) == steps and not _rest.has(done) and is_open(ropes, done, to) {
        distances.has(to) or closed == to or found.has(to)
      }
    }

    if distance == steps {
      found.append(open_neighbors(ropes, from).filter(to => not distances.has(to) and closed != to))
    }
  }

  found
}

fn set_all(edit distances: Map<Square, Size>, squares: [Square], steps: Size) {
  claim every square: Square {
    if squares.has(square) {
      distances.get(square) == steps
    } else {
      distances.get(square) == (old distances).get(square)
    }
  }

  for square in squares { distances[square] = steps }
}

// The squares that someone could walk through in turn, ending at the gate.
pub spec fn is_way(pen: Pen, way: [Square]) -> Bool {
  way.size > 0 and way[way.size - 1] == gate and every at in 1..way.size {
    is_open(pen.ropes, way[at - 1], way[at]) and pen.closed != way[at - 1]
  }
}

// A square from which there's a way has a distance, and no way from it is shorter than that.
pub proof fn no_way_is_shorter(pen: Pen, way: [Square]) {
  require is_way(pen, way)
  claim pen.has_way_from(way[0])
  claim pen.distances.has(way[0]) and pen.distances[way[0]] <= way.size - 1

  if way.size > 1 { no_way_is_shorter(pen, way[1..]) }
}

// From a square that has a distance, there's a way of just that many steps.
pub spec fn shortest_way(pen: Pen, from: Square) -> [Square] {
  require pen.distances.has(from)
  claim is_way(pen, result) and result[0] == from and result.size - 1 == pen.distances[from]
  decreases pen.distances[from]

  next = pen.steps_from(from).first() else return [from]
  [from] + shortest_way(pen, next)
}

// Reopening a square seals nobody in, since each way that there was is still one.
pub proof fn reopening_keeps_ways(was: Pen, now: Pen, from: Square) {
  require identical(now.ropes, was.ropes), now.closed is none
  claim if was.has_way_from(from) { now.has_way_from(from) }

  if was.has_way_from(from) { no_way_is_shorter(now, shortest_way(was, from)) }
}
