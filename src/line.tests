import ./fixtures { at, switchback }
import ./pen { Column, Row }

// The pen as it opens, with visitors on these squares in the order they arrived.
fn line_with(squares: [Square]) -> Line {
  require every square in squares { squares.count(other => other == square) == 1 }
  require not squares.has(gate) or squares[0] == gate  // Nobody has been overtaken yet.

  visitors = List.filled_by(squares.size, ticket => Visitor { ticket, square: squares[ticket] })
  Line { pen: Pen.at_opening(), visitors }
}

fn Line.holder(self, ticket: Ticket) -> Visitor {
  @visitors.first_where(visitor => visitor.ticket == ticket) else panic("no ticket {ticket}")
}

test "a visitor walks all six switchbacks happily, and can then board" {
  var line = Line.new()
  for number in 0..6 { line.toggle(switchback(number)) }
  expect line.admit(0)
  for _ in 0..71 {
    expect line.take_from_gate() is none
    line.advance()
  }

  expect line.take_from_gate() is some(rider) and rider.fume() == 0
  expect line.visitors.is_empty()
}

test "a packed line moves as one" {
  var line = line_with([at(2, 0), at(1, 0), at(0, 0)])
  expect not line.admit(3)
  line.advance()
  expect line.visitors.map(visitor => visitor.square) == [at(3, 0), at(2, 0), at(1, 0)]
  expect line.admit(3)
}

test "standing still sours the mood" {
  var line = line_with([gate, at(10, 0)])
  var moods = List<Text>()
  for _ in 0..40 {
    line.advance()
    moods.push(line.holder(1).mood().name)
  }

  expect [6, 7, 18, 19, 38, 39].map(minute => moods[minute]).join(" ")
    == "happy restless restless cross cross fuming"
}

test "where two ways merge, the earlier arrival goes first" {
  squares = each([at(1, 1), at(0, 0)], [at(0, 0), at(1, 1)])
  var line = line_with(squares)
  line.advance()
  expect line.holder(0).square == at(1, 0) and line.holder(1).is_standing
}

test "a visitor whose step is blocked takes another that's as short" {
  var line = line_with([gate, at(11, 1), at(10, 1)])
  line.toggle(:right_of(at(10, 1)))
  line.advance()
  expect line.holder(2).square == at(10, 0)
}

test "a shortcut lets a later arrival overtake, which is resented once" {
  var line = line_with([at(0, 4), entrance])
  line.toggle(switchback(0))
  line.advance()
  expect line.holder(0).fume() == 0
  line.toggle(switchback(0))
  for _ in 0..3 { line.advance() }
  expect line.holder(0).overtaken_by == [1] and line.holder(0).mood() == :restless
  expect line.holder(1).fume() == 0
}

test "a rope that would seal a visitor in is refused, and is allowed once they've gone" {
  var line = line_with([at(3, 2)])
  line.toggle(:below(at(2, 0)))
  before = copy line
  expect line.toggle(:below(at(3, 0))) fails :visitors([0])
  expect line == before
  for _ in 0..2 { line.advance() }
  expect line.toggle(:below(at(3, 0))) succeeds
}

test "the entrance can't be cut off from the ride, even when the pen is empty" {
  var line = Line.new()
  expect line.toggle(:right_of(at(1, 0))) fails :entrance
  expect line == Line.new()
}

// Unhooks the two ropes beside the square under column 4.
fn Line.open_way_round(edit self) {
  @toggle(:right_of(at(2, 1)))
  @toggle(:right_of(at(3, 1)))
}

test "a square that's the only way can't be closed, even when the pen is empty" {
  var line = Line.new()
  expect not line.close(at(3, 0)) and line == Line.new()
}

test "a square can't be closed with someone on it, and can once they've gone" {
  var line = line_with([at(3, 0)])
  line.open_way_round()
  before = copy line
  expect not line.close(at(3, 0)) and line == before
  line.advance()
  expect line.close(at(3, 0)) and line.pen.closed == at(3, 0)
}

test "a square can't be closed while it's a visitor's only way, though the entrance has another" {
  var line = line_with([at(2, 0)])
  line.open_way_round()
  for rope in [Rope.right_of(at(1, 1)), :below(at(2, 0)), :right_of(at(1, 0))] { line.toggle(rope) }
  expect line.pen.with_closed(at(3, 0)).has_way_from(entrance)
  expect not line.close(at(3, 0))
}

test "the ropes go back together, wherever a visitor is" {
  var line = line_with([at(Column(each(0..12)), Row(each(0..6)))])
  line.open_way_round()
  line.toggle(switchback(0))
  before = copy line
  line.put_ropes_back()
  expect line.pen == Pen.at_opening() and line.visitors == before.visitors
}

test "the ropes can't go back while a square of the top row is closed, and can once it reopens" {
  var line = Line { pen: Pen.new(Set(), closed: at(Column(each(1..=10)), 0)), visitors: [] }
  before = copy line
  expect line.put_ropes_back() fails :entrance
  expect line == before
  line.reopen()
  line.put_ropes_back()
  expect line == Line.new()
}

test "a refusal to put the ropes back names just those who'd be behind the closed square" {
  var line = line_with([at(5, 0), at(2, 1)])
  line.open_way_round()
  expect line.close(at(3, 0))
  before = copy line
  expect line.put_ropes_back() fails :visitors([1])
  expect line == before
}

test "visitors walk round a closed square, and that way can't be roped off until it reopens" {
  var line = line_with([at(2, 0)])
  line.open_way_round()
  expect line.close(at(3, 0))
  line.advance()
  expect line.holder(0).square == at(2, 1)
  expect line.toggle(:right_of(at(3, 1))) fails :visitors([0])
  line.reopen()
  expect line.toggle(:right_of(at(3, 1))) succeeds
}
