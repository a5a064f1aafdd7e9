import ./fixtures { at, switchback }

test "the day begins with a straight way to the ride, and no square sealed off" {
  pen = Pen.at_opening()
  expect pen.distances.get(entrance) == 11 and pen.distances.size == 72
}

test "each switchback adds ten steps, and all six use the whole pen" {
  var pen = Pen.at_opening()
  for number in 0..6 {
    pen = pen.toggled(switchback(number))
    expect pen.distances.get(entrance) == 21 + 10 * number
  }
}

test "toggling a rope twice puts it back" (rope: Rope) {
  expect Pen.at_opening().toggled(rope).toggled(rope) == Pen.at_opening()
}

test "a square that's roped in has no way, and no steps" {
  pen = Pen.new(Set.of([Rope.right_of(entrance), :below(entrance)]))
  expect not pen.has_way_from(entrance) and pen.steps_from(entrance).is_empty()
  expect pen.distances.size == 71
}

test "where two ways are as short, both are offered" {
  expect Pen.new(Set()).steps_from(at(3, 3)) == [at(4, 3), at(3, 2)]
  expect Pen.new(Set()).steps_from(gate).is_empty()
}

test "no way leads through a closed square, whatever is done to the ropes round it" {
  closed = Pen.new(Set(), closed: at(3, 0))
  expect not closed.has_way_from(at(3, 0)) and closed.distances.get(entrance) == 13
  expect closed.steps_from(at(2, 0)) == [at(2, 1)]
  rope = each(Rope.right_of(at(2, 0)), :right_of(at(3, 0)), :below(at(3, 0)))
  expect closed.toggled(rope).distances == closed.distances
  expect closed.toggled(rope).toggled(rope).with_closed(none) == Pen.new(Set())
}
