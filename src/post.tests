test "the four ropes at a post run between the four squares around it" {
  post = Post { column: 3, row: 2 }
  expect post.rope(:up) == :right_of(Square { column: 2, row: 1 })
  expect post.rope(:down) == :right_of(Square { column: 2, row: 2 })
  expect post.rope(:left) == :below(Square { column: 2, row: 1 })
  expect post.rope(:right) == :below(Square { column: 3, row: 1 })
}

test "every inside edge can be reached from both its posts, and the fence from none" {
  var reached = Map<Rope, Int>()
  for column in 0..=columns {
    for row in 0..=rows {
      for direction in Direction.all {
        if Post { column, row }.rope(direction) is some(rope) { reached.increment(rope) }
      }
    }
  }

  expect reached.size == 11 * 6 + 12 * 5 and reached.all((_, posts) => posts == 2)
  expect Post { column: each(0, 12), row: 3 }.rope(each(Direction.up, :down)) is none
  expect Post { column: 5, row: each(0, 6) }.rope(each(Direction.left, :right)) is none
}
