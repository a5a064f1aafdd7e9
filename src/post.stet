// The posts at the corners of the squares, and the places for ropes between them.
import ./pen { Column, Direction, Rope, Row, Square, columns, rows }

pub type PostColumn = Int where 0 <= it <= columns
pub type PostRow = Int where 0 <= it <= rows

// A post has the same column and row as the square below it and to its right.
pub data Post { column: PostColumn, row: PostRow }

pub fn Post.next(self, direction: Direction) -> Post? {
  Post {
    column: try PostColumn.of(@column + direction.across),
    row: try PostRow.of(@row + direction.along),
  }
}

// Returns the place for a rope between this post and the next, or none along the fence or beyond
// it.
pub fn Post.rope(self, direction: Direction) -> Rope? {
  spec here = (Int(@column), Int(@row))
  spec there = (@column + direction.across, @row + direction.along)
  claim every rope: Rope {
    (result == rope)
      == (is_inside(rope) and (ends(rope) == (here, there) or ends(rope) == (there, here)))
  }

  other = try @next(direction)
  column = min(@column, other.column)
  row = min(@row, other.row)
  match direction {
    :up | :down if column == columns => none
    :up | :down => :right_of(Square { column: try Column.of(column - 1), row: Row(row) })
    :left | :right if row == rows => none
    :left | :right => :below(Square { column: Column(column), row: try Row.of(row - 1) })
  }
}

// The columns and rows of the two posts that hold a rope.
spec fn ends(rope: Rope) -> ((Int, Int), (Int, Int)) {
  match rope {
    :right_of(square) => ((square.column + 1, square.row), (square.column + 1, square.row + 1))
    :below(square) => ((square.column, square.row + 1), (square.column + 1, square.row + 1))
  }
}

// The rope has a square on both sides, so it's no part of the fence.
spec fn is_inside(rope: Rope) -> Bool {
  match rope {
    :right_of(square) => square.column + 1 < columns
    :below(square) => square.row + 1 < rows
  }
}
