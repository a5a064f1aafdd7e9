// The posts at the corners of the squares, and the places for ropes between them.
import ./pen { Column, Direction, Rope, Row, Square, columns, rows }

pub type PostColumn = Int where 0 <= it <= columns
pub type PostRow = Int where 0 <= it <= rows

// A post has the same column and row as the square below it and to its right.
pub data Post { column: PostColumn, row: PostRow }

pub fn Post.next(self, direction: Direction) -> Post? {
  Post {
    column: try PostColumn.of(@column + direction.across),
    row: try PostRow.of(@row + direction.along),
  }
}

// Returns the place for a rope between this post and the next, or none along the fence or beyond
// it.
pub fn Post.rope(self, direction: Direction) -> Rope? {
  other = try @next(direction)
  column = min(@column, other.column)
  row = min(@row, other.row)
  match direction {
    :up | :down if column == columns => none
    :up | :down => :right_of(Square { column: try Column.of(column - 1), row: Row(row) })
    :left | :right if row == rows => none
    :left | :right => :below(Square { column: Column(column), row: try Row.of(row - 1) })
  }
}
