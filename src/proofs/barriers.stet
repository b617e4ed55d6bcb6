// Why the walk in `faces_between` takes just the faces that a barrier's line passes through.

part of barriers

// Whether the line passes within half a cell of the corner that the walk has reached.
spec fn is_near_line(width: Int, height: Int, x_moves: Int, y_moves: Int) -> Bool {
  (width == 0 and height == 0)
    or ((2 * y_moves - 1) * width <= (2 * x_moves + 1) * height
      and (2 * x_moves - 1) * height < (2 * y_moves + 1) * width)
}

// Whether the walk has already crossed a face's column, or its row.
spec fn is_passed(left: Point, right: Point, x_moves: Int, y_moves: Int, face: Face) -> Bool {
  if face.crossed_by == :y { return face.column < left.x + x_moves }
  if left.y < right.y { face.row < left.y + y_moves } else { face.row >= left.y - y_moves }
}

// The line crosses the middle of a column just once, at the face that the walk takes.
proof fn one_face_in_column(left: Point, right: Point, x_moves: Int, y_moves: Int, face: Face) {
  spec width = right.x - left.x
  spec height = (right.y - left.y).abs()
  spec rows_along = if left.y < right.y { face.row - left.y } else { left.y - face.row }

  require 0 <= x_moves < width, 0 <= y_moves <= height
  require (2 * y_moves - 1) * width <= (2 * x_moves + 1) * height < (2 * y_moves + 1) * width
  require face.crossed_by == :y, face.column == left.x + x_moves

  claim divides(left.x, left.y, right.x, right.y, face) == (rows_along == y_moves)
}

// The same, for a row.
proof fn one_face_in_row(left: Point, right: Point, x_moves: Int, y_moves: Int, face: Face) {
  spec width = right.x - left.x
  spec height = (right.y - left.y).abs()
  spec columns_along = face.column - left.x

  require 0 <= x_moves <= width, 0 <= y_moves < height
  require (2 * x_moves - 1) * height < (2 * y_moves + 1) * width <= (2 * x_moves + 1) * height
  require face.crossed_by == :x
  require face.row == if left.y < right.y { left.y + y_moves } else { left.y - y_moves - 1 }

  claim divides(left.x, left.y, right.x, right.y, face) == (columns_along == x_moves)
}
