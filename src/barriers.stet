// Barriers stand on the faces between cells. They take up no room, so raising one displaces no
// water.

part proofs/barriers

import ./faces { open }
import ./problem { Problem }
import ./units { GridLine, Height, meter }
import ./water { Face, Water }

// A point where grid lines cross. Corner (c, r) is the first corner of the cell at (c, r).
pub data Corner { column: Int, row: Int }

// A thin, straight wall, such as a gate or a row of sandbags. One that slants follows the nearest
// grid lines, with no gaps.
pub data Barrier {
  from: Corner,
  to: Corner,

  // The height of its top, until a cue sets another. One that's at or below the ground is open.
  top: Int,
}

// Whether a barrier's line passes between the centers of the two cells that share a face.
pub spec fn Barrier.stands_on(self, face: Face) -> Bool {
  divides(@from.column, @from.row, @to.column, @to.row, face)
}

spec fn divides(x0: Int, y0: Int, x1: Int, y1: Int, face: Face) -> Bool {
  Face { crossed_by, column, row } = face
  side = is_beyond(x0, y0, x1, y1, column, row)
  match crossed_by {
    :x => min(y0, y1) <= row < max(y0, y1) and side != is_beyond(x0, y0, x1, y1, column - 1, row)
    :y => min(x0, x1) <= column < max(x0, x1) and side != is_beyond(x0, y0, x1, y1, column, row - 1)
  }
}

// Which side of a line a cell's center is on. One that's right on the line goes with the later
// columns.
spec fn is_beyond(x0: Int, y0: Int, x1: Int, y1: Int, column: Int, row: Int) -> Bool {
  if y0 == y1 { return row >= y0 }
  cross = (2 * (column - x0) + 1) * (y1 - y0) - (2 * (row - y0) + 1) * (x1 - x0)
  if y0 < y1 { cross >= 0 } else { cross <= 0 }
}

// A Barrier as a running flood keeps it: the faces that it stands on, and its present top.
pub type Wall { pub readonly faces: List<Face>, pub top: Height }

// Whether each wall has the top of its barrier, and just the faces that it stands on.
pub spec fn are_as_given(walls: [Wall], barriers: [Barrier]) -> Bool {
  walls.size == barriers.size and every index, barrier in barriers { walls[index].follows(barrier) }
}

spec fn Wall.follows(self, barrier: Barrier) -> Bool {
  @top == barrier.top and every face: Face { @faces.has(face) == barrier.stands_on(face) }
}

pub spec fn are_good(barriers: [Barrier], columns: Int, rows: Int) -> Bool {
  every barrier in barriers {
    Barrier { from, to, top } = barrier
    0 <= from.column <= columns
      and 0 <= from.row <= rows
      and 0 <= to.column <= columns
      and 0 <= to.row <= rows
      and -1000 * meter <= top <= 1000 * meter
  }
}

pub fn walls_for(barriers: [Barrier], water: Water) -> List<Wall> fails Problem {
  claim succeeds == are_good(barriers, water.columns, water.rows)
  claim if succeeds { are_as_given(result, barriers) }

  var walls = List<Wall>()
  for index, barrier in barriers {
    top = Height.of(barrier.top) else fail :bad_barrier(index)
    from = point_at(barrier.from, water) else fail :bad_barrier(index)
    to = point_at(barrier.to, water) else fail :bad_barrier(index)

    // Tracing from the left makes the faces the same whichever end is given first.
    faces = if from.x <= to.x { faces_between(from, to) } else { faces_between(to, from) }
    prove every face: Face {
      divides(from.x, from.y, to.x, to.y, face) == divides(to.x, to.y, from.x, from.y, face)
    }

    walls.push(Wall { faces, top })
  }

  walls
}

type Point { x: GridLine, y: GridLine }

fn point_at(corner: Corner, water: Water) -> Point? {
  if not (0 <= corner.column <= water.columns and 0 <= corner.row <= water.rows) { return none }
  Point { x: corner.column, y: corner.row }
}

// Walks from corner to corner along the grid lines, as near to a straight line as they allow.
fn faces_between(left: Point, right: Point) -> List<Face> {
  require left.x <= right.x
  claim every face: Face {
    result.has(face) == divides(left.x, left.y, right.x, right.y, face)
  }

  (width, height) = (right.x - left.x, (right.y - left.y).abs())
  is_rising = left.y < right.y
  var faces = List<Face>(), x_moves = 0, y_moves = 0
  while x_moves < width or y_moves < height {
    invariant is_near_line(width, height, x_moves, y_moves)
    invariant every face: Face {
      faces.has(face)
        == (divides(left.x, left.y, right.x, right.y, face)
          and is_passed(left, right, x_moves, y_moves, face))
    }

    (x, y) = (left.x + x_moves, if is_rising { left.y + y_moves } else { left.y - y_moves })
    is_x_next = (2 * x_moves + 1) * height < (2 * y_moves + 1) * width
    if y_moves == height or (x_moves < width and is_x_next) {
      prove every face: Face {
        if face.crossed_by == :y and face.column == x {
          divides(left.x, left.y, right.x, right.y, face) == (face.row == y)
        }
      } by {
        one_face_in_column(left, right, x_moves, y_moves, face)
      }

      faces.push(Face { crossed_by: :y, column: x, row: y })
      x_moves += 1
    } else {
      prove every face: Face {
        if face.crossed_by == :x and face.row == if is_rising { y } else { y - 1 } {
          divides(left.x, left.y, right.x, right.y, face) == (face.column == x)
        }
      } by {
        one_face_in_row(left, right, x_moves, y_moves, face)
      }

      faces.push(Face { crossed_by: :x, column: x, row: if is_rising { y } else { y - 1 } })
      y_moves += 1
    }
  }

  faces
}

// The top of the highest wall on a face, or `open` if it has none.
pub spec fn top_on(walls: [Wall], face: Face) -> Int {
  claim every wall in walls {
    if wall.faces.has(face) { wall.top <= result }
  }

  claim result == open or any wall in walls { wall.faces.has(face) and wall.top == result }

  wall = walls.last() else return open
  others = top_on(walls[..walls.size - 1], face)
  if wall.faces.has(face) { max(others, wall.top) } else { others }
}

pub spec fn is_walled(walls: [Wall], face: Face) -> Bool {
  any wall in walls { wall.faces.has(face) }
}

// Whether what the solver has on each face is the highest wall there.
pub spec fn stand_in(walls: [Wall], water: Water) -> Bool {
  every face: Face {
    if water.is_inner(face) { water.crest_at(face) == top_on(walls, face) }
  }
}

// Stands the walls in the water at their present heights. Where they overlap, the highest counts.
pub fn place(walls: [Wall], edit water: Water) {
  proved require every face: Face {
    if water.is_inner(face) and not is_walled(walls, face) { water.crest_at(face) == open }
  }

  claim stand_in(walls, water)

  for index, wall in walls {
    invariant every face: Face {
      if water.is_inner(face) and not is_walled(walls[index..], face) {
        water.crest_at(face) == open
      }
    }

    for at, cleared in wall.faces {
      invariant every face: Face {
        is_left = wall.faces[at..].has(face) or is_walled(walls[index + 1..], face)
        if water.is_inner(face) and not is_left { water.crest_at(face) == open }
      }

      water.open_face(cleared)
    }
  }

  for index, wall in walls {
    for at, raised in wall.faces {
      invariant every face: Face {
        was = top_on(walls[..index], face)
        if water.is_inner(face) {
          water.crest_at(face) == if wall.faces[..at].has(face) { max(was, wall.top) } else { was }
        }
      }

      water.raise_face(raised, wall.top)
    }
  }
}
