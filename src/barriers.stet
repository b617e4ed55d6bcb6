// Barriers stand on the faces between cells. They take up no room, so raising one displaces no
// water.

import ./faces { open }
import ./problem { Problem }
import ./units { GridLine, Height }
import ./water { Face, Water }

// A point where grid lines cross. Corner (c, r) is the first corner of the cell at (c, r).
pub data Corner { column: Int, row: Int }

// A thin, straight wall, such as a gate or a row of sandbags. One that slants follows the nearest
// grid lines, with no gaps.
pub data Barrier {
  from: Corner,
  to: Corner,

  // The height of its top, until a cue sets another. One that's at or below the ground is open.
  top: Int,
}

pub type Wall { pub readonly faces: List<Face>, pub top: Height }

pub fn walls_for(barriers: [Barrier], water: Water) -> List<Wall> fails Problem {
  var walls = List<Wall>()
  for index, barrier in barriers {
    top = Height.of(barrier.top) else fail :bad_barrier(index)
    from = point_at(barrier.from, water) else fail :bad_barrier(index)
    to = point_at(barrier.to, water) else fail :bad_barrier(index)

    // Tracing from the left makes the faces the same whichever end is given first.
    faces = if from.x <= to.x { faces_between(from, to) } else { faces_between(to, from) }
    walls.push(Wall { faces, top })
  }

  walls
}

type Point { x: GridLine, y: GridLine }

fn point_at(corner: Corner, water: Water) -> Point? {
  if not (0 <= corner.column <= water.columns and 0 <= corner.row <= water.rows) { return none }
  Point { x: corner.column, y: corner.row }
}

// Walks from corner to corner along the grid lines, as near to a straight line as they allow.
fn faces_between(left: Point, right: Point) -> List<Face> {
  require left.x <= right.x

  (width, height) = (right.x - left.x, (right.y - left.y).abs())
  is_rising = left.y < right.y
  var faces = List<Face>(), x_moves = 0, y_moves = 0
  while x_moves < width or y_moves < height {
    (x, y) = (left.x + x_moves, if is_rising { left.y + y_moves } else { left.y - y_moves })
    is_x_next = (2 * x_moves + 1) * height < (2 * y_moves + 1) * width
    if y_moves == height or (x_moves < width and is_x_next) {
      faces.push(Face { crossed_by: :y, column: x, row: y })
      x_moves += 1
    } else {
      faces.push(Face { crossed_by: :x, column: x, row: if is_rising { y } else { y - 1 } })
      y_moves += 1
    }
  }

  faces
}

// The top of the highest wall on a face, or `open` if it has none.
pub spec fn top_on(walls: [Wall], face: Face) -> Int {
  claim every wall in walls {
    if wall.faces.has(face) { wall.top <= result }
  }

  claim result == open or any wall in walls { wall.faces.has(face) and wall.top == result }

  wall = walls.last() else return open
  others = top_on(walls[..walls.size - 1], face)
  if wall.faces.has(face) { max(others, wall.top) } else { others }
}

pub spec fn is_walled(walls: [Wall], face: Face) -> Bool {
  any wall in walls { wall.faces.has(face) }
}

// Whether what the solver has on each face is the highest wall there.
pub spec fn stand_in(walls: [Wall], water: Water) -> Bool {
  every face: Face {
    if water.is_inner(face) { water.crest_at(face) == top_on(walls, face) }
  }
}

// Stands the walls in the water at their present heights. Where they overlap, the highest counts.
pub fn place(walls: [Wall], edit water: Water) {
  proved require every face: Face {
    if water.is_inner(face) and not is_walled(walls, face) { water.crest_at(face) == open }
  }

  claim stand_in(walls, water)

  for index, wall in walls {
    invariant every face: Face {
      if water.is_inner(face) and not is_walled(walls[index..], face) {
        water.crest_at(face) == open
      }
    }

    for at, cleared in wall.faces {
      invariant every face: Face {
        is_left = wall.faces[at..].has(face) or is_walled(walls[index + 1..], face)
        if water.is_inner(face) and not is_left { water.crest_at(face) == open }
      }

      water.open_face(cleared)
    }
  }

  for index, wall in walls {
    invariant stand_in(walls[..index], water)

    for at, raised in wall.faces {
      invariant every face: Face {
        was = top_on(walls[..index], face)
        if water.is_inner(face) {
          water.crest_at(face) == if wall.faces[..at].has(face) { max(was, wall.top) } else { was }
        }
      }

      water.raise_face(raised, wall.top)
    }
  }
}
