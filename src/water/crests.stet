// What stands on the faces between cells, which the barriers set.

part of water

pub type Direction = x | y

// The side by which water enters the cell at `column` and `row`, when it moves along `crossed_by`.
pub data Face { crossed_by: Direction, column: GridLine, row: GridLine }

// Whether a face has a cell on each side.
pub spec fn Water.is_inner(self, face: Face) -> Bool {
  match face.crossed_by {
    :x => 0 < face.column < @columns and face.row < @rows
    :y => face.column < @columns and 0 < face.row < @rows
  }
}

pub spec fn Water.cell_ahead(self, face: Face) -> Int {
  require @is_inner(face)
  claim 0 <= result < @depths.size

  face.row * @columns + face.column
}

pub spec fn Water.cell_behind(self, face: Face) -> Int {
  require @is_inner(face)
  claim 0 <= result < @depths.size

  match face.crossed_by {
    :x => face.row * @columns + face.column - 1
    :y => (face.row - 1) * @columns + face.column
  }
}

// The height of what the solver has standing on a face.
pub spec fn Water.crest_at(self, face: Face) -> Int {
  require @is_inner(face)

  match face.crossed_by {
    :x => @x_axis.crests[face.row * @columns + face.column]
    :y => @y_axis.crests[face.row * @columns + face.column]
  }
}

// Takes away whatever stands on a face. The grid's outer faces stay sealed.
pub fn Water.open_face(edit self, face: Face) {
  claim every other: Face {
    if @is_inner(other) {
      @crest_at(other) == if other == face { faces.open } else { (old self).crest_at(other) }
    }
  }

  index = @inner_face_index(face) else return
  match face.crossed_by {
    :x => @x_axis.crests[index] = faces.open
    :y => @y_axis.crests[index] = faces.open
  }
}

// Makes what stands on a face at least as high as `top`.
pub fn Water.raise_face(edit self, face: Face, top: Height) {
  claim every other: Face {
    if @is_inner(other) {
      was = (old self).crest_at(other)
      @crest_at(other) == if other == face { max(was, top) } else { was }
    }
  }

  index = @inner_face_index(face) else return
  match face.crossed_by {
    :x => @x_axis.crests[index] = max(@x_axis.crests[index], top)
    :y => @y_axis.crests[index] = max(@y_axis.crests[index], top)
  }
}

// Returns none unless the face has a cell on each side.
fn Water.inner_face_index(self, face: Face) -> Size? {
  is_first = if face.crossed_by == :x { face.column == 0 } else { face.row == 0 }
  if is_first or face.column >= @columns or face.row >= @rows { return none }
  face.row * @columns + face.column
}
