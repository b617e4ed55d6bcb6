// Why a prop that only passes over what's below its keel can't leave a pen.

part of water

pub proof fn has_each_cell(water: Water, area: Area, pen: Set<Int>, column: Int, row: Int) {
  require water.is_in_pen(area, pen), area.has(column, row)
  claim pen.has(row * water.columns + column)
}

pub proof fn part_is_clear(water: Water, area: Area, inner: Area, level: Int) {
  require area.right <= water.columns, area.bottom <= water.rows, water.is_clear(area, level)
  require area.left <= inner.left, inner.right <= area.right
  require area.top <= inner.top, inner.bottom <= area.bottom
  claim water.is_clear(inner, level)
}

// Widening an area by a cell can't take it out of a pen without taking in some of the pen's rim.
pub proof fn stays_in_pen(water: Water, area: Area, wider: Area, pen: Set<Int>, level: Int) {
  require wider.right <= water.columns, wider.bottom <= water.rows, wider.widens(area)
  require water.is_in_pen(area, pen), water.encloses(pen, level), water.is_clear(wider, level)
  claim water.is_in_pen(wider, pen)

  prove every row in wider.top..wider.bottom {
    every column in wider.left..wider.right { pen.has(row * water.columns + column) }
  } by {
    if column < area.left {
      no_way_out(water, wider, pen, level, Face { crossed_by: :x, column: area.left, row })
    }

    if column >= area.right {
      no_way_out(water, wider, pen, level, Face { crossed_by: :x, column, row })
    }

    if row < area.top {
      no_way_out(water, wider, pen, level, Face { crossed_by: :y, column, row: area.top })
    }

    if row >= area.bottom {
      no_way_out(water, wider, pen, level, Face { crossed_by: :y, column, row })
    }
  }
}

// Two neighbors in a clear area are both in the pen, or both out of it.
proof fn no_way_out(water: Water, area: Area, pen: Set<Int>, level: Int, face: Face) {
  require area.right <= water.columns, area.bottom <= water.rows, area.has(face.column, face.row)
  require if face.crossed_by == :x { face.column > area.left } else { face.row > area.top }
  require water.encloses(pen, level), water.is_clear(area, level)
  claim pen.has(water.cell_behind(face)) == pen.has(water.cell_ahead(face))

  prove water.is_row_clear(area, face.row, level)
  prove if face.crossed_by == :y { water.is_row_clear(area, face.row - 1, level) }
}
