// What a prop has to clear in an area, and what would keep it in a pen.

part of water

pub spec fn Water.ground_at(self, column: Int, row: Int) -> Int {
  require 0 <= column < @columns, 0 <= row < @rows

  @ground[row * @columns + column]
}

// Whether no ground in an area is above `level`, and no barrier between two of its cells.
pub spec fn Water.is_clear(self, area: Area, level: Int) -> Bool {
  require area.right <= @columns, area.bottom <= @rows

  every row in area.top..area.bottom { @is_row_clear(area, row, level) }
}

spec fn Water.is_row_clear(self, area: Area, row: Int, level: Int) -> Bool {
  require area.right <= @columns, 0 <= row < @rows

  first = row * @columns + area.left
  every cell in first..row * @columns + area.right {
    @ground[cell] <= level
      and (cell == first or @x_axis.crests[cell] <= level)
      and (row == area.top or @y_axis.crests[cell] <= level)
  }
}

// Whether an area has no cell that's outside a pen, which is any set of cells.
pub spec fn Water.is_in_pen(self, area: Area, pen: Set<Int>) -> Bool {
  every row in area.top..area.bottom {
    every column in area.left..area.right { pen.has(row * @columns + column) }
  }
}

// Whether there's ground or a barrier above `level` at every way out of a pen.
pub spec fn Water.encloses(self, pen: Set<Int>, level: Int) -> Bool {
  every face: Face {
    if @is_inner(face) {
      (behind, ahead) = (@cell_behind(face), @cell_ahead(face))
      if pen.has(behind) != pen.has(ahead) {
        max(max(@ground[behind], @ground[ahead]), @crest_at(face)) > level
      }
    }
  }
}

// Returns the height of the highest ground in an area, or barrier between two of its cells.
pub simd fn Water.highest_in(self, area: Area) -> Int {
  require area.right <= @columns, area.bottom <= @rows
  claim every row in area.top..area.bottom {
    every column in area.left..area.right { @ground_at(column, row) <= result }
  }

  claim @is_clear(area, result) and not @is_clear(area, result - 1)

  var highest: i32 = faces.open
  for row in area.top..area.bottom { highest = max(highest, @highest_in_row(area, row)) }

  highest
}

inline fn Water.highest_in_row(self, area: Area, row: Size) -> i32 {
  require area.right <= @columns, row < @rows
  claim every level: Int { @is_row_clear(area, row, level) == (result <= level) }

  (start, end) = (row * @columns + area.left, row * @columns + area.right)
  ground = highest_of(@ground[start..end], height => height)
  across = highest_of(@x_axis.crests[start + 1..end], crest => crest)
  if row == area.top { return max(ground, across) }
  max(max(ground, across), highest_of(@y_axis.crests[start..end], crest => crest))
}

inline fn highest_of<T: Plain>(items: [T], height_of: pure fn(T) -> i32) -> i32 {
  claim every item in items { height_of(item) <= result }
  claim result == faces.open or any item in items { height_of(item) == result }

  var highest: i32 = faces.open
  for item in items { highest = max(highest, height_of(item)) }
  highest
}
