// Adds water to an area and takes it away, for the openings.

part of water

// Whether an area includes the cell at an index.
pub spec fn Water.area_has_cell(self, area: Area, cell: Int) -> Bool {
  area.has(cell % @columns, cell / @columns)
}

// Adds `change` to each cell of an area, or as much of it as the cell has to give or has room for.
// Returns how much the total changed by.
pub fn Water.adjust(edit self, area: Area, change: i32) -> Int {
  require area.right <= @columns, area.bottom <= @rows, -max_depth <= change <= max_depth
  claim @total() == (old self).total() + result
  claim if change >= 0 { result >= 0 } else { result <= 0 }
  claim every cell, was in old @depths {
    @depths[cell] == if @area_has_cell(area, cell) { adjusted(was, change) } else { was }
  }

  var total = 0
  for row in area.top..area.bottom {
    invariant @total() == (old self).total() + total
    invariant every cell, was in old @depths {
      is_done = @area_has_cell(area, cell) and cell / @columns < row
      @depths[cell] == if is_done { adjusted(was, change) } else { was }
    }

    first = row * @columns
    total += adjust_cells(edit @depths[first + area.left..first + area.right], change)
  }

  total
}

pub spec fn adjusted(depth: Int, change: Int) -> Int { min(max(depth + change, 0), max_depth) }

simd fn adjust_cells(edit depths: [Depth], change: i32) -> Int {
  require depths.size <= 65_535, -max_depth <= change <= max_depth
  claim depths.sum() == (old depths).sum() + result
  claim every cell, was in old depths { depths[cell] == adjusted(was, change) }
  claim if change >= 0 { result >= 0 } else { result <= 0 }

  var total = 0
  for cell in 0..depths.size {
    possible = change.clamp(-depths[cell], max_depth - depths[cell])
    depths[cell] += possible
    total += possible
  }

  total
}

// Takes the surface in each cell of an area toward `level`, by at most `most`. Returns the units
// that were added, and those that were taken away.
pub fn Water.approach(edit self, area: Area, level: Height, most: Depth) -> (Int, Int) {
  require area.right <= @columns, area.bottom <= @rows
  claim @total() == (old self).total() + result.0 - result.1
  claim result.0 >= 0 and result.1 >= 0
  claim every cell, was in old @depths {
    @depths[cell]
      == if @area_has_cell(area, cell) { nearer(was, @ground[cell], level, most) } else { was }
  }

  var added = 0, taken = 0
  for row in area.top..area.bottom {
    invariant @total() == (old self).total() + added - taken

    (start, end) = (row * @columns + area.left, row * @columns + area.right)
    (gain, loss) = approach_in_cells(edit @depths[start..end], @ground[start..end], level, most)
    added += gain
    taken += loss
  }

  (added, taken)
}

// A depth after an inlet or a drain has changed it by up to `most`, stopping at `level`.
pub spec fn nearer(depth: Int, ground: Int, level: Int, most: Int) -> Int {
  if ground + depth < level {
    min(adjusted(depth, most), level - ground)
  } else {
    max(adjusted(depth, -most), level - ground)
  }
}

simd fn approach_in_cells(
  edit depths: [Depth],
  ground: [Height],
  level: Height,
  most: Depth,
) -> (Int, Int) {
  require depths.size <= 65_535, ground.size == depths.size
  claim depths.sum() == (old depths).sum() + result.0 - result.1
  claim every cell, was in old depths { depths[cell] == nearer(was, ground[cell], level, most) }
  claim result.0 >= 0 and result.1 >= 0

  var added = 0, taken = 0
  for cell in 0..depths.size {
    wanted = (level - ground[cell]).clamp(0, max_depth)
    change = (wanted - depths[cell]).clamp(-most, most)
    depths[cell] += change
    added += max(change, 0)
    taken += max(-change, 0)
  }

  (added, taken)
}
