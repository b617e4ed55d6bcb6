// Why the water that lifts a penned prop is the pen's own.

part of props

pub proof fn center_is_in_pen(body: Body, pen: Set<Int>, water: Water, cell_size: CellSize) {
  require body.is_on(water, cell_size), body.is_in_pen(pen, water, cell_size)
  claim pen.has(body.cell(water, cell_size))

  spec column = body.footprint.x.center() / cell_size
  spec row = body.footprint.y.center() / cell_size
  has_each_cell(water, body.footprint.area(cell_size), pen, column, row)
}
