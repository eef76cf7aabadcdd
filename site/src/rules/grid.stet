// The map that everything stands on. Lengths are whole millimeters. x runs to the right, and y runs
// from the crest toward the viewer.

pub const meter = 1000
pub const cell_size = 500
pub const columns = 257
pub const rows = 145
pub const cell_count = columns * rows
pub const width = (columns - 1) * cell_size
pub const depth = (rows - 1) * cell_size

// Cells are numbered in rows, from the back left corner.
pub type Cell = Int where 0 <= it < cell_count

pub data Place { x: Int, y: Int } where 0 <= x < width and 0 <= y < depth

// The place on the map that's nearest to a point, which may be off it.
pub fn Place.nearest(x: Int, y: Int) -> Place {
  Place { x: x.clamp(0, width - 1), y: y.clamp(0, depth - 1) }
}

// Where a cell's center is.
pub spec fn center_x(cell: Int) -> Int { cell % columns * cell_size }
pub spec fn center_y(cell: Int) -> Int { cell / columns * cell_size }

// The cell whose center is nearest. A tie goes to the right, or to the front.
pub fn Place.cell(self) -> Cell {
  claim -cell_size <= 2 * (@x - center_x(result)) < cell_size
  claim -cell_size <= 2 * (@y - center_y(result)) < cell_size

  (@y + cell_size / 2) / cell_size * columns + (@x + cell_size / 2) / cell_size
}

pub fn Place.halfway_to(self, other: Place) -> Place {
  claim ((result.x - @x) - (other.x - result.x)).abs() <= 1
  claim ((result.y - @y) - (other.y - result.y)).abs() <= 1

  Place { x: (@x + other.x) / 2, y: (@y + other.y) / 2 }
}

pub fn Place.meters_to(self, other: Place) -> F64 {
  (across, down) = (F64(other.x - @x), F64(other.y - @y))
  (across * across + down * down).sqrt() / F64(meter)
}

// How far it is from the straight line through two other places.
pub fn Place.meters_off_line(self, start: Place, end: Place) -> F64 {
  area = F64(end.x - start.x) * F64(@y - start.y) - F64(end.y - start.y) * F64(@x - start.x)
  area.abs() / F64(meter * meter) / max(start.meters_to(end), 1.0)
}

// Whether two cells share a side.
pub spec fn are_adjacent(a: Int, b: Int) -> Bool {
  (a % columns - b % columns).abs() + (a / columns - b / columns).abs() == 1
}

// The four cells around one. Where the map ends, the cell stands in for its missing neighbor.
pub fn neighbors(cell: Cell) -> [Cell; 4] {
  claim every other in result { other == cell or are_adjacent(cell, other) }
  claim every other in 0..cell_count {
    if are_adjacent(cell, other) { result.has(other) }
  }

  [
    if cell % columns > 0 { cell - 1 } else { cell },
    if cell % columns < columns - 1 { cell + 1 } else { cell },
    if cell >= columns { cell - columns } else { cell },
    if cell < cell_count - columns { cell + columns } else { cell },
  ]
}

expect neighbors(0) == [0, 1, 0, 257]
expect Place { x: 740, y: 260 }.cell() == 258
