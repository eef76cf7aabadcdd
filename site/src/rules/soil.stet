// The mountain's soil. One unit is a layer a millimeter deep over one cell.
import ./grid { Cell, Place, are_adjacent, cell_count, cell_size, center_x, center_y, columns }

pub const max_height = 60 * grid.meter

pub type Height = Int where 0 <= it <= max_height

// `supply` is what the mountain began with, and what the viewer has added or taken away since.
pub type Soil { pub readonly heights: List<Height>, pub readonly supply: Int }
  where heights.size == cell_count
  // Nothing else makes or loses any soil.
  claim @heights.sum() == @supply

pub fn Soil.new(height_of: fn(Cell) -> Height) -> Soil {
  var soil = Soil { heights: List.filled(cell_count, 0), supply: 0 }
  for cell in 0..cell_count { soil.reshape(cell, height_of(cell)) }
  soil
}

// This is the viewer's hand, and the only way to change the supply.
pub fn Soil.reshape(edit self, cell: Cell, height: Height) {
  claim every other in 0..cell_count {
    @heights[other] == if other == cell { height } else { (old @heights)[other] }
  }

  @supply += height - @heights[cell]
  @heights[cell] = height
}

// The lowest of the cells that touch this one, or the cell itself if none is lower.
pub fn Soil.below(self, cell: Cell) -> Cell {
  claim result == cell or (are_adjacent(cell, result) and @heights[result] < @heights[cell])
  claim every other in grid.neighbors(cell) { @heights[result] <= @heights[other] }
  claim every other in 0..cell_count {
    if are_adjacent(cell, other) { @heights[result] <= @heights[other] }
  }

  [left, right, back, front] = grid.neighbors(cell)
  @lower_of(@lower_of(cell, @lower_of(front, back)), @lower_of(left, right))
}

fn Soil.lower_of(self, a: Cell, b: Cell) -> Cell {
  if @heights[b] < @heights[a] { b } else { a }
}

// Whether `after` is `before` with this many units moved from a cell to the one just below it.
pub spec fn is_spilled(before: Soil, after: Soil, cell: Cell, units: Int) -> Bool {
  every other in 0..cell_count {
    lost = if other == cell { units } else { 0 }
    gained = if other == before.below(cell) { units } else { 0 }
    after.heights[other] == before.heights[other] - lost + gained
  }
}

// Cuts up to `wanted` units from a cell, leaves them just below it, and returns how many moved.
pub fn Soil.spill(edit self, cell: Cell, wanted: Height) -> Height {
  spec landing = (old self).below(cell)

  claim result == min(wanted, ((old @heights)[cell] - (old @heights)[landing]) / 2)
  claim is_spilled(old self, self, cell, result)
  claim @supply == old @supply

  // The spoil is never piled higher than the ground that it was cut from.
  claim @heights[landing] <= @heights[cell]

  below = @below(cell)
  units = min(wanted, (@heights[cell] - @heights[below]) / 2)
  @heights[cell] -= units
  @heights[below] += units
  units
}

// How much a cell counts toward a place's height. It fades evenly each way, from the whole weight
// at the cell's own center to nothing at its neighbors'.
spec fn weight(cell: Int, place: Place) -> Int {
  max(cell_size - (place.x - center_x(cell)).abs(), 0)
    * max(cell_size - (place.y - center_y(cell)).abs(), 0)
}

// The height between the cells' centers is a blend of the four around it.
pub fn Soil.height_at(self, place: Place) -> Int {
  spec first = place.y / cell_size * columns + place.x / cell_size
  spec around = [first, first + 1, first + columns, first + columns + 1]

  claim result == around.sum(cell => @heights[cell] * weight(cell, place)) / (cell_size * cell_size)

  // It never makes up a bump or a pit that the soil doesn't have.
  claim any cell in around { @heights[cell] <= result }
  claim any cell in around { @heights[cell] >= result }
  claim if place.x % cell_size == 0 and place.y % cell_size == 0 {
    result == @heights[place.cell()]
  }

  corner = place.y / cell_size * columns + place.x / cell_size
  (right, front) = (place.x % cell_size, place.y % cell_size)
  left = cell_size - right
  behind = @heights[corner] * left + @heights[corner + 1] * right
  ahead = @heights[corner + columns] * left + @heights[corner + columns + 1] * right
  proof {
    // Each row's blend lies between its two cells, and the result lies between the rows.
    blend_is_between(@heights[corner], @heights[corner + 1], right)
    blend_is_between(@heights[corner + columns], @heights[corner + columns + 1], right)
    blend_is_between(behind, ahead, front)
  }

  (behind * (cell_size - front) + ahead * front) / (cell_size * cell_size)
}

proof fn blend_is_between(a: Int, b: Int, share: Int) {
  require 0 <= share <= cell_size
  claim min(a, b) * cell_size <= a * (cell_size - share) + b * share <= max(a, b) * cell_size
}
