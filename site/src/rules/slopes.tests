// Ground for other tests to stand on.
import ./grid
import ./soil { Soil }

// An even slope that falls toward the viewer by this many millimeters in each meter.
pub fn ramp(grade: Int) -> Soil {
  Soil(cell => (grid.rows - 1 - cell / grid.columns) * grade / 2)
}
