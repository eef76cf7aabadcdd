// What a herd knows on its way somewhere. It has no map of the ground between, only a sense of how
// far off and how high its goal is, and a memory of where it has been getting nowhere.
import bytes { Bytes }
import ../rules/energy
import ../rules/grid { Place, meter }
import ../rules/family { Limit }
import ../rules/ground { Ground }

// What a meter of ground that it hasn't seen is expected to cost.
const unseen_cost = 1400.0
const straying_cost = 55.0
const memory_columns = grid.width / meter
const memory_rows = grid.depth / meter
const doubt_radius = 9

// `leeway` is how many meters the herd will stray from the straight line before it grows uneasy.
// `doubts` has a cost for each square meter.
pub type Trip {
  pub readonly start: Place,
  pub readonly goal: Place,
  leeway: F64,
  doubts: List<F64>,
}

// Most of a trip's doubts are zero, so a save lists just the others, each with its square meter.
data SavedTrip { start: Place, goal: Place, leeway: F64, doubts: List<(Int, F64)> }
pub SavedTrip is Bytes

pub Trip is StandIn {
  fn stand_in(self) -> SavedTrip {
    var doubts = List<(Int, F64)>()
    for square, doubt in @doubts {
      if doubt != 0.0 { doubts.push((square, doubt)) }
    }

    SavedTrip { start: @start, goal: @goal, leeway: @leeway, doubts }
  }

  fn from_stand_in(take saved: SavedTrip) -> Trip? {
    if not saved.leeway.is_finite() { return none }
    var trip = Trip(saved.start, saved.goal, saved.leeway)
    for (square, doubt) in saved.doubts {
      if not (0 <= square < trip.doubts.size and doubt.is_finite()) { return none }
      trip.doubts[square] = doubt
    }

    trip
  }
}

pub fn Trip.new(start: Place, goal: Place, leeway: F64) -> Trip {
  Trip { start, goal, leeway, doubts: List.filled(memory_columns * memory_rows, 0.0) }
}

// The meters left to walk if the slope were even. A low limit makes the same drop a longer way.
pub fn Trip.meters_left(self, ground: Ground, from: Place, limit: Limit) -> F64 {
  across = from.meters_to(@goal)
  winding = F64(ground.rise(from, @goal)) / (F64(max(limit, 1)) * 0.8)
  (across * across + winding * winding).sqrt()
}

// A guess at the energy that it would take to finish from a place.
pub fn Trip.prospect(self, ground: Ground, from: Place, limit: Limit) -> F64 {
  rise = ground.rise(from, @goal)
  lift = if rise > 0 { rise * energy.climb_cost } else { rise }
  strayed = max(from.meters_off_line(@start, @goal) - @leeway, 0.0)
  @meters_left(ground, from, limit) * unseen_cost
    + F64(lift)
    + strayed * strayed * straying_cost
    + @doubt_at(from)
}

// Doubts fade out around the goal, or a struggle close to it would drive the herd away.
fn Trip.doubt_at(self, place: Place) -> F64 {
  remoteness = min(place.meters_to(@goal) / F64(doubt_radius), 1.0)
  @doubts[place.y / meter * memory_columns + place.x / meter] * remoteness * remoteness
}

// One of the herd is making no headway here. They all think less of the place, and range wider.
pub fn Trip.doubt(edit self, place: Place) {
  @leeway += 0.15
  (column, row) = (place.x / meter, place.y / meter)
  for y in max(row - doubt_radius, 0)..min(row + doubt_radius, memory_rows) {
    for x in max(column - doubt_radius, 0)..min(column + doubt_radius, memory_columns) {
      distance = F64((x - column) * (x - column) + (y - row) * (y - row)).sqrt()
      @doubts[y * memory_columns + x] += max(F64(doubt_radius) - distance, 0.0) * 150.0
    }
  }
}
