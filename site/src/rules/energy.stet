// What a step costs.
import ./ledge { Width, full_width }

pub const steepest = 1000
pub const level_cost = 800
const loose_ground_cost = 500
pub const climb_cost = 4
const most_given_back = 400

// The millimeters that a step gains, or loses if it's negative.
pub type Rise = Int where -steepest <= it <= steepest

// Climbing costs four times what descending gives back.
pub fn lift(rise: Rise) -> Int {
  if rise > 0 { rise * climb_cost } else { max(rise, -most_given_back) }
}

// Loose ground slips underfoot, and more so on a steep step. A full ledge doesn't slip at all.
fn scramble(rise: Rise, footing: Width) -> Int {
  (loose_ground_cost + rise.abs()) * (full_width - footing) / full_width
}

pub fn step_cost(rise: Rise, footing: Width) -> Int {
  // No step is free, however steeply it drops.
  claim result > 0

  level_cost + lift(rise) + scramble(rise, footing)
}

// This holds whatever the footing is on the way up, and on the way down.
pub proof fn climbing_costs_more_than_descending_gives(rise: Rise, up: Width, down: Width) {
  spec extra = step_cost(rise, up) - step_cost(0, up)
  spec given_back = step_cost(0, down) - step_cost(-rise, down)
  claim if rise > 0 { extra > 0 and extra > given_back }
}

pub proof fn a_wider_ledge_is_cheaper(rise: Rise, narrow: Width, wide: Width) {
  claim if narrow < wide { step_cost(rise, wide) < step_cost(rise, narrow) }
}

pub data Step { rise: Rise, footing: Width }

pub fn Step.cost(self) -> Int { step_cost(@rise, @footing) }

// No walk over hills and back to the same height beats as many steps on a perfect, level path.
pub proof fn hills_never_pay(walk: [Step]) {
  claim walk.sum(step => step.cost()) >= walk.size * level_cost + walk.sum(step => step.rise)

  if walk.size > 0 { hills_never_pay(walk[..walk.size - 1]) }
}

// What a step costs beyond a level one on the same footing. It's negative if it gives some back.
spec fn Step.extra(self) -> Int { @cost() - step_cost(0, @footing) }

// However a climb and its descent are divided into steps, they cost more than staying level.
pub proof fn no_descent_repays_its_climb(walk: [Step]) {
  claim if walk.sum(step => step.rise) == 0 and walk.any(step => step.rise > 0) {
    walk.sum(step => step.extra()) > 0
  }

  each_climbing_step_wastes_energy(walk)
}

proof fn each_climbing_step_wastes_energy(walk: [Step]) {
  claim walk.sum(step => step.extra())
    >= walk.sum(step => step.rise) + walk.count(step => step.rise > 0)

  if walk.size > 0 { each_climbing_step_wastes_energy(walk[..walk.size - 1]) }
}

expect step_cost(0, 0) == 1300
expect step_cost(200, full_width) == 1600
expect step_cost(-200, full_width) == 600
expect step_cost(-200, 120) == 950
