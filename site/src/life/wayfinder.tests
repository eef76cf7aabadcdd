import ../rules/grid { Place }
import ../rules/slopes { ramp }
import ./mountain

const top = Place { x: 64_000, y: 15_000 }
const foot = Place { x: 64_000, y: 60_000 }

// Walks a lone animal from the top to the foot, and gives its tally and the energy that it spent.
fn walk_down(edit ground: Ground, limit: Limit) -> (Tally, Int) {
  var family = Family.alone(top, limit), wayfinder = Wayfinder(), trip = Trip(top, foot, 8.0)
  for _ in 0..600 {
    if family.adult.place.meters_to(foot) < 3.0 { return (wayfinder.tally, family.adult.spent) }
    wayfinder.lead(edit family, :adult, edit ground, edit trip)
  }

  panic("it never arrived")
}

fn tally_on(grade: Int, limit: Limit) -> Tally {
  var ground = Ground(ramp(grade))
  walk_down(edit ground, limit).0
}

test "an easy slope is walked straight down" {
  tally = tally_on(100, 350)
  expect tally.hairpins == 0 and tally.meters <= 46
}

test "a steep slope is walked in zigzags, and a lower limit makes more of them" {
  (bold, careful) = (tally_on(550, 350), tally_on(550, 220))
  expect bold.hairpins >= 2
  expect careful.hairpins > bold.hairpins and careful.meters > bold.meters
  expect careful.percent_grade() <= 22 < bold.percent_grade() <= 35
}

test "those who come behind spend less energy" {
  var ground = Ground(ramp(550))
  costs = List.filled_by(20, _ => walk_down(edit ground, 350).1)
  expect costs[19] < costs[0] * 2 / 3
}

test "an animal finds its way round a wall that's far wider than it can see" {
  var ground = Ground(ramp(100))
  for cell in 0..grid.cell_count {
    at = mountain.center_of(cell)
    if 40 < at.x < 88 and 35 < at.y < 39 { ground.reshape(cell, 20_000) }
  }

  expect walk_down(edit ground, 350).0.meters > 60
}
