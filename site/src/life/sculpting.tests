import ../rules/family { feel }
import ../rules/slopes { ramp }

const center = vec2(60, 35)

fn height_after(strokes: [(Brush, F32)], at: Vec2) -> Int {
  var ground = Ground(ramp(400))
  for (brush, amount) in strokes { dab(edit ground, brush, center, amount) }
  ground.soil.height_at(place_at(at)) - ramp(400).height_at(place_at(at))
}

test "the brush raises or lowers what's under it, and nothing else" {
  expect 900 < height_after([(:raise, 1)], center) <= 1000
  expect -1000 <= height_after([(:lower, 1)], center) < -900
  expect height_after([(:raise, 5)], center + vec2(6.5, 6.5)) == 0
}

test "smoothing takes the top off a hill" {
  expect height_after([(:raise, 3), (:smooth, 15)], center)
    < height_after([(:raise, 3)], center) / 2
}

test "a calf can step off any part of a hill or a pit, however long the brush is held" {
  var ground = Ground(ramp(400))
  dab(edit ground, each(Brush.raise, Brush.lower), center, each(3, 10, 100))
  for cell in cells_under(center) {
    place = place_at(center_of(cell))
    expect List
      .filled_by(48, heading => feel(ground, place, heading, 245))
      .any(step => step is not none)
  }
}

test "the brush can hang over the edge of the map" {
  var ground = Ground(ramp(400))
  dab(edit ground, :raise, each(vec2(0, 0), vec2(128, 72), vec2(-3, 30)), 1)
  expect ground.soil.supply > ramp(400).supply
}

test "a meter of new ground buries a trail, however many frames it takes to raise" {
  var ground = Ground(ramp(400))
  trail = place_at(center + vec2(6.5, 0))
  for _ in 0..20 { ground.tread(trail.cell(), 0, false) }
  (before, frames) = (ground.soil.height_at(trail), each(60, 480))
  for _ in 0..frames { dab(edit ground, :raise, center, 7 / F32(frames)) }
  expect ground.soil.height_at(trail) > before + meter
  expect ground.footing(trail, 0) == 0
}
