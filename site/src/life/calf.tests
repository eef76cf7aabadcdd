import ../rules/slopes { ramp }

const start = Place { x: 50_000, y: 35_000 }

test "a calf walks in its mother's footprints, three steps behind" {
  var ground = Ground(ramp(550)), family = Family.with_calf(start, 350, 220), calf = Calf(start)
  for _ in 0..10 {
    _ = family.step(:adult, 2, edit ground)
    for _ in 0..10 { calf.follow(edit family, edit ground, :upright, 4, 0.03) }
  }

  expect family.calf?.place == Place { x: 50_000 + 7 * 966, y: 35_000 + 7 * 259 }
}

test "a calf that has lost her footprints finds its own way to her" {
  var ground = Ground(ramp(550)), family = Family.with_calf(start, 350, 220), calf = Calf(start)
  for heading in [2, 22] {
    for _ in 0..25 { _ = family.step(:adult, heading, edit ground) }
  }

  calf.follow(edit family, edit ground, :upright, 4, 0.03)
  expect calf.is_lost()
  for _ in 0..600 { calf.follow(edit family, edit ground, :upright, 4, 0.03) }
  expect family.calf is some(found) and found.place.meters_to(family.adult.place) <= 2.0
}

test "a calf that has fallen a little behind catches up" {
  var ground = Ground(ramp(550)), family = Family.with_calf(start, 350, 220), calf = Calf(start)
  _ = family.step(:adult, 0, edit ground)
  for _ in 0..10 {
    _ = family.step(:adult, 0, edit ground)
    for _ in 0..10 { calf.follow(edit family, edit ground, :upright, 4, 0.03) }
  }

  expect family.calf?.place == Place { ..start, x: family.adult.place.x - 3000 }
}
