import ./slopes { ramp }

const start = Place { x: 50_000, y: 35_000 }

// On this ramp, headings 2, 4 and 12 drop by 156, 300 and 600 millimeters.
fn hillside() -> Ground { Ground(ramp(600)) }

test "an animal takes a step that's at its limit, and refuses a steeper one up or down" {
  var ground = hillside(), family = Family.alone(start, 300)
  expect family.step(:adult, 12, edit ground) is none
  expect family.step(:adult, 36, edit ground) is none
  expect family.step(:adult, 4, edit ground) == Step { rise: -300, footing: 0 }
  expect family.adult.place == Place { x: 50_867, y: 35_500 }
  expect family.adult.spent == 1300
}

test "a mother refuses a step that only her calf couldn't take" {
  var ground = hillside(), family = Family.with_calf(start, 450, 200)
  expect family.step(:adult, 4, edit ground) is none
  expect family.step(:adult, 2, edit ground) is not none
}

test "the same step is cheaper for the calf that comes behind" {
  var ground = hillside(), family = Family.with_calf(start, 450, 200)
  first = family.step(:adult, 2, edit ground) else panic("it's within the limit")
  second = family.step(:calf, 2, edit ground) else panic("it's within the limit")
  expect second.cost() < first.cost()
  expect ground.ledges[family.adult.place.cell()].nursery == 100
}

test "nobody walks off the map" {
  var ground = hillside(), family = Family.alone(Place { x: 500, y: 500 }, 300)
  expect family.step(:adult, 24, edit ground) is none
}

test "a step pays for the ledges under its middle and its end, and cuts just those" {
  var ground = hillside(), family = Family.alone(start, 300)
  here = start.cell()
  for cell in [here, here + 1, here + 1, here + 2, here + 2, here + 2] {
    ground.tread(cell, 0, false)
  }

  expect family.step(:adult, 0, edit ground)?.footing == (24 + 36) / 2
  expect ground.ledges[here..here + 4].map(ledge => ledge.width) == [12, 36, 48, 0]
  expect ground.soil.heights[here..here + 4] == [22_198, 22_194, 22_192, 22_200]
}
