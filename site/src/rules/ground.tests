import ./slopes { ramp }

const place = Place { x: 50_000, y: 35_000 }

test "a hoof cuts a ledge, and leaves the soil just below it" {
  var ground = Ground(ramp(600))
  ground.tread(place.cell(), 3, false)
  expect ground.soil_cut == 2
  expect ground.soil.height_at(place) == 22_200 - 2
  expect ground.soil.height_at(Place { ..place, y: 35_500 }) == 21_900 + 2
}

test "a ledge gives footing both ways along its slant, and none across it" {
  var ground = Ground(ramp(600))
  for _ in 0..5 { ground.tread(place.cell(), 3, false) }
  expect [3, 27, 6, 21, 12].map(heading => ground.footing(place, heading)) == [60, 60, 30, 0, 0]
}

test "a finished ledge is cut no deeper" {
  var ground = Ground(ramp(600))
  for _ in 0..500 { ground.tread(place.cell(), 3, false) }
  expect ground.soil_cut == 40
}

test "a ledge is lost to the weather, or under a new ridge" {
  var weathered = Ground(ramp(600)), buried = Ground(ramp(600))
  weathered.tread(place.cell(), 3, false)
  buried.tread(place.cell(), 3, false)
  for _ in 0..12 { weathered.weather(place.cell()) }
  buried.reshape(place.cell(), 23_000)
  expect weathered.footing(place, 3) == 0 and buried.footing(place, 3) == 0
}

test "the weather crumbles a bump onto the ground below, and leaves an even slope alone" {
  var ground = Ground(ramp(600))
  ground.weather(place.cell())
  expect ground.soil == ramp(600)
  ground.reshape(place.cell(), 22_300)
  ground.weather(place.cell())
  expect ground.soil.height_at(place) == 22_300 - 6
  expect ground.soil.height_at(Place { ..place, y: 35_500 }) == 21_900 + 6
}
