import ./slopes { ramp }

const middle = 70 * columns + 100

test "soil that's cut lands in the next cell down the slope" {
  var soil = ramp(600)
  expect soil.spill(middle, 7) == 7
  expect soil.heights[middle] == 22_200 - 7
  expect soil.heights[middle + columns] == 21_900 + 7
}

test "a cut stops once it's level with its spoil" {
  var soil = ramp(600)
  expect soil.spill(middle, 5000) == 150
}

test "nothing is cut from level ground, or pushed off the map" {
  var level = ramp(0), sloping = ramp(600)
  expect level.spill(middle, 7) == 0
  expect sloping.spill(cell_count - 1, 7) == 0
}

test "heights are blended between cells" {
  var soil = ramp(0)
  soil.reshape(columns + 1, 1000)
  expect soil.height_at(Place { x: 500, y: 500 }) == 1000
  expect soil.height_at(Place { x: 100, y: 500 }) == 200
  expect soil.height_at(Place { x: 750, y: 900 }) == 100
  expect soil.supply == 1000
}

test "a tilted plane has its true height everywhere" (places: [Place; 8]) {
  soil = Soil(cell => cell % columns * 70 + cell / columns * 230)
  for place in places {
    expect soil.height_at(place) == (place.x * 70 + place.y * 230) / 500
  }

  expect soil.height_at(Place { x: 127_999, y: 71_999 }) == 51_039
}
