import shading { vec2 }
import ../testing/scenes { pass_to_time }
import ./wayfinder { Tally }

test "every animal drinks each day, and sleeps on high ground with its calf" {
  set_time_limit(120s)
  var pasture = Pasture(each(1, 2, 3, 4))
  for _ in 0..2 {
    pass_to_time(edit pasture, day.last_step - 1)
    for herd in pasture.herds {
      for member in herd.members {
        expect member.has_drunk and member.activity == :sleeping
        expect pasture.ground.soil.height_at(member.family.adult.place) > 25 * meter
        if member.calf is some(calf) { expect (calf.gait.at - member.gait.at).length() < 5 }
      }
    }

    _ = pasture.pass(10)
  }
}

fn mean_hairpins(tallies: [Tally]) -> F64 {
  F64(tallies.sum(tally => tally.hairpins)) / F64(tallies.size)
}

test "mothers take longer and gentler routes than bachelors, with more hairpins" {
  set_time_limit(120s)
  var pasture = Pasture(each(1, 2, 3))
  _ = pasture.pass(day.length + day.last_drink)
  routes = pasture.herds.map(herd => herd.members.filter_map(member => member.last_descent))
  expect routes.map(tallies => tallies.size) == [4, 6, 4, 6]
  for mother in routes[0] + routes[2] {
    for bachelor in routes[1] + routes[3] {
      expect mother.percent_grade() < bachelor.percent_grade()
      expect mother.meters > bachelor.meters
    }
  }

  expect mean_hairpins(routes[0] + routes[2]) > mean_hairpins(routes[1] + routes[3])
}

test "a day of hooves and weather moves soil, and loses none" {
  var pasture = Pasture(1)
  before = pasture.ground.soil.heights.sum()
  _ = pasture.pass(day.length)
  expect pasture.ground.soil_cut > 10_000
  expect pasture.ground.soil.heights.sum() == before
}

test "a herd goes after its spring when that's moved" {
  var pasture = Pasture(1)
  moved = Place { x: 120_000, y: 40_000 }
  _ = pasture.pass(20)
  pasture.move_spring(3, moved)
  pass_to_time(edit pasture, day.turning_home)
  for member in pasture.herds[3].members {
    expect member.has_drunk and member.family.adult.place.meters_to(moved) < 10.0
  }
}

test "every animal still gets to water when a ridge is raised across its way" {
  set_time_limit(120s)
  var pasture = Pasture(each(1, 2, 3))
  _ = pasture.pass(15)
  for _ in 0..2 {
    for x in 35..100 { pasture.sculpt(:raise, vec2(F32(x), 38), 0.4) }
  }

  _ = pasture.pass(day.length)
  pass_to_time(edit pasture, day.last_drink)
  expect pasture.herds.all(herd => herd.members.all(member => member.has_drunk))
}

test "a herd moves its bed when the old one is dug away" {
  var pasture = Pasture(1)
  old_bed = pasture.herds[1].bed()
  pasture.sculpt(:lower, mountain.in_meters(old_bed), 6)
  pass_to_time(edit pasture, day.turning_home + 1)
  expect pasture.ground.rise(old_bed, pasture.herds[1].bed()) > 2 * meter
}

test "a herd strings out along its way" {
  var pasture = Pasture(1), overlaps = 0
  _ = pasture.pass(12)
  for _ in 0..100 {
    _ = pasture.pass(0.2)
    walking = pasture.herds[0].members.filter(
      member => member.is_traveling() and member.gait.striding > 0.9
    )
    for rank, member in walking {
      overlaps += walking[..rank].count(elder => (elder.gait.at - member.gait.at).length() < 1)
    }
  }

  expect overlaps <= 2
}

test "a route is measured from bed, even if the spring is nudged on the way" {
  var pasture = Pasture(1)
  _ = pasture.pass(22)
  pasture.move_spring(0, Place { ..pasture.springs[0], y: 63 * meter })
  pass_to_time(edit pasture, day.last_drink)
  expect pasture.herds[0].members.all(member => member.last_descent?.meters is some(100..=170))
}

test "the same sunrise comes at any pace, however uneven the frames are" {
  set_time_limit(120s)
  longest_frame: F32 = each(0.01, 0.3, 1.6)
  var steady = Pasture(1), uneven = Pasture(1), rng = random.new(7), sunrises = List<Pasture>()
  while sunrises.is_empty() { sunrises = uneven.pass(F32(rng.float()) * longest_frame) }
  expect (sunrises[0].days, sunrises[0].time) == (2, 0)
  is_the_same = sunrises[0].ground == steady.pass(day.length + 5)[0].ground
  expect is_the_same
}

test "between ticks, a mother and her calf are drawn moving at an even speed" {
  var pasture = Pasture(1), drawn = List<(Vec2, Vec2)>()
  _ = pasture.pass(5)
  for _ in 0..120 {
    _ = pasture.pass(1.0 / 120)
    (mother, calf) = pasture.herds[0].members[0].gaits(pasture.time, pasture.since_tick)
    drawn.push((mother.at, calf?.at else panic("she has no calf")))
  }

  expect (pasture.time + pasture.since_tick - 6).abs() < 0.001
  for k in 1..drawn.size {
    expect 3 < (drawn[k].0 - drawn[k - 1].0).length() * 120 < 4.41
    expect (drawn[k].1 - drawn[k - 1].1).length() * 120 < 4.85
  }
}
