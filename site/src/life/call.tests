import shading { Vec2, direction, vec2 }
import ./mountain { in_meters, place_at }
import ./pasture { Pasture }
import ./restoring { are_the_same }
import ./vicuna { Activity, Vicuna }

// These are in the valley. The bachelor can reach the first in one call, but not the second.
pub const near_spot = Place { x: 111_000, y: 69_000 }
pub const far_spot = Place { x: 1000, y: 70_000 }

// The first mountain, at a time of its first day.
pub fn first_mountain(time: F32) -> Pasture {
  var pasture = Pasture(3)
  pasture.advance(14)
  pass_until(edit pasture, time)
  pasture
}

fn tick(edit pasture: Pasture) { _ = pasture.pass(0.04) }

fn pass_until(edit pasture: Pasture, time: F32) {
  while pasture.time < time - 0.02 { tick(edit pasture) }
}

// At 46 seconds, he's grazing 101 m across and 62 m from the back.
pub fn bachelor(pasture: Pasture) -> read Vicuna { pasture.herds[3].members[4] }

pub fn called_spots(pasture: Pasture) -> List<Place> {
  pasture.herds.flat_map(herd => herd.members.filter_map(member => member.call?.spot))
}

// How one animal is at each tick, up to the one at which its call ends.
fn follow_call(edit pasture: Pasture, herd: Int, rank: Int) -> List<Vicuna> {
  var seen: List<Vicuna> = [pasture.herds[herd].members[rank]]
  while pasture.herds[herd].members[rank].call is not none {
    tick(edit pasture)
    seen.push(pasture.herds[herd].members[rank])
  }

  seen
}

fn place_of(animal: Vicuna) -> Place { animal.family.adult.place }

// The farthest that it was from the straight line between its start and a spot.
fn widest_drift(seen: [Vicuna], spot: Place) -> F32 {
  start = in_meters(place_of(seen[0]))
  across = (in_meters(spot) - start).normalize_or_zero().perpendicular()
  seen.map(animal => (in_meters(place_of(animal)) - start).dot(across).abs()).max() else 0
}

test "the bachelor walks straight to a spot nearby, and is home that night" {
  var pasture = first_mountain(46)
  before = copy bachelor(pasture)
  expect (before.gait.at - vec2(101, 62)).length() < 1 and before.activity == :grazing
  pasture.call(3, 4, near_spot)
  expect called_spots(pasture) == [near_spot] and bachelor(pasture).gait == before.gait

  seen = follow_call(edit pasture, 3, 4)
  expect pasture.time < 51 and widest_drift(seen, near_spot) < 0.1
  expect place_of(bachelor(pasture)).meters_to(near_spot) <= 1.0
  expect pasture.ground.ledges[place_of(bachelor(pasture)).cell()].width > 0
  expect bachelor(pasture).family.adult.spent > before.family.adult.spent + 11 * 800

  pass_until(edit pasture, 119)
  expect bachelor(pasture).is_home
  expect pasture.pass(2)[0].yesterday?.is_changed == true
}

test "a far call ends after 15 seconds of steady walking, and the bachelor turns for home" {
  var pasture = first_mountain(46)
  pasture.call(3, 4, far_spot)
  seen = follow_call(edit pasture, 3, 4)
  expect seen.size == 1 + 15 * 25 and widest_drift(seen, far_spot) < 0.2
  expect seen[..seen.size - 1].all(animal => animal.posture() == :upright)
  expect 65 < bachelor(pasture).gait.walked - seen[0].gait.walked < 66.01

  left_at = place_of(bachelor(pasture))
  expect left_at.meters_to(far_spot) > 30.0
  pass_until(edit pasture, 62)
  expect bachelor(pasture).activity == :going_home

  // He has to eat back what the call cost him before he gets far.
  pass_until(edit pasture, 80)
  bed = pasture.herds[3].bed()
  expect place_of(bachelor(pasture)).meters_to(bed) < left_at.meters_to(bed) - 10.0
}

test "on easy ground a call is walked straight, whichever way it points, even into a corner" {
  set_time_limit(120s)
  grazing = first_mountain(46)
  for spot in [(127_999, 71_999), (101_200, 71_999), (50_000, 65_000), (45_000, 71_999)] {
    var pasture = copy grazing
    pasture.call(3, 4, Place { x: spot.0, y: spot.1 })
    expect widest_drift(follow_call(edit pasture, 3, 4), Place { x: spot.0, y: spot.1 }) < 0.3
    expect place_of(bachelor(pasture)).meters_to(Place { x: spot.0, y: spot.1 }) <= 1.0
  }
}

test "several animals each walk to their latest call, and a calf follows its mother" {
  var pasture = first_mountain(46)
  meadow = Place { x: 33_000, y: 69_000 }
  pasture.call(3, 4, far_spot)
  pasture.call(0, 3, meadow)
  pass_until(edit pasture, 47)
  pasture.call(3, 4, near_spot)
  expect called_spots(pasture) == [meadow, near_spot]

  mother = follow_call(edit pasture, 0, 3).last() else panic("she was seen")
  expect place_of(mother).meters_to(meadow) <= 1.0
  expect mother.family.calf is some(calf) and calf.place.meters_to(meadow) < 5.0
  _ = follow_call(edit pasture, 3, 4)
  expect place_of(bachelor(pasture)).meters_to(near_spot) <= 1.0
}

test "a new call has its own 15 seconds, and outlasts a move of the spring" {
  var pasture = first_mountain(46)
  pasture.call(3, 4, far_spot)
  pass_until(edit pasture, 50)
  pasture.call(3, 4, far_spot)
  pasture.move_spring(3, near_spot)
  expect follow_call(edit pasture, 3, 4).size == 1 + 15 * 25
}

test "a sleeping animal can't be called" {
  var pasture = first_mountain(110)
  before = copy pasture
  pasture.call(3, 4, near_spot)
  expect are_the_same(pasture, before)
}

// Calls the bachelor up and down the valley, so that he never arrives and is out late.
fn keep_out_until(edit pasture: Pasture, time: F32) {
  while pasture.time < time {
    is_on_the_right = place_of(bachelor(pasture)).x > 64_000
    pasture.call(3, 4, Place { x: if is_on_the_right { 1000 } else { 127_000 }, y: 69_000 })
    pass_until(edit pasture, min(pasture.time + 5, time + 0.04))
  }
}

test "a call ends when stragglers lie down, and the next day is an ordinary one" {
  set_time_limit(120s)
  var pasture = first_mountain(46)
  keep_out_until(edit pasture, 113)
  expect bachelor(pasture).call is not none
  _ = follow_call(edit pasture, 3, 4)
  expect 114 <= pasture.time < 114.05

  lay_at = place_of(bachelor(pasture))
  pasture.call(3, 4, near_spot)
  expect called_spots(pasture).is_empty()
  pass_until(edit pasture, 119)
  expect bachelor(pasture).activity == :sleeping and place_of(bachelor(pasture)) == lay_at
  expect pasture.pass(2)[0].yesterday?.bachelors.benighted == 1
  pass_until(edit pasture, day.last_drink)
  expect bachelor(pasture).has_drunk
}
