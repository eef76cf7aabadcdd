import random
import shading { Vec2, direction, vec2 }
import ../rules/grid { cell_count }
import ../rules/slopes { ramp }
import ../testing/scenes {
  are_the_same, bachelor, bachelor_id, far_spot, first_mountain, mother_id, near_spot, pass_to_time,
  tick,
}
import ./mountain { center_of, in_meters, place_at }
import ./pasture { Pasture, VicunaId }
import ./vicuna { Activity, Vicuna }

// How one animal is at each tick, up to the one at which its call ends.
fn follow_call(edit pasture: Pasture, id: VicunaId) -> List<Vicuna> {
  var seen: List<Vicuna> = [pasture.vicuna(id)]
  while pasture.vicuna(id).call is not none {
    tick(edit pasture)
    seen.push(pasture.vicuna(id))
  }

  seen
}

fn place_of(animal: Vicuna) -> Place { animal.family.adult.place }

// The farthest that it was from the straight line between its start and a spot.
fn widest_drift(seen: [Vicuna], spot: Place) -> F32 {
  start = in_meters(place_of(seen[0]))
  across = (in_meters(spot) - start).normalize_or_zero().perpendicular()
  seen.map(animal => (in_meters(place_of(animal)) - start).dot(across).abs()).max() else 0
}

test "the bachelor walks straight to a spot nearby, and is home that night" {
  var pasture = first_mountain(46).present
  before = copy bachelor(pasture)
  expect (before.gait.at - vec2(101, 62)).length() < 1 and before.activity == :grazing
  pasture.call(bachelor_id, near_spot)
  expect pasture.called_spots() == [near_spot] and bachelor(pasture).gait == before.gait

  seen = follow_call(edit pasture, bachelor_id)
  expect pasture.time < 51 and widest_drift(seen, near_spot) < 0.1
  expect place_of(bachelor(pasture)).meters_to(near_spot) <= 1.0
  expect pasture.ground.ledges[place_of(bachelor(pasture)).cell()].width > 0
  expect bachelor(pasture).family.adult.spent > before.family.adult.spent + 11 * 800

  pass_to_time(edit pasture, 119)
  expect bachelor(pasture).is_home
  expect pasture.pass(2)[0].yesterday?.is_changed == true
}

test "a far call ends after 15 seconds of steady walking, and the bachelor turns for home" {
  var pasture = first_mountain(46).present
  pasture.call(bachelor_id, far_spot)
  seen = follow_call(edit pasture, bachelor_id)
  expect seen.size == 1 + 15 * 25 and widest_drift(seen, far_spot) < 0.2
  expect seen[..seen.size - 1].all(animal => animal.posture() == :upright)
  expect 65 < bachelor(pasture).gait.walked - seen[0].gait.walked < 66.01

  left_at = place_of(bachelor(pasture))
  expect left_at.meters_to(far_spot) > 30.0
  pass_to_time(edit pasture, 62)
  expect bachelor(pasture).activity == :going_home

  // He has to eat back what the call cost him before he gets far.
  pass_to_time(edit pasture, 80)
  bed = pasture.herds[3].bed()
  expect place_of(bachelor(pasture)).meters_to(bed) < left_at.meters_to(bed) - 10.0
}

test "on easy ground a call is walked straight, whichever way it points, even into a corner" {
  set_time_limit(120s)
  grazing = first_mountain(46).present
  for spot in [(127_999, 71_999), (101_200, 71_999), (50_000, 65_000), (45_000, 71_999)] {
    var pasture = copy grazing
    pasture.call(bachelor_id, Place { x: spot.0, y: spot.1 })
    expect widest_drift(follow_call(edit pasture, bachelor_id), Place { x: spot.0, y: spot.1 })
      < 0.3
    expect place_of(bachelor(pasture)).meters_to(Place { x: spot.0, y: spot.1 }) <= 1.0
  }
}

test "several animals each walk to their latest call, and a calf follows its mother" {
  var pasture = first_mountain(46).present
  meadow = Place { x: 33_000, y: 69_000 }
  pasture.call(bachelor_id, far_spot)
  pasture.call(mother_id, meadow)
  pass_to_time(edit pasture, 47)
  pasture.call(bachelor_id, near_spot)
  expect pasture.called_spots() == [meadow, near_spot]

  mother = follow_call(edit pasture, mother_id).last() else panic("she was seen")
  expect place_of(mother).meters_to(meadow) <= 1.0
  expect mother.family.calf is some(calf) and calf.place.meters_to(meadow) < 5.0
  _ = follow_call(edit pasture, bachelor_id)
  expect place_of(bachelor(pasture)).meters_to(near_spot) <= 1.0
}

test "a new call has its own 15 seconds, and outlasts a move of the spring" {
  var pasture = first_mountain(46).present
  pasture.call(bachelor_id, far_spot)
  pass_to_time(edit pasture, 50)
  pasture.call(bachelor_id, far_spot)
  pasture.move_spring(3, near_spot)
  expect follow_call(edit pasture, bachelor_id).size == 1 + 15 * 25
}

test "a sleeping animal can't be called" {
  var pasture = first_mountain(110).present
  before = copy pasture
  pasture.call(bachelor_id, near_spot)
  expect are_the_same(pasture, before)
}

// The bachelor is called across the valley just before he gets to water, and passes the spring.
test "a called animal doesn't drink as it passes, and its steps count in its route" {
  var pasture = first_mountain(14).present
  while place_of(bachelor(pasture)).meters_to(pasture.springs[3]) > 4.6 { tick(edit pasture) }
  start = in_meters(place_of(bachelor(pasture)))
  beyond = place_at(start.mix(in_meters(pasture.springs[3]), 3.2))
  pasture.call(bachelor_id, beyond)
  seen = follow_call(edit pasture, bachelor_id)
  expect seen.any(animal => place_of(animal).meters_to(pasture.springs[3]) < 1.0)
  expect seen.all(animal => not animal.has_drunk)

  var steps = 0
  for k in 1..seen.size {
    if place_of(seen[k]) != place_of(seen[k - 1]) { steps += 1 }
  }

  expect steps > 12
  while not bachelor(pasture).has_drunk {
    stood = place_of(bachelor(pasture))
    tick(edit pasture)
    if not bachelor(pasture).has_drunk and place_of(bachelor(pasture)) != stood { steps += 1 }
  }

  expect bachelor(pasture).last_descent?.meters == seen[0].wayfinder.tally.meters + steps
}

// Calls the bachelor up and down the valley, so that he never arrives and is out late.
fn keep_out_until(edit pasture: Pasture, time: F32) {
  while pasture.time < time {
    is_on_the_right = place_of(bachelor(pasture)).x > 64_000
    pasture.call(bachelor_id, Place { x: if is_on_the_right { 1000 } else { 127_000 }, y: 69_000 })
    pass_to_time(edit pasture, min(pasture.time + 5, time + 0.04))
  }
}

test "a call ends when stragglers lie down, and the next day is an ordinary one" {
  set_time_limit(120s)
  var pasture = first_mountain(46).present
  keep_out_until(edit pasture, 113)
  expect bachelor(pasture).call is not none
  _ = follow_call(edit pasture, bachelor_id)
  expect 114 <= pasture.time < 114.05

  lay_at = place_of(bachelor(pasture))
  pasture.call(bachelor_id, near_spot)
  expect pasture.called_spots().is_empty()
  pass_to_time(edit pasture, 119)
  expect bachelor(pasture).activity == :sleeping and place_of(bachelor(pasture)) == lay_at
  expect pasture.pass(2)[0].yesterday?.bachelors.benighted == 1
  pass_to_time(edit pasture, day.last_drink)
  expect bachelor(pasture).has_drunk
}

test "a call up the face goes straight as far as it can, and then in zigzags" {
  (id, spot) = each(
    (bachelor_id, Place { x: 101_000, y: 40_000 }),
    (mother_id, Place { x: 25_000, y: 45_000 }),
  )
  var pasture = first_mountain(46).present
  pasture.call(id, spot)
  seen = follow_call(edit pasture, id)
  turned_at = seen.find_where(animal => animal.call?.detour is not none) else panic("it's steep")
  foot = place_of(seen[turned_at - 1])
  onward = place_at(in_meters(foot) + (in_meters(spot) - in_meters(foot)).normalize_or_zero())
  expect first_mountain(46).present.ground.rise(foot, onward) > seen[0].family.limit()
  expect foot.y < place_of(seen[0]).y - 1500 and widest_drift(seen[..turned_at], spot) <= 0.7
  expect widest_drift(seen, spot) > 2 and seen[seen.size - 2].call?.detour is none
  expect place_of(seen[seen.size - 1]).meters_to(spot) <= 1.0
}

test "a called animal gets round a sheer tower, but never onto it" {
  (spot, arrives) =
    each((Place { x: 75_000, y: 35_000 }, true), (Place { x: 60_000, y: 35_000 }, false))
  var ground = Ground(ramp(100)), family = Family.alone(Place { x: 45_000, y: 35_000 }, 380)
  for cell in 0..cell_count {
    if (center_of(cell) - vec2(60, 35)).length() < 5 { ground.reshape(cell, 20_000) }
  }

  // This is as many steps as a call has time for.
  var call = Call(family.adult.place, spot, 0), wayfinder = Wayfinder()
  for _ in 0..66 {
    if not call.is_answered_at(family.adult.place) {
      call.lead(edit wayfinder, edit family, edit ground)
    }

    expect ground.soil.height_at(family.adult.place) < 6000
  }

  expect call.is_answered_at(family.adult.place) == arrives
}

test "on an untouched mountain, everyone gets to a spot 12 meters off in any direction" {
  set_time_limit(120s)
  var pasture = first_mountain(each(18, 46)).present
  var rng = random.new(each(1, 2))
  var spots = Map<VicunaId, Place>()
  for id in pasture.ids() {
    spots[id] = place_at(pasture.vicuna(id).gait.at + direction(F32(rng.float()) * 6.3) * 12)
    pasture.call(id, spots[id])
  }

  expect pasture.called_spots().size == 20
  while not pasture.called_spots().is_empty() {
    tick(edit pasture)
    spots.retain((id, spot) => place_of(pasture.vicuna(id)).meters_to(spot) > 1.0)
  }

  expect spots.is_empty()
}

test "a save is refused if its call was made later, or should have ended" {
  var pasture = first_mountain(46).present
  pasture.call(bachelor_id, far_spot)
  call = bachelor(pasture).call else panic("he was called")
  are_refused = [call.made_at, 32, 31, 47, F32(0) / 0].map(made_at => {
    forged =
      bytes.encode(pasture).replace(bytes.encode(call), bytes.encode(Call { ..call, made_at }))
    Pasture.read(forged) is none
  })

  expect are_refused == [false, false, true, true, true]
}

test "whichever byte of a call is changed, the mountain is refused or else the call ends in time" {
  set_time_limit(120s)
  var pasture = first_mountain(46).present, rng = random.new(1), opened = 0
  pasture.call(bachelor_id, Place { x: 101_000, y: 5000 })
  pass_to_time(edit pasture, 60)
  call = bachelor(pasture).call else panic("he's still on his way")
  (whole, honest) = (bytes.encode(pasture), bytes.encode(call))
  start = whole.find_bytes(honest) else panic("the call is in there")
  for at in start..start + min(honest.size, 80) {
    var changed = copy whole
    changed[at] = u8(rng.below(256))
    var restored = Pasture.read(changed) else continue
    expect follow_call(edit restored, bachelor_id).size <= 1 + 15 * 25
    opened += 1
  }

  expect call.detour is not none and opened > 5
}

test "after a day of calls to anywhere, everyone is asleep by sunrise, and drinks the next day" {
  set_time_limit(120s)
  seed: u16 = each(1, 2)
  var pasture = Pasture(seed), rng = random.new(seed)
  for second in 1..119 {
    pass_to_time(edit pasture, F32(second))
    for herd in 0..4 {
      spot = Place { x: rng.below(128_000), y: rng.below(72_000) }
      pasture.call(VicunaId { herd, rank: rng.below(pasture.herds[herd].members.size) }, spot)
    }
  }

  sunrise = pasture.pass(3)[0]
  expect sunrise.called_spots().is_empty()
  expect sunrise.herds.all(herd => herd.members.all(member => member.activity == :sleeping))
  pass_to_time(edit pasture, day.last_step)
  expect pasture.herds.all(herd => herd.members.all(member => member.has_drunk))
}
