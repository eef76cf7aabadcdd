// Mountains that are written as bytes and read back, or are tampered with on the way.
import bytes
import random
import shading { vec2 }
import ../testing/scenes { are_the_same }
import ./mountain { place_at }
import ./pasture { Pasture, VicunaId }
import ./sculpting { Brush }

test "a mountain that's read back every second of a hard day lives just as one that isn't" {
  set_time_limit(8m)
  (seed, has_calls) = each((u16(1), false), (u16(2), false), (u16(1), true))
  var kept = Pasture(seed), rng = random.new(seed), has_lost_a_calf = false
  for x in 10..120 { kept.sculpt(:raise, vec2(F32(x), 38), 1) }

  var restored = copy kept
  for second in 0..130 {
    (brush, near) = (Brush.all[rng.below(3)], kept.herds[0].members[rng.below(4)].gait.at + 3)
    kept.sculpt(brush, near, 3)
    restored.sculpt(brush, near, 3)
    if second == 30 {
      kept.move_spring(1, place_at(near))
      restored.move_spring(1, place_at(near))
    }

    if has_calls {
      id = VicunaId { herd: rng.below(4), rank: rng.below(4) }
      kept.call(id, place_at(near))
      restored.call(id, place_at(near))
    }

    restored = Pasture.read(bytes.encode(restored)) else panic("a sound mountain was refused")
    if kept.herds[0].members.any(member => member.is_waiting()) { has_lost_a_calf = true }
    _ = kept.pass(1.01)
    _ = restored.pass(1.01)
    expect are_the_same(kept, restored)
  }

  expect kept.days == 2 and has_lost_a_calf
}

pub type Fault = off_the_map | drawn_off_the_map | no_springs | bold_calf | extra_soil | late_hour

// A mountain's bytes, with one value changed so that it breaks a rule.
pub fn forged(pasture: Pasture, fault: Fault) -> List<u8> {
  mother = pasture.herds[2].members[0]
  (family, whole) = (bytes.encode(mother.family), bytes.encode(pasture))
  (honest, forgery) = match fault {
    :off_the_map =>
      (family, family.replace(bytes.encode(mother.family.adult.place.x), bytes.encode(128_000)))
    :drawn_off_the_map => (bytes.encode(mother.gait.at.x), bytes.encode(F32(-50)))
    :no_springs => (springs_of(pasture), bytes.encode(List<Text>()))
    :bold_calf => (
      family,
      family.replace(
        bytes.encode(Int(mother.family.limit())),
        bytes.encode(mother.family.adult.limit + 1),
      ),
    )
    :extra_soil =>
      (bytes.encode(pasture.ground.soil.supply), bytes.encode(pasture.ground.soil.supply - 1))
    :late_hour => (bytes.encode(pasture.time), bytes.encode(F32(1e9)))
  }

  expect whole.contains(honest) and forgery != honest
  whole.replace(honest, forgery)
}

data Spring is bytes.Bytes { x: Int, y: Int }

fn springs_of(pasture: Pasture) -> List<u8> {
  bytes.encode(pasture.springs.map(place => Spring { x: place.x, y: place.y }))
}

test "a mountain that breaks a rule is refused" {
  pasture = Pasture.opening(3)
  saves = [bytes.encode(pasture), forged(pasture, Fault.all[each(0..6)])]
  are_refused = saves.map(saved => Pasture.read(saved) is none)
  expect are_refused == [false, true]
}

test "whichever byte of a herd is changed, the mountain is refused or else carries on" {
  set_time_limit(8m)
  pasture = Pasture.opening(3)
  var rng = random.new(1), refused = 0
  (whole, herd) = (bytes.encode(pasture), bytes.encode(pasture.herds[0].members))
  start = whole.find_bytes(herd) else panic("the herd is in there")
  for at in start..start + herd.size {
    var changed = copy whole
    changed[at] = u8(rng.below(256))
    var restored = Pasture.read(changed) else {
      refused += 1
      continue
    }

    _ = restored.pass(0.3)
    expect restored.ground.soil.heights.sum() == pasture.ground.soil.supply
  }

  expect herd.size / 2 < refused < herd.size
}
