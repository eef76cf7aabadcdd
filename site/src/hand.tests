import shading { vec2 }
import ./picture/animals { painted }

// How far across the map the middle of its ring is. It's not a number if there's no ring.
fn Hand.ring_x(self, pasture: Pasture, lens: Lens) -> F32 {
  lines = @lines(none, pasture, lens)
  lines.sum(line => line.from.x) / F32(lines.size)
}

test "a press on any part of an animal, as it's painted, takes it, and the ring and a tap agree" {
  set_time_limit(120s)
  var diary = Diary.of_new_mountain(each(3, 8))
  diary.pass(each(0.01, 16.02, 32, 50.03, 75, 95))
  if each(true, false) {
    for k in 0..4 {
      diary.move_spring(k, place_at(diary.present.herds[k].members[1].gait.at + vec2(2.5, -1)))
    }
  }

  (pasture, lens) = (diary.present, Lens(16.0 / 9))
  pools = pasture.springs.map(spring => lens.standing(pasture.ground.soil, in_meters(spring)))
  points = painted(pasture, lens)
  expect points.size > 500
  for (point, herd, rank) in points {
    var hand = Hand()
    hand.point(lens.to_window(point))
    ring_x = hand.ring_x(pasture, lens)
    hand.press(none, pasture, lens)
    to_pool = pools.map(pool => (pool - point).length()).min() else panic("there are four")
    if to_pool < 1.999 {
      expect hand.grip is :pressed_spring(k) and (ring_x - pools[k].x).abs() < 0.01
    } else if not pasture.herds[herd].can_call(rank) {
      expect hand.grip is not :pressed_animal(_)
    } else if to_pool > 2.001 {
      expect hand.grip is :pressed_animal(taken) and (taken.herd, taken.rank) == (herd, rank)
      expect (ring_x - pasture.herds[herd].members[rank].gait.at.x).abs() < 0.01
    }

    tapped = watching.pick(lens.to_window(point), pasture, lens)
    expect (tapped?.herd, tapped?.rank) == (some(herd), some(rank))
  }
}

test "the ring stays on what's pressed, though an animal walks out from under the pointer" {
  var diary = Diary.of_new_mountain(3), hand = Hand()
  (lens, at) = (Lens(16.0 / 9), diary.present.herds[3].members[0].gait.at)
  hand.point(lens.to_window(lens.standing(diary.present.ground.soil, at) - vec2(0, 1.5)))
  hand.press(none, diary.present, lens)
  diary.pass(3)
  expect hand.grip is :pressed_animal(subject)
    and (hand.ring_x(diary.present, lens) - subject.at(diary.present).x).abs() < 0.01
}
