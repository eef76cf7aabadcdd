// The mountains that tests start from, and the ways that they let time pass.
import bytes
import shading { vec2 }
import ../diary/diary { Diary }
import ../life/pasture { Pasture, VicunaId }
import ../life/vicuna { Vicuna }
import ../rules/grid { Place }
import ./pixels { in_window }

// The first mountain, at a time of its first day. It's a little way to the next tick, as a page is.
pub fn first_mountain(time: F32) -> Diary {
  var diary = Diary.of_new_mountain(3)
  diary.pass(time - 14 + 0.01)
  diary
}

// At 46 seconds on the first mountain, he's grazing 101 m across and 62 m from the back.
pub const bachelor_id = VicunaId { herd: 3, rank: 4 }

pub fn bachelor(pasture: Pasture) -> read Vicuna { pasture.vicuna(bachelor_id) }

// At the same time, she's grazing with her calf beside the leftmost pool.
pub const mother_id = VicunaId { herd: 0, rank: 3 }

// These are in the valley. The bachelor can reach the first in one call, but not the second.
pub const near_spot = Place { x: 111_000, y: 69_000 }
pub const far_spot = Place { x: 1000, y: 70_000 }

pub fn call_the_bachelor(edit diary: Diary, spot: Place) {
  diary.call(bachelor_id, spot)
  diary.end_change()
}

// It's day 3, and a gully was dug this morning.
pub fn three_pages(seed: u16) -> Diary {
  var diary = Diary.of_new_mountain(seed)
  diary.pass(240)
  diary.sculpt(:lower, vec2(64, 40), 3)
  diary.end_change()
  diary.pass(1.01)
  diary
}

// It's 34 seconds into day 3, and a ridge was raised on day 2.
pub fn with_a_ridge() -> Diary {
  var diary = Diary.of_new_mountain(3)
  diary.pass(120)
  for x in 30..100 { diary.sculpt(:raise, vec2(F32(x), 36), 1) }
  diary.end_change()
  diary.pass(140)
  diary
}

// Four strokes of Raise were drawn across the whole face, just after sunrise on day 3.
pub fn ridged(until_day: Int) -> Diary {
  var world = in_window(Diary.of_new_mountain(3))
  while world.diary.present.days < 3 { world.step(1) }
  for _ in 0..4 {
    world.obey(:press(vec2(0, 0.6)), :raise)
    for k in 1..=20 {
      world.obey(:point(vec2(F32(k) / 20, 0.6)), :raise)
      world.step(0.05, pace: :paused)
    }

    world.obey(:release, :raise)
  }

  while world.diary.present.days < until_day { world.step(1) }
  world.diary
}

pub fn tick(edit pasture: Pasture) { _ = pasture.pass(0.04) }

// It stops at the tick that's nearest to that time of today.
pub fn pass_to_time(edit pasture: Pasture, time: F32) {
  while pasture.time < time - 0.02 { tick(edit pasture) }
}

// It stops within a frame of that day's sunrise.
pub fn pass_to_day(edit diary: Diary, day: Int, frame: F32 = 1) {
  while diary.present.days < day { diary.pass(frame) }
}

// Comparing here keeps two whole mountains out of a failure's report.
pub fn are_the_same(a: Pasture, b: Pasture) -> Bool {
  a.ground == b.ground and bytes.encode(a) == bytes.encode(b)
}
