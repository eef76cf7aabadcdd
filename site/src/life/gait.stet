// How an animal carries itself. The rules move it a whole step at once, and this catches up.
import shading { Vec2, mix, sign }
import ../rules/grid { Place }
import ./mountain { in_meters }

// `walked` only swings the legs. It starts over after this far, before it's too large to add to.
const lap_meters: F32 = 4096

pub type Posture = upright | head_down | lying

// `at` and `walked` are in meters. `facing` goes from -1 for left to 1 for right, and the rest go
// from 0 to 1.
pub data Gait {
  at: Vec2,
  walked: F32 = 0,
  facing: F32 = 1,
  striding: F32 = 0,
  stoop: F32 = 0,
  lying: F32 = 0,
}

pub fn Gait.new(place: Place) -> Gait { Gait { at: in_meters(place) } }

// It's never much more than a step behind the animal's place.
pub fn Gait.is_sound(self, place: Place) -> Bool {
  (in_meters(place) - @at).length() < 1.5
    and 0 <= @walked <= lap_meters
    and [@facing, @striding, @stoop, @lying].all(amount => amount.abs() < 1.01)
}

// The next step begins just before this one ends, so that there's no pause between them.
pub fn Gait.has_reached(self, place: Place) -> Bool { (in_meters(place) - @at).length() < 0.25 }

pub fn Gait.follow(edit self, place: Place, posture: Posture, speed: F32, seconds: F32) {
  gap = in_meters(place) - @at
  moved = min(gap.length(), speed * seconds)
  is_moving = moved > 0.001
  @at += gap.normalize_or_zero() * moved
  @walked = (@walked + moved) % lap_meters

  side = if gap.x.abs() > 0.2 { sign(gap.x) } else if @facing < 0 { -1 } else { 1 }
  @facing = mix(@facing, side, min(seconds * 14, 1))
  @striding = eased(@striding, is_moving, seconds * 9)
  @stoop = eased(@stoop, posture == :head_down and not is_moving, seconds * 5)
  @lying = eased(@lying, posture == :lying and not is_moving, seconds * 4)
}

pub fn Gait.after(take self, place: Place, posture: Posture, speed: F32, seconds: F32) -> Gait {
  @follow(place, posture, speed, seconds)
  self
}

pub fn Gait.face(edit self, place: Place) {
  @facing = if in_meters(place).x < @at.x { -1 } else { 1 }
}

fn eased(amount: F32, is_on: Bool, rate: F32) -> F32 {
  mix(amount, if is_on { 1 } else { 0 }, min(rate, 1))
}

test "an animal faces the way that it walks, and lies down once it's there" {
  var gait = Gait(Place { x: 5000, y: 5000 })
  for _ in 0..60 { gait.follow(Place { x: 4000, y: 5000 }, :lying, 4, 1.0 / 30) }
  expect gait.has_reached(Place { x: 4000, y: 5000 })
  expect gait.facing < -0.9 and gait.lying > 0.9
}

test "its legs still swing after it has walked ten thousand kilometers" {
  var gait = Gait(Place { x: 0, y: 0 })
  for lap in 1..=100_000 {
    gait.follow(Place { x: lap % 2 * 100_000, y: 0 }, :upright, 4, 30)
  }

  before = gait.walked
  for _ in 0..15 { gait.follow(Place { x: 1000, y: 0 }, :upright, 4, 1.0 / 60) }
  expect (gait.walked - before - 1).abs() < 0.01
}
