// What the hand takes hold of, and what it does to the ground and the springs.
import shading { vec2 }
import ./life/mountain { in_meters }
import ./picture/animals { painted }
import ./testing/pixels { in_window, on_spring, pointer_at, window }
import ./testing/viewer { Pointer, Viewer, flick }
import ./world { Tool, World }

// How far across the map the middle of its ring is. It's not a number if there's no ring.
fn Hand.ring_x(self, pasture: Pasture, lens: Lens) -> F32 {
  lines = @lines(none, pasture, lens)
  lines.sum(line => line.from.x) / F32(lines.size)
}

test "a press on any part of an animal, as it's painted, takes it, and the ring and a tap agree" {
  set_time_limit(120s)
  var diary = Diary.of_new_mountain(each(3, 8))
  diary.pass(each(0.01, 16.02, 32, 50.03, 75, 95))
  if each(true, false) {
    for k in 0..4 {
      diary.move_spring(k, place_at(diary.present.herds[k].members[1].gait.at + vec2(2.5, -1)))
    }
  }

  (pasture, lens) = (diary.present, Lens(16.0 / 9))
  pools = pasture.springs.map(spring => lens.standing(pasture.ground.soil, in_meters(spring)))
  points = painted(pasture, lens)
  expect points.size > 500
  for (point, id) in points {
    var hand = Hand()
    hand.point(lens.to_window(point))
    ring_x = hand.ring_x(pasture, lens)
    hand.press(none, pasture, lens)
    to_pool = pools.map(pool => (pool - point).length()).min() else panic("there are four")
    if to_pool < 1.999 {
      expect hand.grip is :pressed(:spring(k)) and (ring_x - pools[k].x).abs() < 0.01
    } else if not pasture.herds[id.herd].can_call(id.rank) {
      expect hand.grip is not :pressed(:animal(_))
    } else if to_pool > 2.001 {
      expect hand.grip is :pressed(:animal(taken)) and taken == id
      expect (ring_x - pasture.vicuna(id).gait.at.x).abs() < 0.01
    }

    expect picking.tapped(lens.to_window(point), pasture, lens) == id
  }
}

test "the ring stays on what's pressed, though an animal walks out from under the pointer" {
  var diary = Diary.of_new_mountain(3), hand = Hand()
  shown = in_window(diary)
  hand.point(pointer_at(shown, diary.present.herds[3].members[0].gait.at, above: 1.5))
  hand.press(none, diary.present, shown.lens)
  diary.pass(3)
  expect hand.grip is :pressed(:animal(id))
    and (hand.ring_x(diary.present, shown.lens) - diary.present.vicuna(id).gait.at.x).abs() < 0.01
}

fn height_at(world: World, at: Vec2) -> Int {
  world.diary.present.ground.soil.height_at(place_at(at))
}

test "a stroke that's over within one frame still shapes the ground all along it" {
  (tool, least, most) = each((Tool.raise, 1500, 2500), (Tool.lower, -2500, -1500))
  var world = World(1)
  before = height_at(world, vec2(60, 35))
  flick(edit world, pointer_at(world, vec2(40, 35)), pointer_at(world, vec2(80, 35)), tool)
  expect least < height_at(world, vec2(60, 35)) - before < most
}

test "a stroke that starts in the sky does nothing" {
  var world = World(1)
  flick(edit world, vec2(0.5, 0.01), vec2(0.6, 0.5), :raise)
  expect world.diary.present.ground == World(1).diary.present.ground
}

test "a spring that's dragged out of the window stays in sight, and the ground is left alone" {
  var world = World(1)
  flick(
    edit world,
    pointer_at(world, in_meters(world.diary.present.springs[0])),
    vec2(-3, 2),
    :raise,
  )
  expect in_meters(world.diary.present.springs[0]) == vec2(4, 68)
  expect world.diary.present.ground == World(1).diary.present.ground
}

test "a drag with the left button or one finger sculpts, and leaves the picture where it is" {
  pointer = each(Pointer.left_button, Pointer.finger)
  var viewer = Viewer(:raise, Diary.of_new_mountain(1), zoom: 2)
  (corner, supply) = (viewer.sees_at(window), viewer.world.diary.present.ground.soil.supply)
  viewer.press(pointer, vec2(400, 300))
  viewer.move(pointer, vec2(520, 260))
  viewer.lift(pointer, vec2(520, 260))
  expect (viewer.sees_at(window) - corner).length() < 0.01
  expect viewer.world.diary.present.ground.soil.supply > supply + 100_000
}

fn soil_raised_by(pointer: Pointer, frames: Int) -> Int {
  var viewer = Viewer(:raise, Diary.of_new_mountain(1), zoom: 2)
  viewer.press(pointer, vec2(400, 300))
  viewer.wait(frames)
  viewer.lift(pointer, vec2(400, 300))
  viewer.world.diary.present.ground.soil.supply - World(1).diary.present.ground.soil.supply
}

test "a lone finger raises about as much as the mouse, however briefly it's held" {
  frames = each(2, 30)
  (by_finger, by_mouse) = (soil_raised_by(:finger, frames), soil_raised_by(:left_button, frames))
  expect (by_finger - by_mouse).abs() < by_mouse / 20
}

// It lands within 64 pixels of a spring, and may wobble by a pixel or two.
data Tap { tool: Tool, pointer: Pointer, offset: (i8, i8), wobble: (i8, i8), is_slow: Bool }

test "only a drag moves a spring" (taps: [Tap; 6]) {
  set_time_limit(120s)
  var viewer = Viewer(:watch, Diary.of_new_mountain(1), zoom: 2)
  springs = viewer.world.diary.present.springs
  for tap in taps {
    viewer.tool = tap.tool
    down = on_spring(viewer.world, 1) + vec2(F32(tap.offset.0), F32(tap.offset.1)) / 2
    up = down + vec2(F32(tap.wobble.0), F32(tap.wobble.1)) / 64
    viewer.press(tap.pointer, down)
    viewer.move(tap.pointer, up)
    if tap.is_slow { viewer.wait(10) }
    viewer.lift(tap.pointer, up)
    expect viewer.world.diary.present.springs == springs
  }
}
