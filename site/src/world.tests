// The world as a whole: its time, and what waits while the diary is open.
import ./testing/pixels { pointer_at }
import ./testing/scenes { are_the_same }
import ./testing/viewer { flick }

// Its coordinates reach a little way outside the window.
data Gesture { tool: Tool, from: (u8, u8), to: (u8, u8), pace: Pace }

fn spot(at: (u8, u8)) -> Vec2 { vec2(F32(at.0), F32(at.1)) / 215 - 0.1 }

test "whatever the viewer does, the herds go on, and time alone makes or loses no soil" (
  seed: u16,
  gestures: [Gesture; 3],
) {
  set_time_limit(120s)
  var world = World(seed)
  world.resize(1.6)
  for gesture in gestures {
    flick(edit world, spot(gesture.from), spot(gesture.to), gesture.tool)
    world.obey(:tap(spot(gesture.to)), gesture.tool)
    soil = world.diary.present.ground.soil.heights.sum()
    world.step(0.1, pace: gesture.pace)
    expect world.diary.present.ground.soil.heights.sum() == soil
  }
}

test "the clouds still drift on a page that has been open for a week" {
  var world = World(1)
  world.step(7 * 24 * 3600, pace: :paused)
  before = world.clock
  for _ in 0..60 { world.step(1.0 / 60, pace: :paused) }
  expect (world.clock - before - 1).abs() < 0.01
}

test "in the diary the lens moves, but time, the tools and Undo do nothing" {
  tool = Tool.all[each(0..4)]
  var world = World(1)
  flick(edit world, vec2(0.4, 0.6), vec2(0.6, 0.6), :raise)

  // The diary is opened in the middle of a stroke.
  world.obey(:press(vec2(0.5, 0.5)), tool)
  world.step(0.1)
  world.obey(:open_diary, tool)
  before = copy world.diary.present

  world.obey(:point(vec2(0.3, 0.5)), tool)
  world.step(1, pace: :fast)
  flick(edit world, vec2(0.4, 0.6), vec2(0.6, 0.6), tool)
  flick(edit world, pointer_at(world, in_meters(before.springs[2])), vec2(0.5, 0.5), tool)
  world.obey(:tap(pointer_at(world, before.herds[2].members[0].gait.at)), tool)
  world.obey(:undo(may_drop_pages: true), tool)
  world.obey(:slide(Slide { from: vec2(0.5, 0.5), to: vec2(0.5, 0.5), scale: 2 }), tool)
  world.obey(:press(vec2(0.5, 0.5)), tool)
  world.obey(:close_diary, tool)
  world.step(1, pace: :paused)
  expect are_the_same(world.diary.present, before)
  expect world.lens.zoom == 2 and world.caption() is none

  world.step(1)
  expect world.diary.present.time > before.time + 0.9
}

test "carrying on closes the diary, with its open page as the present" {
  set_time_limit(120s)
  var world = World(1)
  world.step(15, pace: :fastest)
  world.obey(:carry_on, :raise)
  world.obey(:open_diary, :raise)
  expect world.open_page == 2
  for request in [Request.turn_to(1), :carry_on] { world.obey(request, :raise) }
  expect world.open_page is none and world.diary.pages.size == 2
  expect (world.diary.present.days, world.diary.present.time) == (2, 0)
}
