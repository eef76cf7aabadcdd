import ./life/mountain { in_meters, place_at }
import ./life/pasture { Pasture }
import ./picture/animals
import ./testing/pixels { pointer_at }
import ./testing/scenes { are_the_same }

fn World.height_at(self, at: Vec2) -> Int { @diary.present.ground.soil.height_at(place_at(at)) }

fn World.drag(edit self, from: Vec2, to: Vec2, tool: Tool) {
  for request in [Request.press(from), :point(to), :release] { @obey(request, tool) }
}

test "a stroke that's over within one frame still shapes the ground all along it" {
  (tool, least, most) = each((Tool.raise, 1500, 2500), (Tool.lower, -2500, -1500))
  var world = World(1)
  before = world.height_at(vec2(60, 35))
  world.drag(pointer_at(world, vec2(40, 35)), pointer_at(world, vec2(80, 35)), tool)
  expect least < world.height_at(vec2(60, 35)) - before < most
}

test "a stroke that starts in the sky does nothing" {
  var world = World(1)
  world.drag(vec2(0.5, 0.01), vec2(0.6, 0.5), :raise)
  expect world.diary.present.ground == World(1).diary.present.ground
}

test "a spring that's dragged out of the window stays in sight, and the ground is left alone" {
  var world = World(1)
  world.drag(pointer_at(world, in_meters(world.diary.present.springs[0])), vec2(-3, 2), :raise)
  expect in_meters(world.diary.present.springs[0]) == vec2(4, 68)
  expect world.diary.present.ground == World(1).diary.present.ground
}

// Its coordinates reach a little way outside the window.
data Gesture { tool: Tool, from: (u8, u8), to: (u8, u8), pace: Pace }

fn spot(at: (u8, u8)) -> Vec2 { vec2(F32(at.0), F32(at.1)) / 215 - 0.1 }

test "whatever the viewer does, the herds go on, and time alone makes or loses no soil" (
  seed: u16,
  gestures: [Gesture; 3],
) {
  set_time_limit(120s)
  var world = World(seed)
  world.resize(1.6)
  for gesture in gestures {
    world.drag(spot(gesture.from), spot(gesture.to), gesture.tool)
    world.obey(:tap(spot(gesture.to)), gesture.tool)
    soil = world.diary.present.ground.soil.heights.sum()
    world.step(0.1, pace: gesture.pace)
    expect world.diary.present.ground.soil.heights.sum() == soil
  }
}

test "of two springs that are close together, a drag carries the one that it starts on" {
  var world = World(1)
  other = world.diary.present.springs[1]
  beside = in_meters(other) - vec2(0, 3.5)
  world.diary.move_spring(0, place_at(beside))
  world.drag(pointer_at(world, beside), pointer_at(world, vec2(64, 30)), :raise)
  expect (in_meters(world.diary.present.springs[0]) - vec2(64, 30)).length() < 0.2
  expect world.diary.present.springs[1] == other
}

test "a tap on a calf watches its own mother" {
  var world = World(3)
  world.step(2)
  for mother in copy world.diary.present.herds[2].members {
    calf = mother.calf else panic("she has no calf")
    world.obey(:tap(pointer_at(world, calf.gait.at, above: 1)), :watch)
    watched = world.subject?.drawn_at(world.diary.present, world.lens)
    expect watched?.x == mother.gait.at.x
  }
}

test "a tap on any animal in a crowd watches its family" (seed: u16, tenths: u8) {
  set_time_limit(120s)
  var world = World { diary: Diary(Pasture(seed)) }
  world.step(F32(tenths) / 10)
  for member in world.diary.present.herds.flat_map(herd => herd.members) {
    var bodies: List<Vec2> = [pointer_at(world, member.gait.at, above: 1.5)]
    if member.calf is some(calf) { bodies.push(pointer_at(world, calf.gait.at, above: 1)) }
    for body in bodies {
      world.obey(:tap(body), :watch)

      // Another animal may be drawn over that very spot. hand.tests checks which is in front.
      present = world.diary.present
      seen = match animals.drawn_at(world.lens.from_window(body), present, world.lens) {
        some((herd, rank)) => present.herds[herd].members[rank].gait.at
        none => member.gait.at
      }

      expect world.subject?.drawn_at(present, world.lens).x == seen.x
    }
  }
}

test "a drag from any spring in a cluster carries that one alone" (offsets: [(i8, i8); 4]) {
  set_time_limit(120s)
  var world = World { diary: Diary(Pasture(1)) }
  for k, (x, y) in offsets {
    world.diary.move_spring(k, place_at(vec2(64, 50) + vec2(F32(x), F32(y)) / 20))
  }

  // They're carried off to the left, one by one.
  for k, spring in copy world.diary.present.springs {
    stacked = world.diary.present.springs.count(other => other == spring)
    world.drag(pointer_at(world, in_meters(spring)), pointer_at(world, vec2(10, 50)), :watch)
    expect world.diary.present.springs.count(other => other == spring) == stacked - 1
    expect world.diary.present.springs.count(other => other.x < 20_000) == k + 1
  }
}

test "the clouds still drift on a page that has been open for a week" {
  var world = World(1)
  world.step(7 * 24 * 3600, pace: :paused)
  before = world.clock
  for _ in 0..60 { world.step(1.0 / 60, pace: :paused) }
  expect (world.clock - before - 1).abs() < 0.01
}

test "in the diary the lens moves, but time, the tools and Undo do nothing" {
  tool = Tool.all[each(0..4)]
  var world = World(1)
  world.drag(vec2(0.4, 0.6), vec2(0.6, 0.6), :raise)

  // The diary is opened in the middle of a stroke.
  world.obey(:press(vec2(0.5, 0.5)), tool)
  world.step(0.1)
  world.obey(:open_diary, tool)
  before = copy world.diary.present

  world.obey(:point(vec2(0.3, 0.5)), tool)
  world.step(1, pace: :fast)
  world.drag(vec2(0.4, 0.6), vec2(0.6, 0.6), tool)
  world.drag(pointer_at(world, in_meters(before.springs[2])), vec2(0.5, 0.5), tool)
  world.obey(:tap(pointer_at(world, before.herds[2].members[0].gait.at)), tool)
  world.obey(:undo(may_drop_pages: true), tool)
  world.obey(:slide(Slide { from: vec2(0.5, 0.5), to: vec2(0.5, 0.5), scale: 2 }), tool)
  world.obey(:press(vec2(0.5, 0.5)), tool)
  world.obey(:close_diary, tool)
  world.step(1, pace: :paused)
  expect are_the_same(world.diary.present, before)
  expect world.lens.zoom == 2 and world.caption() is none

  world.step(1)
  expect world.diary.present.time > before.time + 0.9
}

test "carrying on closes the diary, with its open page as the present" {
  set_time_limit(120s)
  var world = World(1)
  world.step(15, pace: :fastest)
  world.obey(:carry_on, :raise)
  world.obey(:open_diary, :raise)
  expect world.open_page == 2
  for request in [Request.turn_to(1), :carry_on] { world.obey(request, :raise) }
  expect world.open_page is none and world.diary.pages.size == 2
  expect (world.diary.present.days, world.diary.present.time) == (2, 0)
}
