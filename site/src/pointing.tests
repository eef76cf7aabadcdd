import test_tabs { css }
import ./crosshair { Crosshair }
import ./diary/diary { Diary }
import ./life/mountain { center_of, in_meters }
import ./rules/grid { Place }
import ./testing/colors { color_at, is_water }
import ./testing/page { drag, draw_after, open_page, twin }
import ./testing/pixels { on_place, on_spring, on_the_bachelor, pixel_of, window }
import ./testing/scenes { bachelor, first_mountain, near_spot }
import ./testing/viewer { Pointer, Viewer, event_of }
import ./watching
import ./world { Tool, World }

test "a drag with the right button carries the picture along, and leaves the mountain alone" {
  var viewer = Viewer(each(Tool.raise, Tool.watch), Diary.of_new_mountain(1), zoom: 2)
  held = viewer.sees_at(vec2(400, 300))
  viewer.press(:right_button, vec2(400, 300))
  viewer.wait(20)
  viewer.move(:right_button, vec2(520, 260))
  viewer.lift(:right_button, vec2(520, 260))
  viewer.move_with(:right_button, vec2(100, 100), 0)
  expect (viewer.sees_at(vec2(520, 260)) - held).length() < 0.01
  expect viewer.has_left_no_mark()
}

test "a drag with the left button or one finger sculpts, and leaves the picture where it is" {
  pointer = each(Pointer.left_button, Pointer.finger)
  var viewer = Viewer(:raise, Diary.of_new_mountain(1), zoom: 2)
  (corner, supply) = (viewer.sees_at(window), viewer.world.diary.present.ground.soil.supply)
  viewer.press(pointer, vec2(400, 300))
  viewer.move(pointer, vec2(520, 260))
  viewer.lift(pointer, vec2(520, 260))
  expect (viewer.sees_at(window) - corner).length() < 0.01
  expect viewer.world.diary.present.ground.soil.supply > supply + 100_000
}

test "a touch that's canceled stops sculpting, and the next one is a first finger again" {
  var viewer = Viewer(:raise, Diary.of_new_mountain(1), zoom: 2)
  viewer.press(:thumb, vec2(400, 300))
  viewer.cancel(:thumb, vec2(400, 300))
  supply = viewer.world.diary.present.ground.soil.supply
  viewer.wait(20)
  expect viewer.world.diary.present.ground.soil.supply == supply
  viewer.press(:finger, vec2(400, 300))
  viewer.wait(20)
  expect viewer.world.diary.present.ground.soil.supply > supply
}

test "two fingers zoom and drag, and each keeps hold of what's under it" {
  var viewer = Viewer(:raise, Diary.of_new_mountain(1), zoom: 2)
  (left, right) = (viewer.sees_at(vec2(400, 300)), viewer.sees_at(vec2(500, 300)))
  viewer.press(:thumb, vec2(400, 300))
  viewer.press(:finger, vec2(500, 300))
  viewer.move(:finger, vec2(580, 260))
  viewer.move(:thumb, vec2(430, 260))
  expect (viewer.world.lens.zoom - 3).abs() < 0.001
  expect (viewer.sees_at(vec2(430, 260)) - left).length() < 0.01
  expect (viewer.sees_at(vec2(580, 260)) - right).length() < 0.01
}

test "a pinch leaves no mark, though its fingers land and lift a moment apart" {
  var viewer = Viewer(:raise, Diary.of_new_mountain(1), zoom: 2)
  start = each(vec2(400, 300), on_spring(viewer.world, 1) + vec2(20, 0))
  viewer.press(:thumb, start)
  viewer.wait(5)
  viewer.press(:finger, start + vec2(100, 0))
  viewer.move(:finger, start + vec2(160, 0))
  viewer.wait(20)
  viewer.lift(:finger, start + vec2(160, 0))
  viewer.move(:thumb, start + vec2(30, 0))
  viewer.wait(20)
  viewer.lift(:thumb, start + vec2(30, 0))
  expect viewer.has_left_no_mark()
}

fn soil_raised_by(pointer: Pointer, frames: Int) -> Int {
  var viewer = Viewer(:raise, Diary.of_new_mountain(1), zoom: 2)
  viewer.press(pointer, vec2(400, 300))
  viewer.wait(frames)
  viewer.lift(pointer, vec2(400, 300))
  viewer.world.diary.present.ground.soil.supply - World(1).diary.present.ground.soil.supply
}

test "a lone finger raises about as much as the mouse, however briefly it's held" {
  frames = each(2, 30)
  (by_finger, by_mouse) = (soil_raised_by(:finger, frames), soil_raised_by(:left_button, frames))
  expect (by_finger - by_mouse).abs() < by_mouse / 20
}

fn watching_a_mother() -> Viewer {
  var viewer = Viewer(:watch, Diary.of_new_mountain(1), zoom: 2)
  pixel = on_place(viewer.world, viewer.world.diary.present.herds[2].members[0].family.adult.place)
  viewer.press(:finger, pixel)
  viewer.lift(:finger, pixel)
  viewer.wait(120)
  expect viewer.world.caption() is not none
  viewer
}

test "a pinch keeps hold of the animal that's watched, and a drag with two fingers lets it go" {
  var viewer = watching_a_mother()
  for (thumb, finger) in [(-60, 60), (-2, 200), (2, -50), (20, 20), (20, 20), (20, 20), (20, 20)] {
    viewer.sweep(F32(thumb), F32(finger))
    expect viewer.world.caption() is not none
  }

  zoom = viewer.world.lens.zoom
  viewer.sweep(150, 150)
  viewer.wait(60)
  expect viewer.world.caption() is none
  expect (viewer.world.lens.zoom - zoom).abs() < 0.01
}

test "the wheel keeps hold of the animal that's watched, and the right button drags away from it" {
  var viewer = watching_a_mother()
  viewer.frame([wheel(PointerEvent { ..event_of(:left_button, vec2(100, 100)), dy: -100.0 })])
  expect viewer.world.caption() is not none
  viewer.press(:right_button, vec2(400, 300))
  viewer.move(:right_button, vec2(420, 300))
  expect viewer.world.caption() is none
}

test "an animal is still watched while a spring is dragged" {
  var viewer = watching_a_mother()
  spring = viewer.world.diary.present.springs[2]
  pixel = on_place(viewer.world, spring)
  viewer.press(:left_button, pixel)
  viewer.move(:left_button, pixel + vec2(100, 0))
  expect viewer.world.diary.present.springs[2].x > spring.x + 3000
  expect viewer.world.caption() is not none
}

test "a click on an animal that's drinking watches it, and leaves its spring where it is" {
  var viewer = Viewer(:watch, Diary.of_new_mountain(1), zoom: 2)
  viewer.world.step(30)
  springs = viewer.world.diary.present.springs
  places = viewer.world.diary.present.herds[1].members.map(member => member.family.adult.place)
  drinker = places.min_by(place => place.meters_to(springs[1])) else panic("the herd is empty")
  pixel = on_place(viewer.world, drinker)
  viewer.press(:left_button, pixel)
  viewer.lift(:left_button, pixel)
  expect viewer.world.caption()?.contains("at the spring") == true
  expect viewer.world.diary.present.springs == springs
}

// It lands within 64 pixels of a spring, and may wobble by a pixel or two.
data Tap { tool: Tool, pointer: Pointer, offset: (i8, i8), wobble: (i8, i8), is_slow: Bool }

test "only a drag moves a spring" (taps: [Tap; 6]) {
  set_time_limit(120s)
  var viewer = Viewer(:watch, Diary.of_new_mountain(1), zoom: 2)
  springs = viewer.world.diary.present.springs
  for tap in taps {
    viewer.tool = tap.tool
    down = on_spring(viewer.world, 1) + vec2(F32(tap.offset.0), F32(tap.offset.1)) / 2
    up = down + vec2(F32(tap.wobble.0), F32(tap.wobble.1)) / 64
    viewer.press(tap.pointer, down)
    viewer.move(tap.pointer, up)
    if tap.is_slow { viewer.wait(10) }
    viewer.lift(tap.pointer, up)
    expect viewer.world.diary.present.springs == springs
  }
}

const undo = Request.undo(may_drop_pages: false)

test "a whole drag is undone at once, but not while it's under way" {
  var viewer = Viewer(:raise, Diary.of_new_mountain(1), zoom: 2)
  pointer = each(Pointer.left_button, Pointer.finger)
  start = each(vec2(400, 300), on_spring(viewer.world, 1))
  viewer.press(pointer, start)
  for k in 1..=20 { viewer.move(pointer, start + vec2(F32(k) * 5, 0)) }
  viewer.frame([undo])
  viewer.lift(pointer, start + vec2(100, 0))
  expect not viewer.has_left_no_mark() and viewer.world.diary.undos.size == 1
  viewer.frame([undo])
  expect viewer.has_left_no_mark() and not viewer.world.can_undo()
}

test "a stroke that's cut short and the next one are undone separately" {
  var viewer = Viewer(:raise, Diary.of_new_mountain(1), zoom: 2)
  viewer.press(:left_button, vec2(400, 300))
  viewer.cancel(:left_button, vec2(400, 300))
  viewer.press(:left_button, vec2(500, 300))
  expect viewer.world.diary.undos.size == 2
}

test "a press ends a stroke whose own end was never heard" {
  var viewer = Viewer(:raise, Diary.of_new_mountain(1), zoom: 2)
  viewer.press(:left_button, vec2(400, 300))
  viewer.press(:left_button, vec2(500, 300))
  viewer.lift(:left_button, vec2(500, 300))
  expect viewer.world.diary.undos.size == 2 and not viewer.pointing.is_down()
}

test "a mouse that hovers doesn't end a finger's stroke" {
  var viewer = Viewer(:raise, Diary.of_new_mountain(1), zoom: 2)
  viewer.press(:finger, vec2(400, 300))
  viewer.move_with(:left_button, vec2(100, 100), 0)
  viewer.wait(20)
  expect viewer.world.diary.is_changing
}

test "a pinch, a click on a spring and a press on the sky leave nothing to undo" {
  var viewer = Viewer(:raise, Diary.of_new_mountain(1), zoom: 2)
  spring = on_spring(viewer.world, 1)
  for pixel in [spring, vec2(400, -260)] {
    viewer.press(:left_button, pixel)
    viewer.wait(20)
    viewer.lift(:left_button, pixel)
  }

  viewer.sweep(-60, 60)
  expect not viewer.world.can_undo() and viewer.world.diary.present.changed_on is none
}

test "a drag from an animal calls it to where it's let go, and the picture holds still" {
  var viewer = Viewer(:watch, first_mountain(46))
  (corner, stood) = (viewer.sees_at(window), bachelor(viewer.world.diary.present).gait)
  viewer.drag(
    each(Pointer.left_button, Pointer.finger),
    on_the_bachelor(viewer.world),
    on_place(viewer.world, near_spot),
  )
  called = copy bachelor(viewer.world.diary.present)
  expect called.call is some(call) and call.spot.meters_to(near_spot) < 0.2
  expect viewer.world.diary.present.called_spots().size == 1 and called.gait == stood
  expect (viewer.sees_at(window) - corner).length() < 0.01 and viewer.world.caption() is none
  viewer.frame([undo])
  expect viewer.has_called_nobody()
}

test "a drag from a calf calls its mother, though it stands at the edge of a pool" {
  var viewer = Viewer(:watch, first_mountain(46))
  (mother, springs) =
    (copy viewer.world.diary.present.herds[0].members[3], viewer.world.diary.present.springs)
  calf = mother.calf else panic("she has no calf")
  expect (mother.gait.at - vec2(23, 62)).length() < 1
    and (calf.gait.at - in_meters(springs[0])).length() < 3
  meadow = Place { x: 33_000, y: 69_000 }
  viewer.drag(
    :finger,
    pixel_of(viewer.world, calf.gait.at, above: 1),
    on_place(viewer.world, meadow),
  )
  expect viewer.world.diary.present.called_spots().size == 1
    and viewer.world.diary.present.springs == springs

  viewer.world.step(3)
  walked = viewer.world.diary.present.herds[0].members[3]
  expect walked.call is none and walked.family.adult.place.meters_to(meadow) < 1.2
  expect walked.family.calf is some(young) and young.place.meters_to(meadow) < 5.0
}

test "a drag from a pool still carries the spring, with a calf beside it" {
  var viewer = Viewer(:watch, first_mountain(46))
  spring = viewer.world.diary.present.springs[0]
  from = pixel_of(viewer.world, in_meters(spring) + vec2(each(-2.5, 0, 1.5), 0))
  viewer.drag(:left_button, from, on_place(viewer.world, near_spot))
  expect viewer.world.diary.present.springs[0].meters_to(near_spot) < 1.1
  expect viewer.world.diary.present.called_spots().is_empty()
}

test "a drag from the middle of a pool carries the spring, whoever is wading in it" {
  var viewer = Viewer(:watch, first_mountain(46))
  behind = bachelor(viewer.world.diary.present).gait.at - vec2(0.3, 1.5)
  viewer.drag(:left_button, on_spring(viewer.world, 3), pixel_of(viewer.world, behind))
  from = each(pixel_of(viewer.world, behind), on_the_bachelor(viewer.world))
  expect (from - on_the_bachelor(viewer.world)).length() < 7
  viewer.drag(:left_button, from, window / 2)
  expect viewer.world.diary.present.springs[3].x < 70_000
  expect viewer.world.diary.present.called_spots().is_empty()
}

test "a tap on an animal watches it, and calls nobody" {
  var viewer = Viewer(:watch, first_mountain(46))
  (pointer, from) = (each(Pointer.left_button, Pointer.finger), on_the_bachelor(viewer.world))
  viewer.drag(pointer, from, from + 1)
  expect viewer.has_called_nobody() and viewer.world.caption() is not none
}

test "a drag that ends in the sky, or outside the picture, calls nobody" {
  var viewer = Viewer(:watch, first_mountain(46))
  to = each(vec2(800, 10), vec2(800, 560), vec2(980, 500))
  viewer.drag(:left_button, on_the_bachelor(viewer.world), to)
  expect viewer.has_called_nobody()
}

test "a drag from an animal that's asleep, or lies down meanwhile, calls nobody" {
  var viewer = Viewer(:watch, first_mountain(each(46, 110)))
  viewer.press(:left_button, on_the_bachelor(viewer.world))
  viewer.move(:left_button, window / 2)
  viewer.world.step(110 - viewer.world.diary.present.time)
  viewer.lift(:left_button, window / 2)
  expect viewer.has_called_nobody()
}

test "a pinch that starts on an animal calls nobody, however late its second finger is" {
  var viewer = Viewer(:watch, first_mountain(46))
  from = on_the_bachelor(viewer.world)
  viewer.press(:thumb, from)
  if each(true, false) {
    viewer.move(:thumb, from - vec2(30, 0))
    viewer.wait(30)
  }

  viewer.press(:finger, from - vec2(100, 0))
  viewer.move(:finger, from - vec2(200, 0))
  viewer.lift(:finger, from - vec2(200, 0))
  viewer.move(:thumb, from - vec2(50, 0))
  viewer.lift(:thumb, from - vec2(50, 0))
  expect viewer.has_called_nobody() and viewer.world.lens.zoom > 1.5
}

test "a drag from an animal calls nobody if the diary is open, or opens meanwhile" {
  var viewer = Viewer(:watch, first_mountain(46))
  is_open = each(true, false)
  if is_open { viewer.frame([:open_diary]) }
  viewer.press(:left_button, on_the_bachelor(viewer.world))
  viewer.move(:left_button, window / 2)
  viewer.frame([:open_diary])
  viewer.lift(:left_button, window / 2)
  expect viewer.has_called_nobody()
}

test "a drag from bare ground still looks around, even four meters from an animal" {
  var viewer = Viewer(:watch, first_mountain(46))
  viewer.frame([:slide(Slide { from: vec2(0.8, 0.9), to: vec2(0.8, 0.9), scale: 2 })])
  from = pixel_of(viewer.world, bachelor(viewer.world.diary.present).gait.at, above: -2.5)
  held = viewer.sees_at(from)
  viewer.drag(:left_button, from, from + vec2(100, 0))
  expect (viewer.sees_at(from + vec2(100, 0)) - held).length() < 0.01 and viewer.has_called_nobody()
}

test "with any other tool, a drag from an animal sculpts" {
  var viewer = Viewer(:watch, first_mountain(46))
  viewer.tool = each(Tool.raise, Tool.lower, Tool.smooth)
  supply = viewer.world.diary.present.ground.soil.supply
  viewer.drag(:left_button, on_the_bachelor(viewer.world), window / 2)
  expect viewer.world.diary.present.called_spots().is_empty()
  expect viewer.world.diary.present.ground.soil.supply != supply
}

test "a watched animal's caption says that it's called, and it weighs its steps only on a detour" {
  var viewer = Viewer(:watch, first_mountain(46))
  viewer.drag(:left_button, on_the_bachelor(viewer.world), on_the_bachelor(viewer.world))
  subject = watching.pick(
    on_the_bachelor(viewer.world) / window,
    viewer.world.diary.present,
    viewer.world.lens,
  ) else panic("he's there")
  (spot, weighs) =
    each((Place { x: 85_000, y: 69_000 }, false), (Place { x: 101_000, y: 48_000 }, true))
  viewer.wait(120)
  viewer.drag(:left_button, on_the_bachelor(viewer.world), on_place(viewer.world, spot))
  viewer.world.step(2)
  expect viewer.world.caption()?.starts_with("A bachelor, called to the flag. He can") == true
  expect subject.sight_lines(viewer.world.diary.present, viewer.world.lens).is_empty() != weighs

  while not viewer.world.diary.present.called_spots().is_empty() { viewer.world.step(0.04) }
  expect viewer.world.caption()?.starts_with("A bachelor, grazing.") == true
}

test "the right button ends a stroke, and doesn't sculpt once the left is let go" {
  var viewer = Viewer(:raise, Diary.of_new_mountain(3))
  before = copy viewer.world.diary.present.ground.soil
  start = viewer.world.lens.ground_under(before, vec2(300, 350) / window)

  // A browser reports a mouse's second press, and its first release, as moves.
  viewer.press(:left_button, vec2(300, 350))
  for buttons in [3, 2] { viewer.move_with(:left_button, vec2(300, 350), buttons) }
  viewer.move_with(:left_button, vec2(700, 350), 2)
  viewer.lift(:left_button, vec2(700, 350))
  soil = viewer.world.diary.present.ground.soil
  expect soil.supply > before.supply
  for cell, height in soil.heights {
    expect height == before.heights[cell] or (center_of(cell) - start).length() <= 10
  }

  viewer.frame([undo])
  expect viewer.world.diary.present.ground.soil == before and not viewer.world.can_undo()
  viewer.drag(:left_button, vec2(300, 350), vec2(700, 350))
  expect viewer.world.diary.present.ground.soil.supply > before.supply + 100_000
}

test "a click that a second button joins is no click" {
  var viewer = Viewer(:watch, first_mountain(46))
  (from, is_joined) = (on_the_bachelor(viewer.world), each(true, false))
  viewer.press(:left_button, from)
  for buttons in [if is_joined { 3 } else { 1 }, 1] {
    viewer.move_with(:left_button, from, buttons)
  }

  viewer.lift(:left_button, from)
  expect (viewer.world.caption() is none) == is_joined and viewer.has_called_nobody()
}

test "the finger that's left from a pinch keeps hold of the animal, unless it drags away" {
  (slip, is_kept) = each((1, true), (10, true), (100, false))
  var viewer = Viewer(:watch, Diary.of_new_mountain(3))
  viewer.drag(:finger, vec2(600, 258), vec2(600, 258))
  viewer.press(:thumb, vec2(380, 400))
  viewer.press(:finger, vec2(580, 400))
  viewer.move(:thumb, vec2(330, 400))
  viewer.move(:finger, vec2(630, 400))
  viewer.lift(:finger, vec2(630, 400))
  expect viewer.world.caption()?.starts_with("A mother") == true
  viewer.move(:thumb, vec2(330 + F32(slip), 400))
  viewer.lift(:thumb, vec2(330 + F32(slip), 400))
  expect (viewer.world.caption() is not none) == is_kept
}

// A pinch begins with a finger's twitch across the line between the two, which barely changes
// their distance, and then spreads them. One finger goes, and the other slips.
data Pinch { twitch: i8, spread: u8, thumb_goes: Bool, is_canceled: Bool, slips: [(i8, i8); 3] }

test "any pinch keeps hold of the animal, until its last finger has dragged by 40 pixels" (
  pinch: Pinch,
) {
  set_time_limit(120s)
  var viewer = Viewer(:watch, Diary.of_new_mountain(3))
  viewer.drag(:finger, vec2(600, 258), vec2(600, 258))
  (apart, twitch) = (vec2(F32(pinch.spread) / 2 + 10, 0), vec2(0, F32(pinch.twitch) / 1000))
  (left, right) = (vec2(380, 400) - apart, vec2(580, 400) + apart)
  viewer.press(:thumb, vec2(380, 400))
  viewer.press(:finger, vec2(580, 400))
  viewer.move(:thumb, vec2(380, 400) + twitch)
  for k in 1..=4 {
    viewer.move(:thumb, vec2(380, 400).mix(left, F32(k) / 4))
    viewer.move(:finger, vec2(580, 400).mix(right, F32(k) / 4))
  }

  (gone, gone_at, last, start) = if pinch.thumb_goes {
    (Pointer.thumb, left, Pointer.finger, right)
  } else {
    (Pointer.finger, right, Pointer.thumb, left)
  }

  if pinch.is_canceled { viewer.cancel(gone, gone_at) } else { viewer.lift(gone, gone_at) }

  var has_dragged = false
  for (x, y) in pinch.slips {
    slip = vec2(F32(x), F32(y)) / 2
    viewer.move(last, start + slip)
    if slip.length() >= 40 { has_dragged = true }
    expect (viewer.world.caption() is none) == has_dragged
  }
}

test "the keys let go of the watched animal once they look around at the window's edge" {
  var viewer = watching_a_mother(), crosshair = Crosshair()
  for presses in 1..=25 {
    left = KeyEvent { key: "ArrowLeft", target_is_self: true }
    viewer.frame(crosshair.press(left) else panic("the arrows are its keys"))
    expect (viewer.world.caption() is none) == (presses == 25)
  }
}

test "a drag from a head beside a pool calls the animal, and one from the pool carries the spring" {
  (from, is_on_him) = each(
    (vec2(799, 469), true),
    (vec2(790, 479), true),
    (vec2(810, 495), false),
    (vec2(830, 495), false),
  )

  var viewer = Viewer(:watch, first_mountain(46))
  viewer.drag(each(Pointer.left_button, Pointer.finger), from, vec2(600, 500))
  (present, spot) = (viewer.world.diary.present, Place { x: 80_000, y: 63_000 })
  if is_on_him {
    expect present.springs[3] == Place { x: 108_000, y: 61_000 }
    expect present.called_spots().size == 1
    expect present.herds[3].members[3].call is some(call) and call.spot.meters_to(spot) < 0.5
  } else {
    expect present.springs[3].meters_to(spot) < 0.5 and present.called_spots().is_empty()
  }
}

test "the wheel zooms in on what's under the pointer" with test_tabs {
  set_time_limit(8m)
  (tab, world) = (open_page(), twin())
  drag(tab, on_spring(world, 1), window / 2)
  draw_after(tab, 100ms)
  expect not is_water(color_at(tab, window / 2 + vec2(45, 0)))
  for _ in 0..4 { tab.scroll_by(css("canvas"), 0.0, -500.0) }
  draw_after(tab, 200ms)
  expect is_water(color_at(tab, window / 2 + vec2(45, 0)))
}

test "two fingers zoom in on a spring and carry it across the window" with test_tabs {
  set_time_limit(8m)
  (tab, world) = (open_page(), twin())
  spring = on_spring(world, 1)
  (x, y) = (F64(spring.x), F64(spring.y))
  tab.finger_down(css("canvas"), x - 60.0, y)
  tab.finger_down(css("canvas"), x + 60.0, y, finger: 2)
  tab.finger_move(css("canvas"), x + 330.0, y, finger: 2)
  tab.finger_move(css("canvas"), x - 30.0, y)
  tab.finger_up()
  tab.finger_up(finger: 2)
  draw_after(tab, 200ms)

  // The pool reached 24 pixels to each side, and is now three times as wide.
  across = [-100, -45, 0, 45, 100].map(aside => color_at(tab, spring + vec2(150 + F32(aside), 0)))
  expect across.map(is_water) == [false, true, true, true, false]
}
