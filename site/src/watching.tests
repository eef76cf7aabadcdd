// Watching an animal: what's shown of it, and when the lens lets it go.
import shading { vec2 }
import test_tabs { css, wait }
import ./crosshair { Crosshair }
import ./diary/diary { Diary }
import ./picking
import ./pointing
import ./testing/colors { color_at, is_coat }
import ./testing/page { drag, draw_after, open_page, twin }
import ./testing/pixels { on_place, on_the_bachelor, pixel_of, window }
import ./testing/saves { save_of }
import ./testing/scenes { first_mountain }
import ./testing/viewer { Pointer, Viewer, event_of }

test "a mother who's watched shows her limits, the way that she'll take, and what's too steep"
    with test_tabs {
  set_time_limit(8m)
  tab = open_page()
  var world = twin()
  mother = world.diary.present.herds[2].members[0]
  pointer = pixel_of(world, mother.gait.at, above: 1.5)
  tab.click("Pause")
  tab.click("Watch")
  drag(tab, pointer, pointer)
  draw_after(tab, 3s)
  world.obey(:tap(pointer / window), :watch)
  for _ in 0..32 { world.step(0.1, pace: :paused) }

  (own, shared) = (mother.family.adult.limit / 10, mother.family.limit() / 10)
  expect tab.texts(css("hgroup p")) == [
    "A mother, on the way to water. She could manage {own}%, but keeps to her calf's {shared}%.",
  ]
  id = picking.tapped(vec2(0.5, 0.5), world.diary.present, world.lens)
    else panic("she isn't in the middle")
  lines = sight_lines(id, world.diary.present, world.lens)
  (refused, chosen) = (lines[0], lines[lines.size - 1])
  red = color_at(tab, world.lens.to_window(refused.from.mix(refused.to, 0.5)) * window)
  gold = color_at(tab, world.lens.to_window(chosen.from) * window)
  expect red.r > red.g + 40
  expect gold.r > 230 and gold.g > 200 and gold.b < 100

  // Her neck rises at the end that she's walking toward.
  (way, _) = headings.stride(mother.family.adult.heading)
  forward = vec2(F32(way.clamp(-1, 1)) * 0.95 * window.x / world.lens.camera.size.x, 0)
  expect is_coat(color_at(tab, pixel_of(world, mother.gait.at, above: 2.2) + forward))
  expect not is_coat(color_at(tab, pixel_of(world, mother.gait.at, above: 2.6) - forward))
}

test "a watched animal's caption says that it's called, and it weighs its steps only on a detour" {
  var viewer = Viewer(:watch, first_mountain(46))
  viewer.drag(:left_button, on_the_bachelor(viewer.world), on_the_bachelor(viewer.world))
  id = picking.tapped(
    on_the_bachelor(viewer.world) / window,
    viewer.world.diary.present,
    viewer.world.lens,
  ) else panic("he's there")
  (spot, weighs) =
    each((Place { x: 85_000, y: 69_000 }, false), (Place { x: 101_000, y: 48_000 }, true))
  viewer.wait(120)
  viewer.drag(:left_button, on_the_bachelor(viewer.world), on_place(viewer.world, spot))
  viewer.world.step(2)
  expect viewer.world.caption()?.starts_with("A bachelor, called to the flag. He can") == true
  expect sight_lines(id, viewer.world.diary.present, viewer.world.lens).is_empty() != weighs

  while not viewer.world.diary.present.called_spots().is_empty() { viewer.world.step(0.04) }
  expect viewer.world.caption()?.starts_with("A bachelor, grazing.") == true
}

fn watching_a_mother() -> Viewer {
  var viewer = Viewer(:watch, Diary.of_new_mountain(1), zoom: 2)
  pixel = on_place(viewer.world, viewer.world.diary.present.herds[2].members[0].family.adult.place)
  viewer.press(:finger, pixel)
  viewer.lift(:finger, pixel)
  viewer.wait(120)
  expect viewer.world.caption() is not none
  viewer
}

test "a pinch keeps hold of the animal that's watched, and a drag with two fingers lets it go" {
  var viewer = watching_a_mother()
  for (thumb, finger) in [(-60, 60), (-2, 200), (2, -50), (20, 20), (20, 20), (20, 20), (20, 20)] {
    viewer.sweep(F32(thumb), F32(finger))
    expect viewer.world.caption() is not none
  }

  zoom = viewer.world.lens.zoom
  viewer.sweep(150, 150)
  viewer.wait(60)
  expect viewer.world.caption() is none
  expect (viewer.world.lens.zoom - zoom).abs() < 0.01
}

test "the wheel keeps hold of the animal that's watched, and the right button drags away from it" {
  var viewer = watching_a_mother()
  viewer.frame([
    pointing.wheel(PointerEvent { ..event_of(:left_button, vec2(100, 100)), dy: -100.0 }),
  ])
  expect viewer.world.caption() is not none
  viewer.press(:right_button, vec2(400, 300))
  viewer.move(:right_button, vec2(420, 300))
  expect viewer.world.caption() is none
}

test "an animal is still watched while a spring is dragged" {
  var viewer = watching_a_mother()
  spring = viewer.world.diary.present.springs[2]
  pixel = on_place(viewer.world, spring)
  viewer.press(:left_button, pixel)
  viewer.move(:left_button, pixel + vec2(100, 0))
  expect viewer.world.diary.present.springs[2].x > spring.x + 3000
  expect viewer.world.caption() is not none
}

test "the finger that's left from a pinch keeps hold of the animal, unless it drags away" {
  (slip, is_kept) = each((1, true), (10, true), (100, false))
  var viewer = Viewer(:watch, Diary.of_new_mountain(3))
  viewer.drag(:finger, vec2(600, 258), vec2(600, 258))
  viewer.press(:thumb, vec2(380, 400))
  viewer.press(:finger, vec2(580, 400))
  viewer.move(:thumb, vec2(330, 400))
  viewer.move(:finger, vec2(630, 400))
  viewer.lift(:finger, vec2(630, 400))
  expect viewer.world.caption()?.starts_with("A mother") == true
  viewer.move(:thumb, vec2(330 + F32(slip), 400))
  viewer.lift(:thumb, vec2(330 + F32(slip), 400))
  expect (viewer.world.caption() is not none) == is_kept
}

// A pinch begins with a finger's twitch across the line between the two, which barely changes
// their distance, and then spreads them. One finger goes, and the other slips.
data Pinch { twitch: i8, spread: u8, thumb_goes: Bool, is_canceled: Bool, slips: [(i8, i8); 3] }

test "any pinch keeps hold of the animal, until its last finger has dragged by 40 pixels" (
  pinch: Pinch,
) {
  set_time_limit(120s)
  var viewer = Viewer(:watch, Diary.of_new_mountain(3))
  viewer.drag(:finger, vec2(600, 258), vec2(600, 258))
  (apart, twitch) = (vec2(F32(pinch.spread) / 2 + 10, 0), vec2(0, F32(pinch.twitch) / 1000))
  (left, right) = (vec2(380, 400) - apart, vec2(580, 400) + apart)
  viewer.press(:thumb, vec2(380, 400))
  viewer.press(:finger, vec2(580, 400))
  viewer.move(:thumb, vec2(380, 400) + twitch)
  for k in 1..=4 {
    viewer.move(:thumb, vec2(380, 400).mix(left, F32(k) / 4))
    viewer.move(:finger, vec2(580, 400).mix(right, F32(k) / 4))
  }

  (gone, gone_at, last, start) = if pinch.thumb_goes {
    (Pointer.thumb, left, Pointer.finger, right)
  } else {
    (Pointer.finger, right, Pointer.thumb, left)
  }

  if pinch.is_canceled { viewer.cancel(gone, gone_at) } else { viewer.lift(gone, gone_at) }

  var has_dragged = false
  for (x, y) in pinch.slips {
    slip = vec2(F32(x), F32(y)) / 2
    viewer.move(last, start + slip)
    if slip.length() >= 40 { has_dragged = true }
    expect (viewer.world.caption() is none) == has_dragged
  }
}

test "the keys let go of the watched animal once they look around at the window's edge" {
  var viewer = watching_a_mother(), crosshair = Crosshair()
  for presses in 1..=25 {
    left = KeyEvent { key: "ArrowLeft", target_is_self: true }
    viewer.frame(crosshair.press(left) else panic("the arrows are its keys"))
    expect (viewer.world.caption() is none) == (presses == 25)
  }
}

test "a watched bachelor's caption follows him to bed, and back to water" with test_tabs {
  set_time_limit(8m)
  tab = open_page(saved: save_of(first_mountain(46)), keys: ["p", "w"])
  drag(tab, vec2(790, 479), vec2(790, 479))
  var captions = tab.texts(css("hgroup p"))

  // This is 100 seconds of the mountain's time.
  tab.click("16×")
  for _ in 0..63 {
    wait(100ms)
    caption = tab.texts(css("hgroup p")).join("")
    if captions.last() != caption { captions.push(caption) }
  }

  doings = ["at the spring", "on the way to bed", "resting", "on the way to water"]
  expect captions == doings.map(doing => "A bachelor, {doing}. He can manage a grade of 36%.")
}
