// How the viewer calls an animal, and which drags call nobody. life/call.tests has where it goes.
import shading { Vec2, vec2 }
import test_tabs { BrowserTab, css, open_tab, wait }
import ./diary/save_file { save_before_calls }
import ./life/mountain { in_meters }
import ./rules/grid { Place }
import ./testing/colors { color_at }
import ./testing/page { click_and_wait, draw_after, hold, hurry, open_page, steer }
import ./testing/pixels { in_window, on_place, on_the_bachelor, pixel_of, window }
import ./testing/saves { damaged, save_of, stored }
import ./testing/scenes {
  are_the_same, bachelor, call_the_bachelor, far_spot, first_mountain, near_spot, with_a_ridge,
}
import ./testing/viewer { Pointer, Viewer }
import ./world { Tool, World }

fn is_pink(tab: BrowserTab, pixel: Vec2) -> Bool {
  seen = color_at(tab, pixel)
  seen.r > 220 and seen.g < 130 and seen.b > 130
}

// Whether there's a flag at the near spot, and at the far one.
fn flags(tab: BrowserTab, shown: World) -> List<Bool> {
  draw_after(tab, 200ms)
  [near_spot, far_spot].map(spot => is_pink(tab, on_place(shown, spot) + vec2(5, -19)))
}

test "a line shows the drag, and a flag marks the latest call until it's undone or answered"
    with test_tabs {
  set_time_limit(32m)
  diary = first_mountain(46)
  (tab, shown) = (open_page(saved: save_of(diary), keys: ["p", "w"]), in_window(diary))
  (from, to) = (on_the_bachelor(shown), on_place(shown, near_spot))
  hold(tab, from, to)
  expect flags(tab, shown) == [false, false] and is_pink(tab, from.mix(to, 0.5))
  tab.pointer_up()
  expect flags(tab, shown) == [true, false] and not is_pink(tab, from.mix(to, 0.5))
  expect bachelor(stored(tab).present).gait == bachelor(diary.present).gait

  hold(tab, from, on_place(shown, far_spot))
  tab.pointer_up()
  expect flags(tab, shown) == [false, true]
  for expected in [[true, false], [false, false]] {
    click_and_wait(tab, "Undo")
    expect flags(tab, shown) == expected
  }

  expect stored(tab).present.changed_on is none and tab.is_disabled("Undo")
  hold(tab, from, to)
  tab.pointer_up()
  tab.click("1×")
  wait(4s)
  expect flags(tab, shown) == [false, false]
  hurry(tab, 5s)
  click_and_wait(tab, "Diary")
  expect tab.texts(css(".figures p"))[0] == "Day 1, when you changed the mountain"
}

test "a finger calls an animal, and so does the keyboard" with test_tabs {
  set_time_limit(8m)
  diary = first_mountain(46)
  (tab, shown) = (open_page(saved: save_of(diary), keys: ["p", "w"]), in_window(diary))
  (from, to) = (on_the_bachelor(shown), on_place(shown, near_spot))
  if each(true, false) {
    tab.finger_down(css("canvas"), F64(from.x), F64(from.y))
    tab.finger_move(css("canvas"), F64(to.x), F64(to.y))
    tab.finger_up()
  } else {
    tab.focus(css("canvas"))
    steer(tab, window / 2, from)
    tab.key_down("space")
    steer(tab, from, to)
    tab.key_up("space")
  }

  wait(200ms)
  expect stored(tab).present.called_spots().size == 1
  expect bachelor(stored(tab).present).call is some(call) and call.spot.meters_to(near_spot) < 2.0
}

test "a call goes on after the tab is hidden and reloaded, just as it would have" with test_tabs {
  set_time_limit(32m)
  var diary = first_mountain(46)
  call_the_bachelor(edit diary, far_spot)
  (tab, shown) = (open_page(saved: save_of(diary), keys: ["p", "w"]), in_window(diary))
  tab.click("1×")
  wait(5s)
  tab.hide()
  wait(200ms)
  tab.reload()
  tab.show()
  tab.set_gpu_drawing(false)
  wait(9300ms)
  expect flags(tab, shown) == [false, true]
  wait(800ms)
  expect flags(tab, shown) == [false, false]

  hurry(tab, 4s)
  diary.pass(75)
  expect are_the_same(stored(tab).pages[1].value, diary.pages[1].value)
}

test "a save from before calls opens with no notice, and its animals can be called" with test_tabs {
  set_time_limit(8m)
  diary = with_a_ridge()
  (tab, shown) = (open_page(saved: save_before_calls(diary), keys: ["p", "w"]), in_window(diary))
  expect tab.is_visible("Day 3, morning") and not tab.is_visible(damaged)
  mother = pixel_of(shown, diary.present.herds[0].members[3].gait.at, above: 1.5)
  hold(tab, mother, on_place(shown, far_spot))
  tab.pointer_up()
  expect flags(tab, shown) == [false, true]
  has_the_ridge = stored(tab).present.ground == diary.present.ground
  expect has_the_ridge and stored(tab).pages.size == 3
}

test "Watch's hint and the guide explain calling" with test_tabs {
  tab = open_tab("/")
  tab.press("w")
  expect tab.is_visible("Pick a vicuña to follow it, or drag from one to call it.")
  tab.press("?")
  expect tab.has_text(css("dialog"), "To call a vicuña, choose Watch, drag from it")
}

test "a drag from an animal calls it to where it's let go, and the picture holds still" {
  var viewer = Viewer(:watch, first_mountain(46))
  (corner, stood) = (viewer.sees_at(window), bachelor(viewer.world.diary.present).gait)
  viewer.drag(
    each(Pointer.left_button, Pointer.finger),
    on_the_bachelor(viewer.world),
    on_place(viewer.world, near_spot),
  )
  called = copy bachelor(viewer.world.diary.present)
  expect called.call is some(call) and call.spot.meters_to(near_spot) < 0.2
  expect viewer.world.diary.present.called_spots().size == 1 and called.gait == stood
  expect (viewer.sees_at(window) - corner).length() < 0.01 and viewer.world.caption() is none
  viewer.undo()
  expect viewer.has_called_nobody()
}

test "a drag from a calf calls its mother, though it stands at the edge of a pool" {
  var viewer = Viewer(:watch, first_mountain(46))
  (mother, springs) =
    (copy viewer.world.diary.present.herds[0].members[3], viewer.world.diary.present.springs)
  calf = mother.calf else panic("she has no calf")
  expect (mother.gait.at - vec2(23, 62)).length() < 1
    and (calf.gait.at - in_meters(springs[0])).length() < 3
  meadow = Place { x: 33_000, y: 69_000 }
  viewer.drag(
    :finger,
    pixel_of(viewer.world, calf.gait.at, above: 1),
    on_place(viewer.world, meadow),
  )
  expect viewer.world.diary.present.called_spots().size == 1
    and viewer.world.diary.present.springs == springs

  viewer.world.step(3)
  walked = viewer.world.diary.present.herds[0].members[3]
  expect walked.call is none and walked.family.adult.place.meters_to(meadow) < 1.2
  expect walked.family.calf is some(young) and young.place.meters_to(meadow) < 5.0
}

test "a tap on an animal watches it, and calls nobody" {
  var viewer = Viewer(:watch, first_mountain(46))
  (pointer, from) = (each(Pointer.left_button, Pointer.finger), on_the_bachelor(viewer.world))
  viewer.drag(pointer, from, from + 1)
  expect viewer.has_called_nobody() and viewer.world.caption() is not none
}

test "a drag that ends in the sky, or outside the picture, calls nobody" {
  var viewer = Viewer(:watch, first_mountain(46))
  to = each(vec2(800, 10), vec2(800, 560), vec2(980, 500))
  viewer.drag(:left_button, on_the_bachelor(viewer.world), to)
  expect viewer.has_called_nobody()
}

test "a drag from an animal that's asleep, or lies down meanwhile, calls nobody" {
  var viewer = Viewer(:watch, first_mountain(each(46, 110)))
  viewer.press(:left_button, on_the_bachelor(viewer.world))
  viewer.move(:left_button, window / 2)
  viewer.world.step(110 - viewer.world.diary.present.time)
  viewer.lift(:left_button, window / 2)
  expect viewer.has_called_nobody()
}

test "a pinch that starts on an animal calls nobody, however late its second finger is" {
  var viewer = Viewer(:watch, first_mountain(46))
  from = on_the_bachelor(viewer.world)
  viewer.press(:thumb, from)
  if each(true, false) {
    viewer.move(:thumb, from - vec2(30, 0))
    viewer.wait(30)
  }

  viewer.press(:finger, from - vec2(100, 0))
  viewer.move(:finger, from - vec2(200, 0))
  viewer.lift(:finger, from - vec2(200, 0))
  viewer.move(:thumb, from - vec2(50, 0))
  viewer.lift(:thumb, from - vec2(50, 0))
  expect viewer.has_called_nobody() and viewer.world.lens.zoom > 1.5
}

test "a drag from an animal calls nobody if the diary is open, or opens meanwhile" {
  var viewer = Viewer(:watch, first_mountain(46))
  is_open = each(true, false)
  if is_open { viewer.frame([:open_diary]) }
  viewer.press(:left_button, on_the_bachelor(viewer.world))
  viewer.move(:left_button, window / 2)
  viewer.frame([:open_diary])
  viewer.lift(:left_button, window / 2)
  expect viewer.has_called_nobody()
}

test "with any other tool, a drag from an animal sculpts" {
  var viewer = Viewer(:watch, first_mountain(46))
  viewer.tool = each(Tool.raise, Tool.lower, Tool.smooth)
  supply = viewer.world.diary.present.ground.soil.supply
  viewer.drag(:left_button, on_the_bachelor(viewer.world), window / 2)
  expect viewer.world.diary.present.called_spots().is_empty()
  expect viewer.world.diary.present.ground.soil.supply != supply
}
