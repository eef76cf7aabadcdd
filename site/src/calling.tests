// Calling an animal on the page itself, by mouse, finger and keyboard.
import shading { Vec2, vec2 }
import test_tabs { BrowserTab, css, open_tab, wait }
import ./diary/save_file { save_before_calls }
import ./rules/grid { Place }
import ./testing/colors { color_at }
import ./testing/page { click_and_wait, drag, draw_after, hold, hurry, open_page, steer }
import ./testing/pixels { in_window, on_place, on_the_bachelor, pixel_of, window }
import ./testing/saves { damaged, save_of, stored }
import ./testing/scenes {
  are_the_same, bachelor, call_the_bachelor, far_spot, first_mountain, near_spot, with_a_ridge,
}
import ./world { World }

with test_tabs

fn is_pink(tab: BrowserTab, pixel: Vec2) -> Bool {
  seen = color_at(tab, pixel)
  seen.r > 220 and seen.g < 130 and seen.b > 130
}

// Whether there's a flag at the near spot, and at the far one.
fn flags(tab: BrowserTab, shown: World) -> List<Bool> {
  draw_after(tab, 200ms)
  [near_spot, far_spot].map(spot => is_pink(tab, on_place(shown, spot) + vec2(5, -19)))
}

test "a line shows the drag, and a flag marks the latest call until it's undone or answered" {
  set_time_limit(32m)
  diary = first_mountain(46)
  (tab, shown) = (open_page(saved: save_of(diary), keys: ["p", "w"]), in_window(diary))
  (from, to) = (on_the_bachelor(shown), on_place(shown, near_spot))
  hold(tab, from, to)
  expect flags(tab, shown) == [false, false] and is_pink(tab, from.mix(to, 0.5))
  tab.pointer_up()
  expect flags(tab, shown) == [true, false] and not is_pink(tab, from.mix(to, 0.5))
  expect bachelor(stored(tab).present).gait == bachelor(diary.present).gait

  hold(tab, from, on_place(shown, far_spot))
  tab.pointer_up()
  expect flags(tab, shown) == [false, true]
  for expected in [[true, false], [false, false]] {
    click_and_wait(tab, "Undo")
    expect flags(tab, shown) == expected
  }

  expect stored(tab).present.changed_on is none and tab.is_disabled("Undo")
  hold(tab, from, to)
  tab.pointer_up()
  tab.click("1×")
  wait(4s)
  expect flags(tab, shown) == [false, false]
  hurry(tab, 5s)
  click_and_wait(tab, "Diary")
  expect tab.texts(css(".figures p"))[0] == "Day 1, when you changed the mountain"
}

test "a finger calls an animal, and so does the keyboard" {
  set_time_limit(8m)
  diary = first_mountain(46)
  (tab, shown) = (open_page(saved: save_of(diary), keys: ["p", "w"]), in_window(diary))
  (from, to) = (on_the_bachelor(shown), on_place(shown, near_spot))
  if each(true, false) {
    tab.finger_down(css("canvas"), F64(from.x), F64(from.y))
    tab.finger_move(css("canvas"), F64(to.x), F64(to.y))
    tab.finger_up()
  } else {
    tab.focus(css("canvas"))
    steer(tab, window / 2, from)
    tab.key_down("space")
    steer(tab, from, to)
    tab.key_up("space")
  }

  wait(200ms)
  expect stored(tab).present.called_spots().size == 1
  expect bachelor(stored(tab).present).call is some(call) and call.spot.meters_to(near_spot) < 2.0
}

test "a call goes on after the tab is hidden and reloaded, just as it would have" {
  set_time_limit(8m)
  var diary = first_mountain(46)
  call_the_bachelor(edit diary, far_spot)
  (tab, shown) = (open_page(saved: save_of(diary), keys: ["p", "w"]), in_window(diary))
  tab.click("1×")
  wait(5s)
  tab.hide()
  wait(200ms)
  tab.reload()
  tab.show()
  tab.set_gpu_drawing(false)
  wait(9300ms)
  expect flags(tab, shown) == [false, true]
  wait(800ms)
  expect flags(tab, shown) == [false, false]

  hurry(tab, 4s)
  diary.pass(75)
  expect are_the_same(stored(tab).pages[1].value, diary.pages[1].value)
}

test "a save from before calls opens with no notice, and its animals can be called" {
  set_time_limit(8m)
  diary = with_a_ridge()
  (tab, shown) = (open_page(saved: save_before_calls(diary), keys: ["p", "w"]), in_window(diary))
  expect tab.is_visible("Day 3, morning") and not tab.is_visible(damaged)
  mother = pixel_of(shown, diary.present.herds[0].members[3].gait.at, above: 1.5)
  hold(tab, mother, on_place(shown, far_spot))
  tab.pointer_up()
  expect flags(tab, shown) == [false, true]
  has_the_ridge = stored(tab).present.ground == diary.present.ground
  expect has_the_ridge and stored(tab).pages.size == 3
}

test "Watch's hint and the guide explain calling" {
  tab = open_tab("/")
  tab.press("w")
  expect tab.is_visible("Pick a vicuña to follow it, or drag from one to call it.")
  tab.press("?")
  expect tab.has_text(css("dialog"), "To call a vicuña, choose Watch, drag from it")
}

test "the head that the page draws beside a pool calls its bachelor" {
  set_time_limit(8m)
  tab = open_page(saved: save_of(first_mountain(46)), keys: ["p", "w"])
  draw_after(tab, 200ms)
  head = color_at(tab, vec2(799, 469))
  expect head.r > head.g + 25 and head.g > head.b + 25
  drag(tab, vec2(799, 469), vec2(600, 500))
  present = stored(tab).present
  expect present.herds[3].members[3].call is not none
  expect present.springs[3] == Place { x: 108_000, y: 61_000 }
}
