// Calling an animal on the page itself, by mouse, finger and keyboard.
import shading { Vec2, vec2 }
import test_tabs { BrowserTab, css, open_tab, wait }
import ./app { click_and_wait, draw_after, hurry, point_at, steer, window }
import ./diary/save_file { save_before_calls, save_of }
import ./keeping { damaged, stored }
import ./life/mountain { in_meters }
import ./life/pasture { Pasture }
import ./looks { open_saved }
import ./picture/lens { Lens }
import ./rules/grid { Place }
import ./testing/scenes {
  are_the_same, bachelor, call_the_bachelor, far_spot, first_mountain, near_spot, with_a_ridge,
}

with test_tabs

const whole = Lens(window.x / window.y)

// The page is paused on a save, with Watch.
pub fn open_watching(saved: [u8]) -> BrowserTab {
  tab = open_saved(saved)
  tab.resize(960, 588)
  tab.press("w")
  wait(200ms)
  tab
}

// The pixel that's this many meters above a place on the map.
fn pixel_above(shown: Pasture, at: Vec2, meters: F32) -> Vec2 {
  whole.to_window(whole.standing(shown.ground.soil, at) - vec2(0, meters)) * window
}

pub fn on_the_bachelor(shown: Pasture) -> Vec2 { pixel_above(shown, bachelor(shown).gait.at, 1.5) }

pub fn pixel_of(shown: Pasture, place: Place) -> Vec2 { pixel_above(shown, in_meters(place), 0) }

fn is_pink(tab: BrowserTab, pixel: Vec2) -> Bool {
  seen = tab.color_at(css("canvas"), F64(pixel.x), F64(pixel.y))
  seen.r > 220 and seen.g < 130 and seen.b > 130
}

// Whether there's a flag at the near spot, and at the far one.
fn flags(tab: BrowserTab, shown: Pasture) -> List<Bool> {
  draw_after(tab, 200ms)
  [near_spot, far_spot].map(spot => is_pink(tab, pixel_of(shown, spot) + vec2(5, -19)))
}

pub fn hold(tab: BrowserTab, from: Vec2, to: Vec2) {
  point_at(tab, from)
  tab.pointer_down()
  point_at(tab, to)
}

test "a line shows the drag, and a flag marks the latest call until it's undone or answered" {
  set_time_limit(32m)
  diary = first_mountain(46)
  (tab, shown) = (open_watching(save_of(diary)), diary.present)
  (from, to) = (on_the_bachelor(shown), pixel_of(shown, near_spot))
  hold(tab, from, to)
  expect flags(tab, shown) == [false, false] and is_pink(tab, from.mix(to, 0.5))
  tab.pointer_up()
  expect flags(tab, shown) == [true, false] and not is_pink(tab, from.mix(to, 0.5))
  expect bachelor(stored(tab).present).gait == bachelor(shown).gait

  hold(tab, from, pixel_of(shown, far_spot))
  tab.pointer_up()
  expect flags(tab, shown) == [false, true]
  for expected in [[true, false], [false, false]] {
    click_and_wait(tab, "Undo")
    expect flags(tab, shown) == expected
  }

  expect stored(tab).present.changed_on is none and tab.is_disabled("Undo")
  hold(tab, from, to)
  tab.pointer_up()
  tab.click("1×")
  wait(4s)
  expect flags(tab, shown) == [false, false]
  hurry(tab, 5s)
  click_and_wait(tab, "Diary")
  expect tab.texts(css(".figures p"))[0] == "Day 1, when you changed the mountain"
}

test "a finger calls an animal, and so does the keyboard" {
  set_time_limit(8m)
  diary = first_mountain(46)
  (tab, shown) = (open_watching(save_of(diary)), diary.present)
  (from, to) = (on_the_bachelor(shown), pixel_of(shown, near_spot))
  if each(true, false) {
    tab.finger_down(css("canvas"), F64(from.x), F64(from.y))
    tab.finger_move(css("canvas"), F64(to.x), F64(to.y))
    tab.finger_up()
  } else {
    tab.focus(css("canvas"))
    steer(tab, window / 2, from)
    tab.key_down("space")
    steer(tab, from, to)
    tab.key_up("space")
  }

  wait(200ms)
  expect stored(tab).present.called_spots().size == 1
  expect bachelor(stored(tab).present).call is some(call) and call.spot.meters_to(near_spot) < 2.0
}

test "a call goes on after the tab is hidden and reloaded, just as it would have" {
  set_time_limit(8m)
  var diary = first_mountain(46)
  call_the_bachelor(edit diary, far_spot)
  tab = open_watching(save_of(diary))
  tab.click("1×")
  wait(5s)
  tab.hide()
  wait(200ms)
  tab.reload()
  tab.show()
  tab.set_gpu_drawing(false)
  wait(9300ms)
  expect flags(tab, diary.present) == [false, true]
  wait(800ms)
  expect flags(tab, diary.present) == [false, false]

  hurry(tab, 4s)
  diary.pass(75)
  expect are_the_same(stored(tab).pages[1].value, diary.pages[1].value)
}

test "a save from before calls opens with no notice, and its animals can be called" {
  set_time_limit(8m)
  diary = with_a_ridge()
  (tab, shown) = (open_watching(save_before_calls(diary)), diary.present)
  expect tab.is_visible("Day 3, morning") and not tab.is_visible(damaged)
  hold(tab, pixel_above(shown, shown.herds[0].members[3].gait.at, 1.5), pixel_of(shown, far_spot))
  tab.pointer_up()
  expect flags(tab, shown) == [false, true]
  has_the_ridge = stored(tab).present.ground == shown.ground
  expect has_the_ridge and stored(tab).pages.size == 3
}

test "Watch's hint and the guide explain calling" {
  tab = open_tab("/")
  tab.press("w")
  expect tab.is_visible("Pick a vicuña to follow it, or drag from one to call it.")
  tab.press("?")
  expect tab.has_text(css("dialog"), "To call a vicuña, choose Watch, drag from it")
}

test "the head that the page draws beside a pool calls its bachelor" {
  set_time_limit(8m)
  tab = open_watching(save_of(first_mountain(46)))
  draw_after(tab, 200ms)
  head = tab.color_at(css("canvas"), 799.0, 469.0)
  expect head.r > head.g + 25 and head.g > head.b + 25
  hold(tab, vec2(799, 469), vec2(600, 500))
  tab.pointer_up()
  wait(200ms)
  present = stored(tab).present
  expect present.herds[3].members[3].call is not none
  expect present.springs[3] == Place { x: 108_000, y: 61_000 }
}
