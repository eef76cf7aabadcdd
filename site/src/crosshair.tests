// The keyboard can do all that the mouse does.
import test_tabs { css, wait }
import ./testing/colors { color_at, is_rock, is_water }
import ./testing/page { draw_after, open_page, steer, twin }
import ./testing/pixels { on_spring, pixel_of, window }

with test_tabs

test "a ridge can be raised with nothing but the keyboard" {
  set_time_limit(8m)
  tab = open_page()
  tab.press("tab")
  tab.key_down("space")
  wait(2s)
  tab.key_up("space")
  draw_after(tab, 200ms)
  expect is_rock(color_at(tab, window / 2 + vec2(0, 15)))
}

test "the keyboard carries a spring, zooms in on it, and looks around" {
  set_time_limit(8m)
  (tab, world) = (open_page(), twin())
  spring = on_spring(world, 1)
  tab.press("tab")
  steer(tab, window / 2, spring)
  tab.key_down("space")
  steer(tab, spring, window / 2)
  tab.key_up("space")
  for _ in 0..2 { tab.press("+") }

  // The crosshair stops just short of the edge, and the last six presses move the picture.
  steer(tab, window / 2, window * vec2(1.1, 0.5))
  draw_after(tab, 200ms)
  pool = window * vec2(0.38, 0.5)
  across = [-125, -60, 0, 60, 125].map(aside => color_at(tab, pool + vec2(F32(aside), 0)))
  expect across.map(is_water) == [false, true, true, true, false]
}

test "the keyboard picks an animal to watch" {
  set_time_limit(8m)
  (tab, world) = (open_page(), twin())
  bachelor = pixel_of(world, world.diary.present.herds[3].members[0].gait.at, above: 1.5)
  for name in ["p", "w", "tab"] { tab.press(name) }
  steer(tab, window / 2, bachelor)
  tab.press("space")
  wait(200ms)
  expect tab.has_text(css("hgroup p"), "A bachelor")

  mark = tab.bounding_box(css(".crosshair"))
  middle = vec2(F32(mark.x + mark.width / 2.0), F32(mark.y + mark.height / 2.0))
  expect (middle - bachelor).length() < 12
}
