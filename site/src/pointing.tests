// Moving the picture with the right button, two fingers or the wheel.
import test_tabs { css }
import ./diary/diary { Diary }
import ./testing/colors { color_at, is_water }
import ./testing/page { drag, draw_after, open_page, twin }
import ./testing/pixels { on_spring, window }
import ./testing/viewer { Viewer }
import ./world { Tool }

test "a drag with the right button carries the picture along, and leaves the mountain alone" {
  var viewer = Viewer(each(Tool.raise, Tool.watch), Diary.of_new_mountain(1), zoom: 2)
  held = viewer.sees_at(vec2(400, 300))
  viewer.press(:right_button, vec2(400, 300))
  viewer.wait(20)
  viewer.move(:right_button, vec2(520, 260))
  viewer.lift(:right_button, vec2(520, 260))
  viewer.move_with(:right_button, vec2(100, 100), 0)
  expect (viewer.sees_at(vec2(520, 260)) - held).length() < 0.01
  expect viewer.has_left_no_mark()
}

test "two fingers zoom and drag, and each keeps hold of what's under it" {
  var viewer = Viewer(:raise, Diary.of_new_mountain(1), zoom: 2)
  (left, right) = (viewer.sees_at(vec2(400, 300)), viewer.sees_at(vec2(500, 300)))
  viewer.press(:thumb, vec2(400, 300))
  viewer.press(:finger, vec2(500, 300))
  viewer.move(:finger, vec2(580, 260))
  viewer.move(:thumb, vec2(430, 260))
  expect (viewer.world.lens.zoom - 3).abs() < 0.001
  expect (viewer.sees_at(vec2(430, 260)) - left).length() < 0.01
  expect (viewer.sees_at(vec2(580, 260)) - right).length() < 0.01
}

test "a pinch leaves no mark, though its fingers land and lift a moment apart" {
  var viewer = Viewer(:raise, Diary.of_new_mountain(1), zoom: 2)
  start = each(vec2(400, 300), on_spring(viewer.world, 1) + vec2(20, 0))
  viewer.press(:thumb, start)
  viewer.wait(5)
  viewer.press(:finger, start + vec2(100, 0))
  viewer.move(:finger, start + vec2(160, 0))
  viewer.wait(20)
  viewer.lift(:finger, start + vec2(160, 0))
  viewer.move(:thumb, start + vec2(30, 0))
  viewer.wait(20)
  viewer.lift(:thumb, start + vec2(30, 0))
  expect viewer.has_left_no_mark()
}

test "the wheel zooms in on what's under the pointer" with test_tabs {
  set_time_limit(8m)
  (tab, world) = (open_page(), twin())
  drag(tab, on_spring(world, 1), window / 2)
  draw_after(tab, 100ms)
  expect not is_water(color_at(tab, window / 2 + vec2(45, 0)))
  for _ in 0..4 { tab.scroll_by(css("canvas"), 0.0, -500.0) }
  draw_after(tab, 200ms)
  expect is_water(color_at(tab, window / 2 + vec2(45, 0)))
}

test "two fingers zoom in on a spring and carry it across the window" with test_tabs {
  set_time_limit(8m)
  (tab, world) = (open_page(), twin())
  spring = on_spring(world, 1)
  (x, y) = (F64(spring.x), F64(spring.y))
  tab.finger_down(css("canvas"), x - 60.0, y)
  tab.finger_down(css("canvas"), x + 60.0, y, finger: 2)
  tab.finger_move(css("canvas"), x + 330.0, y, finger: 2)
  tab.finger_move(css("canvas"), x - 30.0, y)
  tab.finger_up()
  tab.finger_up(finger: 2)
  draw_after(tab, 200ms)

  // The pool reached 24 pixels to each side, and is now three times as wide.
  across = [-100, -45, 0, 45, 100].map(aside => color_at(tab, spring + vec2(150 + F32(aside), 0)))
  expect across.map(is_water) == [false, true, true, true, false]
}
