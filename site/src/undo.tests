// What the viewer can undo, and when. diary/diary.tests has what going back does to the world.
import shading { vec2 }
import test_tabs { wait }
import ./diary/diary { Diary }
import ./testing/page { field_notes, hurry, open_page, point_at, stroke }
import ./testing/pixels { on_spring }
import ./testing/viewer { Pointer, Viewer }

test "Undo puts the clock back, and asks only if that would drop a page" with test_tabs {
  set_time_limit(8m)
  tab = open_page()
  hurry(tab, 100ms)
  expect tab.is_disabled("Undo")
  first = field_notes(tab)
  stroke(tab)
  hurry(tab, 7s)
  second = field_notes(tab)
  stroke(tab)
  hurry(tab, 500ms)

  // It does nothing during a drag, even one that only looks around.
  tab.click("Watch")
  point_at(tab, vec2(900, 300))
  tab.pointer_down()
  tab.press("ctrl+z")
  tab.pointer_up()
  wait(200ms)
  expect field_notes(tab) != second

  tab.press("ctrl+z")
  wait(200ms)
  expect field_notes(tab) == second and second[0] == "Day 2, morning"
  for (answer, expected) in [("Cancel", second), ("Go back", first)] {
    tab.click("Undo")
    wait(200ms)
    expect tab.is_visible("Go back to day 1?")
    tab.click(answer)
    wait(200ms)
    expect field_notes(tab) == expected
  }

  expect tab.is_disabled("Undo")
}

test "a whole drag is undone at once, but not while it's under way" {
  var viewer = Viewer(:raise, Diary.of_new_mountain(1), zoom: 2)
  pointer = each(Pointer.left_button, Pointer.finger)
  start = each(vec2(400, 300), on_spring(viewer.world, 1))
  viewer.press(pointer, start)
  for k in 1..=20 { viewer.move(pointer, start + vec2(F32(k) * 5, 0)) }
  viewer.undo()
  viewer.lift(pointer, start + vec2(100, 0))
  expect not viewer.has_left_no_mark() and viewer.world.diary.undos.size == 1
  viewer.undo()
  expect viewer.has_left_no_mark() and not viewer.world.can_undo()
}

test "a stroke that's cut short and the next one are undone separately" {
  var viewer = Viewer(:raise, Diary.of_new_mountain(1), zoom: 2)
  viewer.press(:left_button, vec2(400, 300))
  viewer.cancel(:left_button, vec2(400, 300))
  viewer.press(:left_button, vec2(500, 300))
  expect viewer.world.diary.undos.size == 2
}

test "a pinch, a click on a spring and a press on the sky leave nothing to undo" {
  var viewer = Viewer(:raise, Diary.of_new_mountain(1), zoom: 2)
  spring = on_spring(viewer.world, 1)
  for pixel in [spring, vec2(400, -260)] {
    viewer.press(:left_button, pixel)
    viewer.wait(20)
    viewer.lift(:left_button, pixel)
  }

  viewer.sweep(-60, 60)
  expect not viewer.world.can_undo() and viewer.world.diary.present.changed_on is none
}
