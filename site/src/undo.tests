// What the viewer can undo, and when. diary/diary.tests has what going back does to the world.
import shading { vec2 }
import test_tabs { wait }
import ./testing/page { field_notes, hurry, open_page, point_at, stroke }

test "Undo puts the clock back, and asks only if that would drop a page" with test_tabs {
  set_time_limit(8m)
  tab = open_page()
  hurry(tab, 100ms)
  expect tab.is_disabled("Undo")
  first = field_notes(tab)
  stroke(tab)
  hurry(tab, 7s)
  second = field_notes(tab)
  stroke(tab)
  hurry(tab, 500ms)

  // It does nothing during a drag, even one that only looks around.
  tab.click("Watch")
  point_at(tab, vec2(900, 300))
  tab.pointer_down()
  tab.press("ctrl+z")
  tab.pointer_up()
  wait(200ms)
  expect field_notes(tab) != second

  tab.press("ctrl+z")
  wait(200ms)
  expect field_notes(tab) == second and second[0] == "Day 2, morning"
  for (answer, expected) in [("Cancel", second), ("Go back", first)] {
    tab.click("Undo")
    wait(200ms)
    expect tab.is_visible("Go back to day 1?")
    tab.click(answer)
    wait(200ms)
    expect field_notes(tab) == expected
  }

  expect tab.is_disabled("Undo")
}
