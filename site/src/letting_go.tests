// Drags whose end the page never hears of.
import shading { vec2 }
import test_tabs { wait }
import ./app { point_at }
import ./calling { hold, on_the_bachelor, open_watching, pixel_of }
import ./diary/diary { after_calls }
import ./diary/save_file { save_of }
import ./keeping { hide_and_show, holds, stored, stored_bytes }
import ./life/call { near_spot }
import ./tabs { open_paused }

with test_tabs

test "hiding the tab ends a stroke, which keeps its hill and can be undone at once" {
  set_time_limit(8m)
  tab = open_paused()
  point_at(tab, vec2(300, 350))
  tab.pointer_down()
  wait(300ms)
  hide_and_show(tab)
  hidden = stored_bytes(tab)
  opening_supply = stored(tab).pages[0].ground.soil.supply
  expect stored(tab).present.ground.soil.supply > opening_supply

  point_at(tab, vec2(800, 350))
  wait(300ms)
  hide_and_show(tab)
  expect holds(tab, hidden)

  if each(true, false) { tab.press("ctrl+z") } else { tab.press_in("Undo", "enter") }
  wait(200ms)
  expect stored(tab).present.ground.soil.supply == opening_supply and tab.is_disabled("Undo")
}

test "hiding the tab leaves a spring where it was last carried, and calls nobody" {
  set_time_limit(8m)
  diary = after_calls([])
  (tab, shown) = (open_watching(save_of(diary)), diary.present)
  for from in [on_the_bachelor(shown), pixel_of(shown, shown.springs[3])] {
    hold(tab, from, pixel_of(shown, near_spot))
    wait(200ms)
    hide_and_show(tab)
    point_at(tab, vec2(600, 500))
    tab.pointer_up()
    wait(200ms)
  }

  expect stored(tab).present.called_spots().is_empty()
  expect stored(tab).present.springs[3].meters_to(near_spot) < 1.1
}
