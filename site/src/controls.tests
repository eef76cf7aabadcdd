// Choosing a tool and a pace, by the toolbar and the shortcuts.
import shading { vec2 }
import test_tabs { css, open_tab, wait }
import ./testing/colors { color_at }
import ./testing/page { draw_after, field_notes, open_page, twin }
import ./testing/pixels { pixel_of }

with test_tabs

test "keys pick a tool, set the pace and open the guide" {
  tab = open_tab("/")
  tab.press("l")
  expect tab.is_visible("Drag to dig a gully or a pass.")
  tab.press("f")
  expect tab.texts(css("[aria-pressed=true]")) == ["Lower", "4×"]
  tab.press("?")
  expect tab.is_visible("Nobody planned these paths")
  tab.click("Back to the mountain")
  expect not tab.is_visible("Nobody planned these paths")
}

test "the herds stand still while it's paused, and night comes quickly at full pace" {
  set_time_limit(8m)
  tab = open_page()
  tab.click("Pause")
  notes = field_notes(tab)
  wait(1s)
  expect field_notes(tab) == notes

  tab.click("16×")
  draw_after(tab, 6s)
  expect tab.is_visible("Day 1, night")
  expect color_at(tab, pixel_of(twin(), vec2(64, 45))).g < 90

  tab.click("Pause")
  tab.click("New mountain")
  tab.click("Start over")
  wait(200ms)
  expect tab.is_visible("Day 1, morning")
}

test "F goes round the paces, and after a pause either F or P goes on at 1×" {
  tab = open_tab("/")
  expect tab.attribute("1×", "aria-pressed") == "true"
  for (name, pace) in [
    ("f", "4×"),
    ("f", "16×"),
    ("f", "1×"),
    ("f", "4×"),
    ("f", "16×"),
    ("p", "Pause"),
    ("p", "1×"),
    ("p", "Pause"),
    ("f", "1×"),
  ] {
    tab.press(name)
    expect tab.name_of(css("[aria-label=Pace] [aria-pressed=true]")) == pace
  }
}
