// README.md's example, step by step.
import shading { vec2 }
import test_tabs { BrowserTab, becomes_true, css }
import ./testing/page { click_and_wait, drag, field_notes, open_page }

with test_tabs

fn hurry_to(tab: BrowserTab, day: Str) {
  tab.click("16×")
  expect becomes_true(30s, () => field_notes(tab)[0].starts_with(day))
  click_and_wait(tab, "Pause")
}

test "hairpins form, a ridge is raised, and the diary tells what it cost" {
  set_time_limit(8m)
  tab = open_page()
  hurry_to(tab, "Day 4")
  expect field_notes(tab)[1..3]
    == ["Mothers: 124 m at 19%, 8 hairpins", "Bachelors: 81 m at 30%, 5 hairpins"]

  for _ in 0..3 { drag(tab, vec2(10, 320), vec2(950, 320)) }
  hurry_to(tab, "Day 5")
  click_and_wait(tab, "Diary")
  for (heading, energy) in [
    ("Day 4, when you changed the mountain", 749),
    ("Day 3", 500),
    ("Day 2", 528),
    ("Day 1", 568),
  ] {
    figures = tab.texts(css(".figures p"))
    expect figures[0] == heading and figures[1].contains("the energy of walking {energy} m")
    click_and_wait(tab, "Earlier page")
  }
}
