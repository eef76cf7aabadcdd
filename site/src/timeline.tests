// The open diary, on the page.
import test_tabs { BrowserTab, css, wait }
import ./report { Report }
import ./testing/page { click_and_wait, field_notes, hurry, open_page, stroke, twin }

with test_tabs

fn open_title(tab: BrowserTab) -> Text { tab.texts(css(".diary h2")).join("") }

test "the diary plays through its pages, and then the present resumes as it was" {
  set_time_limit(8m)
  tab = open_page()
  hurry(tab, 15s)
  before = field_notes(tab)
  tab.click("4×")
  click_and_wait(tab, "Diary")
  expect open_title(tab) == "Sunrise of day 3"

  click_and_wait(tab, "Play")
  for title in ["The opening", "Sunrise of day 2", "Sunrise of day 3", "Sunrise of day 3"] {
    expect open_title(tab) == title
    expect tab.count(css(".figures .mothers")) == if title == "The opening" { 0 } else { 1 }
    wait(500ms)
  }

  expect tab.is_visible("Play")
  tab.click("Earlier page")
  first_day = twin(after: 107s).diary.present.yesterday else panic("a day has ended")
  routes = Report(twin(after: 100s).diary.present)
  expect tab.texts(css(".figures p")) == [
    "Day 1",
    "Mothers: {routes.mothers} Spent the energy of walking {first_day.mothers.energy} m on the level 0 thirsty · 0 never got home",
    "Bachelors: {routes.bachelors} Spent the energy of walking {first_day.bachelors.energy} m on the level 0 thirsty · 0 never got home",
  ]

  stroke(tab)
  for name in ["p", "f", "escape"] { tab.press(name) }
  wait(100ms)
  expect tab.texts(css("[aria-pressed=true]")).has("4×")
  expect field_notes(tab)[..4] == before[..4] and tab.is_disabled("Undo")
}

test "the keyboard picks a page of the diary, and carrying on from it asks first" {
  set_time_limit(8m)
  tab = open_page()
  hurry(tab, 15s)
  tab.press("d")
  wait(100ms)
  tab.press("left")
  for (answer, last_page) in [("Cancel", "2"), ("Carry on", "1")] {
    tab.press_in("Carry on from here", "enter")
    expect tab.is_visible("Carry on from day 2?")
    tab.press_in(answer, "enter")
    wait(100ms)
    if answer == "Carry on" {
      expect field_notes(tab)[0] == "Day 2, morning" and tab.is_focused("Diary")
      click_and_wait(tab, "Diary")
    }

    expect tab.attribute("Page", "max") == last_page
  }
}

test "on day 1 the diary has just the opening, with no chart, and Play soon stops" {
  set_time_limit(8m)
  tab = open_page()
  click_and_wait(tab, "Diary")
  expect tab.texts(css(".diary h2, .figures p")) == [
    "The opening",
    "The mountain as you found it. Each sunrise adds a page, with the day's figures.",
  ]
  expect tab.count(css(".chart")) == 0
  expect tab.texts(css("hgroup p")) == ["The present waits while you look around."]

  before = tab.screen()
  tab.click("Play")
  wait(1s)
  expect tab.screen() == before and tab.is_visible("Play")
}
