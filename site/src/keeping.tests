// When a tab saves, what it opens, and what it says if it can't. tabs.tests has several at once.
import shading { vec2 }
import test_tabs { open_tab, wait }
import ./diary/save_file { forged_save }
import ./testing/page {
  click_and_wait, drag, field_notes, hide_and_show, hurry, open_page, reload, start_over, stroke,
  twin,
}
import ./testing/pixels { on_spring, window }
import ./testing/saves { damaged, fingerprint, holds, save_of, stored, stored_bytes, unsaved }
import ./testing/scenes { are_the_same }

with test_tabs

test "each sunrise, change and going back is saved, and a reload opens there without asking" {
  set_time_limit(8m)
  tab = open_page()
  hurry(tab, 15s)
  expect stored(tab).pages.size == 3

  tab.click("Lower")
  stroke(tab)
  (dug, notes) = (stored_bytes(tab), field_notes(tab))
  expect stored(tab).present.ground.soil.supply < stored(tab).pages[2].ground.soil.supply
  stroke(tab)
  expect not holds(tab, dug)
  click_and_wait(tab, "Undo")
  expect holds(tab, dug)

  tab.reload()
  tab.set_gpu_drawing(false)
  tab.click("Pause")
  wait(300ms)
  expect tab.browser_messages().is_empty() and field_notes(tab) == notes
  tab.store_file(file_name, none)
  hide_and_show(tab)
  expect holds(tab, dug)

  // Day 3 dawns again on other ground, and its old page mustn't be saved in place of the new.
  for label in ["Diary", "Earlier page", "Carry on from here", "Carry on"] {
    click_and_wait(tab, label)
  }

  expect are_the_same(stored(tab).present, stored(tab).pages[1].value)
  stroke(tab)
  hurry(tab, 8s)
  expect stored(tab).pages.map(page => page.yesterday?.is_changed) == [none, false, true]
}

test "with storage full the page says so and carries on, and the last good save is kept" {
  set_time_limit(8m)
  tab = open_page()
  stroke(tab)
  (good, notes) = (stored_bytes(tab), field_notes(tab))
  expect not tab.is_visible(unsaved)
  tab.set_storage_full(true)
  stroke(tab)
  hurry(tab, 1s)
  expect tab.is_visible(unsaved) and field_notes(tab) != notes

  click_and_wait(tab, "Diary")
  expect tab.is_visible("The opening")
  for label in ["Close the diary", "Undo"] { click_and_wait(tab, label) }
  expect field_notes(tab) == notes
  stroke(tab)
  tab.reload()
  expect tab.browser_messages() == ["Leave site?"] and holds(tab, good)
}

test "once there's room again, the warning goes and the browser doesn't ask" {
  set_time_limit(8m)
  tab = open_page(saved: save_of(Diary.of_new_mountain(1)), has_gpu: false)
  tab.set_storage_full(true)
  start_over(tab)
  expect tab.is_visible(unsaved)
  tab.set_storage_full(false)
  hide_and_show(tab)
  expect not tab.is_visible(unsaved)
  reload(tab)
  expect tab.browser_messages().is_empty()
}

test "a save that's damaged or breaks a rule gives a notice, and a fresh mountain that saves" {
  set_time_limit(8m)
  diary = Diary.of_new_mountain(1)
  saved = each(
    save_of(diary)[..300_000].list(),
    forged_save(diary, :off_the_map),
    forged_save(diary, :no_springs),
    forged_save(diary, :bold_calf),
  )

  tab = open_page(saved: saved, has_gpu: false)
  expect tab.is_visible(damaged)
  hide_and_show(tab)
  expect stored(tab).present.springs == Diary.of_new_mountain(3).present.springs
  reload(tab)
  expect not tab.is_visible(damaged)
}

data FakeShelf { hands_over: Bool }

FakeShelf is Shelf {
  fn fetch(self) -> Shelf.fetch {
    if @hands_over { :missing } else { :refused }
  }

  fn peek(self) -> Shelf.peek {
    if @hands_over { :missing } else { :refused }
  }

  fn store(self, _file: File) -> Shelf.store { :stored }
}

test "a save that the browser won't hand over isn't replaced"
    with Shelf = FakeShelf { hands_over: false } {
  set_time_limit(8m)
  tab = open_tab("/")
  wait(200ms)
  expect tab.is_visible(unsaved) and not tab.is_visible(damaged)
  start_over(tab)
  hide_and_show(tab)
  tab.reload()
  expect tab.browser_messages() == ["Leave site?"] and Shelf.store.calls.is_empty()
}

test "a change whose save is interrupted is still unsaved"
    with Shelf = FakeShelf { hands_over: true } {
  set_time_limit(8m)
  is_interrupted = each(true, false)
  tab = open_tab("/")
  if is_interrupted { Shelf.store.answer_next(:malformed) }
  start_over(tab)
  expect tab.is_visible(unsaved) == is_interrupted
  tab.reload()
  expect tab.browser_messages().has("Leave site?") == is_interrupted
}

test "a tab that can't tell whether another has saved says so, and saves only a change"
    with Shelf = FakeShelf { hands_over: true } {
  set_time_limit(8m)
  tab = open_tab("/")
  wait(200ms)
  Shelf.peek.answer_next(:refused)
  hide_and_show(tab)
  expect tab.is_visible(unsaved) and Shelf.store.calls.is_empty()
  wait(200ms)
  Shelf.peek.answer_next(:refused)
  start_over(tab)
  expect not tab.is_visible(unsaved) and Shelf.store.calls.size == 1
}

test "the browser asks before a reload throws away a ridge" {
  set_time_limit(8m)
  tab = open_page()
  tab.set_storage_full(true)
  stroke(tab)
  tab.reload()
  expect tab.browser_messages() == ["Leave site?"]
}

test "with storage full, the browser asks before leaving if, and only if, there was a change" {
  set_time_limit(8m)
  (tab, world) = (open_page(), twin())
  (slope, spring) = (vec2(300, 300), on_spring(world, 1))
  (tool, from, starts_over, asks) = each(
    ("Lower", slope, false, true),
    ("Smooth", slope, false, true),
    ("Watch", spring, false, true),
    ("Watch", slope, false, false),
    ("Watch", slope, true, true),
  )

  tab.set_storage_full(true)
  tab.click(tool)
  drag(tab, from, window / 2)
  if starts_over { start_over(tab) }
  tab.reload()
  expect tab.browser_messages().has("Leave site?") == asks
}

test "the page opens and saves the first mountain to the byte" {
  set_time_limit(8m)
  tab = open_page(has_gpu: false)
  hide_and_show(tab)
  expect fingerprint(stored_bytes(tab)) == (381_284, 1_670_454_336)
}
