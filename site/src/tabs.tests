// Several tabs that share one save.
import random
import shading { vec2 }
import test_tabs { BrowserTab, open_tab, wait }
import ./diary/diary { Diary }
import ./life/mountain { place_at }
import ./shelf { file_name }
import ./testing/page {
  click_and_wait, drag, field_notes, hide_and_show, hurry, open_page, point_at, reload, start_over,
}
import ./testing/pixels { in_window, on_place, on_spring }
import ./testing/saves { behind, holds, save_of, stored, stored_bytes, unsaved }
import ./testing/scenes { are_the_same, first_mountain, near_spot, three_pages }

with test_tabs

fn raise_hill(tab: BrowserTab, x: F32) {
  point_at(tab, vec2(x, 350))
  tab.pointer_down()
  wait(1s)
  tab.pointer_up()
  wait(200ms)
}

// Whether a hill has been raised 150 pixels from the left of the picture, and from the right.
fn hills(saved: Diary) -> List<Bool> {
  (now, opening) = (saved.present.ground.soil, saved.pages[0].ground.soil)
  [20, 108].map(x => {
    column = List.filled_by(72, y => place_at(vec2(F32(x), F32(y))))
    column.any(place => now.height_at(place) > opening.height_at(place) + 1000)
  })
}

// It's paused on day 1, and in view again. A second tab has raised a hill on the left, played to
// day 4, and gone.
fn old_tab() -> BrowserTab {
  first = open_page(keys: ["p"])
  first.hide()
  wait(200ms)
  second = open_page(keys: ["p"])
  raise_hill(second, 150)
  hurry(second, 23s)
  second.hide()
  wait(200ms)
  second.close()
  first.show()
  wait(200ms)
  first
}

test "an old tab leaves newer work alone and says so, and a reload opens that work" {
  set_time_limit(16m)
  tab = old_tab()
  newer = stored_bytes(tab)
  expect stored(tab).pages.size == 4 and hills(stored(tab)) == [true, false]
  hide_and_show(tab)
  expect stored(tab).pages.size == 4
  hurry(tab, 8s)
  expect field_notes(tab)[0] == "Day 2, morning" and tab.is_visible(behind) and holds(tab, newer)

  tab.reload()
  tab.set_gpu_drawing(false)
  wait(300ms)
  expect tab.browser_messages().is_empty() and not tab.is_visible(behind)
  hide_and_show(tab)
  expect field_notes(tab)[0] == "Day 4, morning" and hills(stored(tab)) == [true, false]
}

test "a stroke in an old tab replaces the save whole, and the tab then saves as usual" {
  set_time_limit(16m)
  tab = old_tab()
  expect tab.is_visible(behind)
  raise_hill(tab, 810)
  expect not tab.is_visible(behind)
  expect stored(tab).pages.size == 1 and hills(stored(tab)) == [false, true]
  hurry(tab, 8s)
  expect stored(tab).pages.size == 2 and not tab.is_visible(behind)
}

// A tab, and what the rules say of it. No time passes without a GPU, so `mountain` is what it would
// save until it's changed.
data Visit { tab: BrowserTab, mountain: List<u8>, is_behind: Bool = false }

type Step = hide | reload | new_mountain | go_back

fn note_save(edit visits: [Visit], saver: Int) {
  for k, edit visit in visits { visit.is_behind = k != saver }
}

test "whatever three tabs do, only a change replaces a newer save, and those behind say so" {
  set_time_limit(16m)
  var rng = random.new(each(1, 2, 3)), saved = save_of(Diary.of_new_mountain(1))
  tabs = [open_page(saved: saved, has_gpu: false), open_tab("/"), open_tab("/")]
  var visits = tabs.map(tab => Visit { tab, mountain: saved })
  wait(300ms)
  for _ in 0..20 {
    (k, step) = (rng.below(3), Step.all[rng.below(4)])
    tab = tabs[k]
    match step {
      :hide | :reload => {
        hide_and_show(tab)
        if not visits[k].is_behind {
          saved = visits[k].mountain
          note_save(edit visits, k)
        }

        if step == :reload {
          reload(tab)
          visits[k] = Visit { tab, mountain: saved }
        }
      }
      :new_mountain | :go_back => {
        if step == :new_mountain { start_over(tab) } else { go_back(tab) }
        saved = stored_bytes(tab)
        is_its_own = (saved == visits[k].mountain) == (step == :go_back)
        expect is_its_own
        visits[k].mountain = saved
        note_save(edit visits, k)
      }
    }

    wait(200ms)
    expect holds(tab, saved)
    expect tabs.map(other => other.is_visible(behind)) == visits.map(visit => visit.is_behind)
  }

  expect tabs.all(tab => tab.browser_messages().is_empty())
}

fn go_back(tab: BrowserTab) {
  for label in ["Diary", "Carry on from here", "Carry on"] { click_and_wait(tab, label) }
}

test "a lone tab is never behind, however it's hidden, shown, played and reloaded" {
  set_time_limit(16m)
  var rng = random.new(1)
  tab = open_page(keys: ["p"])
  for _ in 0..16 {
    match rng.below(4) {
      0 => hurry(tab, 4s)
      1 => hide_and_show(tab)
      else => {
        // Its save may still be on the way as it goes.
        tab.hide()
        tab.reload()
        tab.show()
        tab.set_gpu_drawing(false)
        wait(300ms)
      }
    }

    expect not tab.is_visible(behind)
  }

  expect stored(tab).pages.size > 1
}

test "of two tabs that save at once, one wins whole, and the other is behind" {
  set_time_limit(16m)
  tabs = [open_page(keys: ["p"]), open_page(keys: ["p"])]
  hurry(tabs[1], 1s)
  for tab in tabs { tab.hide() }
  wait(200ms)
  for tab in tabs { tab.show() }
  wait(200ms)
  loser = if stored(tabs[0]).present.time > 20 { 0 } else { 1 }
  expect tabs[loser].is_visible(behind) and not tabs[1 - loser].is_visible(behind)
}

test "a change that met full storage is tried again, but never over a save that came after it" {
  set_time_limit(16m)
  (first, second) =
    (open_page(saved: save_of(Diary.of_new_mountain(1)), has_gpu: false), open_tab("/"))
  wait(200ms)
  start_over(second)
  first.set_storage_full(true)
  start_over(first)
  expect first.is_visible(unsaved) and first.is_visible(behind)
  first.set_storage_full(false)

  comes_after = each(true, false)
  if comes_after { hide_and_show(second) }
  seconds = stored_bytes(second)
  hide_and_show(first)
  expect holds(first, seconds) == comes_after and first.is_visible(behind) == comes_after
  reload(first)
  expect first.browser_messages().has("Leave site?") == comes_after
}

test "a save by a page from before there were stamps isn't replaced either" {
  set_time_limit(16m)
  tab = open_page(saved: save_of(Diary.of_new_mountain(1)), has_gpu: false)
  expect not tab.is_visible(behind)
  newer = save_of(Diary.of_new_mountain(2))
  tab.store_file(file_name, newer)
  hide_and_show(tab)
  expect tab.is_visible(behind) and holds(tab, newer)
}

test "in a tab that's behind, looking saves nothing, but a call, a spring drag or Undo does" {
  set_time_limit(16m)
  diary = first_mountain(46)
  (first, shown) = (open_page(saved: save_of(diary), keys: ["p", "w"]), in_window(diary))
  second = open_page(keys: ["p"])
  newer = put_behind(first, second)
  drag(first, vec2(300, 300), vec2(400, 300))
  for label in ["Diary", "Close the diary"] { click_and_wait(first, label) }
  first.press("ctrl+z")
  wait(200ms)
  expect first.is_visible(behind) and holds(first, newer)

  drag(first, vec2(790, 479), vec2(600, 500))
  expect not first.is_visible(behind)
  expect stored(first).present.herds[3].members[3].call is not none
  called = stored_bytes(first)

  _ = put_behind(first, second)
  drag(first, on_spring(shown, 3), on_place(shown, near_spot))
  expect not first.is_visible(behind) and stored(first).present.called_spots().size == 1
  expect stored(first).present.springs[3].meters_to(near_spot) < 1.1

  _ = put_behind(first, second)
  first.press("ctrl+z")
  wait(200ms)
  expect not first.is_visible(behind) and holds(first, called)
}

// While a tab is hidden, another starts a new mountain. This gives the save that the other made.
fn put_behind(tab: BrowserTab, other: BrowserTab) -> List<u8> {
  tab.hide()
  wait(200ms)
  start_over(other)
  wait(200ms)
  tab.show()
  wait(200ms)
  expect tab.is_visible(behind) and stored(tab).present.time == stored(tab).pages[0].time
  stored_bytes(other)
}

test "a new mountain is saved with one page, and a tab with the old one leaves it alone" {
  set_time_limit(8m)
  old_mountain = save_of(three_pages(1))
  (first, second) = (open_page(saved: old_mountain, has_gpu: false), open_tab("/"))
  wait(200ms)
  start_over(second)
  new_mountain = stored_bytes(second)
  expect stored(second).pages.size == 1
  expect are_the_same(stored(second).pages[0].value, stored(second).present)

  hide_and_show(first)
  expect holds(first, new_mountain)

  // They're both hidden at once.
  first.hide()
  second.hide()
  wait(200ms)
  expect holds(first, new_mountain)
}
