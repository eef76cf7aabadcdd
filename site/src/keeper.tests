// Saves that overlap, which a test's browser is too quick to show. Here a save holds just a number.
// keeping.tests and tabs.tests try the other rules of saving, on the page.
import ./rules/grid { Place }

data Tab { keeper: Keeper<Int>, diary: Diary }

fn Tab.new() -> Tab {
  var keeper = Keeper<Int>()
  keeper.start_visit("this tab", none)
  Tab { keeper, diary: Diary.of_new_mountain(1) }
}

fn Tab.move_spring(edit self) { @diary.move_spring(0, Place { x: @diary.edits, y: 0 }) }

// The tab is hidden, and makes a save with this number.
fn Tab.hide(edit self, number: Int) {
  expect @keeper.duty(@diary, true) == :save
  @keeper.queue(number)
}

// Starts to store the save that's waiting, and gives its number unless it's dropped.
fn Tab.start_storing(edit self, has_seen: Bool = true) -> Int? {
  save = try @keeper.next_save()
  @keeper.permit(save, has_seen).map(_ => save.contents)
}

test "only the latest save waits, and it answers for the change in one that it replaced" {
  var tab = Tab()
  (has_change, is_behind) = (each(true, false), each(true, false))
  if has_change { tab.move_spring() }
  for number in 1..=3 { tab.hide(number) }

  // Either another tab has saved, or the browser won't say.
  if is_behind { tab.keeper.see(Stamp { name: "another tab 1", time: 0.0 }) }
  expect tab.start_storing(has_seen: is_behind) == if has_change { 3 } else { none }
  expect tab.start_storing() is none
}

test "a change that's made during a save is unsaved until a later one is stored" {
  var tab = Tab()
  tab.move_spring()
  tab.hide(1)
  expect tab.start_storing() == 1

  // It may still be under way as the first save ends, or have a save of its own waiting.
  tab.move_spring()
  expect tab.keeper.duty(tab.diary, false) == :nothing
  if each(true, false) { tab.hide(2) }
  tab.keeper.note_outcome(true)
  expect tab.keeper.has_unsaved_change

  tab.hide(3)
  expect tab.start_storing() == 3 and tab.keeper.has_unsaved_change
  tab.keeper.note_outcome(true)
  expect not tab.keeper.has_unsaved_change
}

test "a sunrise's page is recorded in one frame and saved in the next, unless the tab is hidden" {
  var tab = Tab()
  tab.diary.pass(107)
  if each(true, false) {
    for duty in [Duty.record_pages, :save] { expect tab.keeper.duty(tab.diary, false) == duty }
    tab.keeper.queue(1)
  } else {
    tab.hide(1)
  }

  expect tab.keeper.duty(tab.diary, false) == :nothing and not tab.keeper.has_unsaved_change
}
