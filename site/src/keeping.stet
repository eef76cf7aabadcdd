// Opens the saved diary, and saves it whenever the keeper says so. keeper.stet has the rules.
import browser
import router
import storage
import uuid
import widgets/toasts
import ./diary/diary { Diary }
import ./diary/save_file { Writer }
import ./keeper { Keeper }
import ./shelf { Shelf, Stamp, file_name }

const damaged_notice = "The saved mountain was damaged, so this is a fresh one."

var keeper = Keeper<Blob>()
pub live has_failed = @keeper.has_failed
pub live is_behind = @keeper.is_behind()

live other_tabs = storage.watch(file_name, on.outside_change: check_on_other_tabs())

// A hidden tab may be frozen, and hear nothing.
task check_on_return {
  loop {
    await Window.wait_for(["visibilitychange"])
    if Window.is_visible() { check_on_other_tabs() }
  }
}

task guard_the_mountain {
  run while @keeper.has_unsaved_change

  await router.ask_before_leaving("Leave this mountain? Your latest change isn't saved.")
}

pub fn load() -> Diary? {
  match await Shelf.fetch() {
    :found(stamp, saved) if save_file.read(saved) is some(diary) => {
      start_visit(stamp)
      return diary
    }
    :found(stamp, _) | :unreadable(stamp) => {
      start_visit(stamp)
      toasts.show(damaged_notice, kind: :warning, duration: 0s)
    }
    :missing => start_visit(none)
    else => @keeper.note_refusal()
  }

  none
}

fn start_visit(opened: Stamp?) {
  @keeper.start_visit("{uuid.v4(Random.bytes(16))}", opened)

  // One of them may have saved while this tab was reading.
  check_on_other_tabs()
}

action check_on_other_tabs() {
  queue if running

  _ = await look_at_shelf()
}

// Returns false if the browser won't say what it holds.
fn look_at_shelf() -> Bool {
  match await Shelf.peek() {
    :found(stamp) => @keeper.see(stamp)
    :missing => @keeper.see(none)
    else => return false
  }

  true
}

pub fn keep_up(edit writer: Writer, diary: Diary, is_hidden: Bool) {
  match @keeper.duty(diary, is_hidden) {
    :nothing => {}
    :record_pages => writer.record_pages(diary)
    :save => {
      @keeper.queue(writer.save(diary))
      store_saves()
    }
  }
}

action store_saves() {
  skip if running

  while @keeper.next_save() is some(save) {
    has_seen = await look_at_shelf()
    name = @keeper.permit(save, has_seen) else continue
    outcome = await Shelf.store(File([save.contents], name))
    @keeper.note_outcome(outcome is :stored)
  }
}
