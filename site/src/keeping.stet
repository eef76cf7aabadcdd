// Opens the saved diary, and saves it whenever that's due.
import browser
import router
import widgets/toasts
import ./diary/diary { Diary }
import ./diary/save_file
import ./life/pasture { Pasture }
import ./shelf { Shelf, file_name }

const damaged_notice = "The saved mountain was damaged, so this is a fresh one."

// `edits` is the diary's count when the save was made.
data Save { file: File, edits: Int }

pub var has_failed = false
var waiting: Save? = none
var edits = 0
var saved_edits = 0

// If the browser won't hand over its save, there may still be a good one, which mustn't be
// replaced.
var may_write = true

task guard_the_mountain {
  run while @edits != @saved_edits

  await router.ask_before_leaving("Leave this mountain? Your latest change isn't saved.")
}

pub fn load() -> Diary? {
  match await Shelf.fetch() {
    :found(saved) if save_file.read(saved) is some(diary) => return diary
    :found(_) | :unreadable => toasts.show(damaged_notice, kind: :warning, duration: 0s)
    :missing => {}
    else => (@may_write, @has_failed) = (false, true)
  }

  none
}

// `records` has each page by its day, ready to be saved. `recorded` and `edits` are the diary's
// counts as of those records, and as of the latest save.
pub type Keeper { records: Map<Int, Blob>, recorded: Int, edits: Int, has_new_page: Bool = false }

pub fn Keeper.new(diary: Diary) -> Keeper {
  records = Map.of(diary.pages, page => (page.days, record_of(page.value)))
  Keeper { records, recorded: diary.recorded, edits: diary.edits }
}

fn record_of(world: Pasture) -> Blob { Blob([Uint8Array(save_file.record(world))]) }

// Saves the diary if that's due. A stroke or a drag is saved once it's over.
pub fn keep_up(edit keeper: Keeper, diary: Diary, is_hidden: Bool) {
  @edits = diary.edits
  if not @may_write { return }
  if diary.recorded != keeper.recorded {
    keeper.add_new_pages(diary)

    // That's enough work for one frame.
    if not is_hidden { return }
  }

  if is_hidden or keeper.has_new_page or (diary.edits != keeper.edits and not diary.is_changing) {
    @waiting = keeper.save(diary)
    write()
  }
}

// A new page may have the same day as one that was dropped.
fn Keeper.add_new_pages(edit self, diary: Diary) {
  first_new = max(diary.pages.size - (diary.recorded - @recorded), 0)
  for page in diary.pages[first_new..] { @records[page.days] = record_of(page.value) }
  @records.retain((day, _) => diary.pages.any(page => page.days == day))
  (@recorded, @has_new_page) = (diary.recorded, true)
}

fn Keeper.save(edit self, diary: Diary) -> Save {
  (@edits, @has_new_page) = (diary.edits, false)
  pages = diary.pages.map(page => @records.get(page.days) else panic("each page has a record"))
  header = Uint8Array(save_file.header(diary))
  Save {
    file: File([header, Blob(pages), record_of(diary.present)], file_name),
    edits: diary.edits,
  }
}

// If saves come faster than the disk takes them, only the latest waits its turn.
action write() {
  skip if running

  while @waiting.take() is some(save) {
    is_stored = await Shelf.store(save.file) is :stored
    @has_failed = not is_stored
    if is_stored { @saved_edits = save.edits }
  }
}
