// Opens the saved diary, and saves it whenever that's due, unless another tab has saved since.
import browser
import router
import storage
import uuid
import widgets/toasts
import ./diary/diary { Diary }
import ./diary/save_file
import ./life/pasture { Pasture }
import ./shelf { Shelf, Stamp, file_name }
import ./standing { Standing }

const damaged_notice = "The saved mountain was damaged, so this is a fresh one."

// `edits` is the diary's count when the save was made.
data Save { contents: Blob, edits: Int }

pub var has_failed = false
var waiting: Save? = none
var edits = 0
var tried_edits = 0
var saved_edits = 0

// If the browser won't hand over its save, there may still be a good one, which mustn't be
// replaced. This then stays none, and nothing is saved.
var standing: Standing? = none
pub live is_behind = @standing?.is_behind() == true

live other_tabs = storage.watch(file_name, on.outside_change: check_on_other_tabs())

// A hidden tab may be frozen, and hear nothing.
task check_on_return {
  loop {
    await Window.wait_for(["visibilitychange"])
    if Window.is_visible() { check_on_other_tabs() }
  }
}

task guard_the_mountain {
  run while @edits != @saved_edits

  await router.ask_before_leaving("Leave this mountain? Your latest change isn't saved.")
}

pub fn load() -> Diary? {
  match await Shelf.fetch() {
    :found(stamp, saved) if save_file.read(saved) is some(diary) => {
      start_visit(stamp)
      return diary
    }
    :found(stamp, _) | :unreadable(stamp) => {
      start_visit(stamp)
      toasts.show(damaged_notice, kind: :warning, duration: 0s)
    }
    :missing => start_visit(none)
    else => @has_failed = true
  }

  none
}

fn start_visit(opened: Stamp?) {
  @standing = Standing("{uuid.v4(Random.bytes(16))}", opened)

  // One of them may have saved while this tab was reading.
  check_on_other_tabs()
}

action check_on_other_tabs() {
  queue if running

  _ = await look_at_shelf()
}

// Returns false if the browser won't say what it holds.
fn look_at_shelf() -> Bool {
  latest = match await Shelf.peek() {
    :found(stamp) => some(stamp)
    :missing => none
    else => return false
  }

  if edit @standing is some(standing) { standing.see(latest) }
  true
}

// `records` has each page by its day, ready to be saved. `recorded` and `edits` are the diary's
// counts as of those records, and as of the latest save.
pub type Keeper { records: Map<Int, Blob>, recorded: Int, edits: Int, has_new_page: Bool = false }

pub fn Keeper.new(diary: Diary) -> Keeper {
  records = Map.of(diary.pages, page => (page.days, record_of(page.value)))
  Keeper { records, recorded: diary.recorded, edits: diary.edits }
}

fn record_of(world: Pasture) -> Blob { Blob([Uint8Array(save_file.record(world))]) }

// Saves the diary if that's due. A stroke or a drag is saved once it's over.
pub fn keep_up(edit keeper: Keeper, diary: Diary, is_hidden: Bool) {
  @edits = diary.edits
  if @standing is none { return }
  if diary.recorded != keeper.recorded {
    keeper.add_new_pages(diary)

    // That's enough work for one frame.
    if not is_hidden { return }
  }

  if is_hidden or keeper.has_new_page or (diary.edits != keeper.edits and not diary.is_changing) {
    @waiting = keeper.save(diary)
    write()
  }
}

// A new page may have the same day as one that was dropped.
fn Keeper.add_new_pages(edit self, diary: Diary) {
  first_new = max(diary.pages.size - (diary.recorded - @recorded), 0)
  for page in diary.pages[first_new..] { @records[page.days] = record_of(page.value) }
  @records.retain((day, _) => diary.pages.any(page => page.days == day))
  (@recorded, @has_new_page) = (diary.recorded, true)
}

fn Keeper.save(edit self, diary: Diary) -> Save {
  (@edits, @has_new_page) = (diary.edits, false)
  pages = diary.pages.map(page => @records.get(page.days) else panic("each page has a record"))
  header = Uint8Array(save_file.header(diary))
  Save { contents: Blob([header, Blob(pages), record_of(diary.present)]), edits: diary.edits }
}

// If saves come faster than the disk takes them, only the latest waits its turn.
action write() {
  skip if running

  while @waiting.take() is some(save) {
    has_change = replace(edit @tried_edits, save.edits) != save.edits
    has_looked = await look_at_shelf()
    if not has_looked and not has_change {
      @has_failed = true
    } else if @standing?.take_turn(has_change) is some(name) {
      is_stored = await Shelf.store(File([save.contents], name)) is :stored
      @has_failed = not is_stored
      if is_stored { @saved_edits = save.edits }
      if is_stored and edit @standing is some(standing) { standing.catch_up() }
    }
  }
}
