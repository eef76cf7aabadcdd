// The rules of saving: when a save is due, which one goes next, and whether this tab may store it.
// keeping.stet carries them out.
import ./diary/diary { Diary }
import ./shelf { Stamp }

// What a frame has to do. Recording a new page is enough work for one, so its save comes next time.
pub type Duty = nothing | record_pages | save

// `has_change` is whether it holds a change by the viewer that the tab hasn't yet tried to store.
pub data Save<Contents> { contents: Contents, has_change: Bool }

pub type Keeper<Contents> {
  // The page asks before leaving while there's an unsaved change, and tells of a failure.
  pub readonly has_unsaved_change: Bool = false,
  pub readonly has_failed: Bool = false,

  // The diary's two counts at the latest frame, and whether each has grown since a save was made.
  recorded: Int = 0,
  edits: Int = 0,
  has_new_page: Bool = false,
  has_new_change: Bool = false,

  // The save that's made, and is waiting for the disk.
  waiting: Save<Contents>? = none,

  // This tab's saves are named for its visit, and numbered. There's no visit until the browser has
  // handed over what it holds.
  visit: Text? = none,
  saves: Int = 0,

  // The save that this tab opened, the latest if another tab has made that since, and what that was
  // when this tab last tried to store a change.
  opened: Stamp? = none,
  newer: Stamp? = none,
  overruled: Stamp? = none,
}

pub fn Keeper.new() -> Keeper<Contents> { Keeper {} }

pub fn Keeper.start_visit(edit self, visit: Str, opened: Stamp?) {
  (@visit, @opened) = (visit, opened)
}

// If the browser won't hand over its save, there may still be a good one, which mustn't be
// replaced. So no visit starts, and nothing is ever due.
pub fn Keeper.note_refusal(edit self) { @has_failed = true }

// Call this on each frame. A save is due after a sunrise, once a change is over, and at once when
// the tab is hidden.
pub fn Keeper.duty(edit self, diary: Diary, is_hidden: Bool) -> Duty {
  has_just_added_a_page = diary.recorded != @recorded
  if has_just_added_a_page { @has_new_page = true }
  if diary.edits != @edits { (@has_new_change, @has_unsaved_change) = (true, true) }
  (@recorded, @edits) = (diary.recorded, diary.edits)

  if @visit is none { return :nothing }
  if is_hidden { return :save }
  if has_just_added_a_page { return :record_pages }
  if @has_new_page or (@has_new_change and not diary.is_changing) { :save } else { :nothing }
}

// If saves come faster than the disk takes them, only the latest waits its turn.
pub fn Keeper.queue(edit self, take contents: Contents) {
  @waiting = Save { contents, has_change: @has_untried_change() }
  (@has_new_page, @has_new_change) = (false, false)
}

fn Keeper.has_untried_change(self) -> Bool { @has_new_change or @waiting?.has_change == true }

pub fn Keeper.next_save(edit self) -> Save<Contents>? { @waiting.take() }

// Takes note of what the browser holds, which is none if nothing is saved.
pub fn Keeper.see(edit self, latest: Stamp?) {
  visit = @visit else return
  is_its_own = latest == @opened or latest?.name.starts_with(visit) == true
  @newer = if is_its_own { none } else { latest }
}

pub fn Keeper.is_behind(self) -> Bool { @newer is not none }

// The name to store a save under, or none if it has to be dropped. Only a change may replace
// another tab's save. It may take several tries to replace the one that's there now, but never a
// later one. `has_seen` is whether the browser has just said what it holds.
pub fn Keeper.permit(edit self, save: Save<Contents>, has_seen: Bool) -> Text? {
  if save.has_change {
    @overruled = @newer
  } else if not has_seen {
    @has_failed = true
    return none
  } else if @is_behind() and @newer != @overruled {
    return none
  }

  @saves += 1
  "{try @visit} {@saves}"
}

// The save that was permitted is over. The viewer may have made another change meanwhile.
pub fn Keeper.note_outcome(edit self, is_stored: Bool) {
  @has_failed = not is_stored
  if is_stored {
    (@has_unsaved_change, @newer) = (@has_untried_change(), none)
  }
}
