// Where this tab stands with the others, which all share one save.
import ./shelf { Stamp }

// Each save that this tab makes is named for its `visit`, and numbered. `opened` is the save that
// it opened, and `newer` is the latest, if another tab has made that since. `overruled` is what
// `newer` was at the viewer's latest change.
pub type Standing {
  visit: Text,
  opened: Stamp?,
  saves: Int = 0,
  newer: Stamp? = none,
  overruled: Stamp? = none,
}

pub fn Standing.new(visit: Str, opened: Stamp?) -> Standing { Standing { visit, opened } }

// Takes note of what the browser holds, which is none if nothing is saved.
pub fn Standing.see(edit self, latest: Stamp?) {
  is_its_own = latest == @opened or latest?.name.starts_with(@visit) == true
  @newer = if is_its_own { none } else { latest }
}

pub fn Standing.is_behind(self) -> Bool { @newer is not none }

// The name for its next save, or none if it mustn't save. A change may replace the save that's
// there now, even if that takes several tries, but not a later one.
pub fn Standing.take_turn(edit self, has_change: Bool) -> Text? {
  if has_change { @overruled = @newer }
  if @is_behind() and @newer != @overruled { return none }
  @saves += 1
  "{@visit} {@saves}"
}

pub fn Standing.catch_up(edit self) { @newer = none }
