// The present, and the pages that record how it came about. A page is the whole world, frozen.
import shading { Vec2 }
import ../life/pasture { Pasture, VicunaId }
import ../life/sculpting { Brush }
import ../rules/grid { Place }

const most_sunrises = 30
const most_undos = 10

// The first page is the opening, and the rest are sunrises. `undos` has the world as it was just
// before each of the latest changes. A change is a stroke, a spring's drag or a call, and
// `is_changing` is whether one is under way. To tell when a save is due, `recorded` counts the
// pages that have been added, and `edits` the times that the viewer has altered or replaced the
// present.
pub type Diary {
  pub readonly present: Pasture,
  pub readonly pages: List<Frozen<Pasture>>,
  pub readonly undos: List<Frozen<Pasture>> = [],
  pub readonly is_changing: Bool = false,
  pub readonly recorded: Int = 0,
  pub readonly edits: Int = 0,
}
  claim 1 <= @pages.size <= 1 + most_sunrises and @undos.size <= most_undos
  // Nothing is earlier than the opening.
  claim @pages[0].days <= @present.days
  claim every world in @pages { @pages[0].days <= world.days }
  claim every world in @undos { @pages[0].days <= world.days }
  claim every method except [start_over, carry_on, undo] { @present.continues(old @present) }
  // Whatever the viewer does to the present is counted, so it can't pass for saved.
  claim every method except [pass] { @edits > old @edits or identical(@present, old @present) }
  // Nothing alters a page. Each is just as it was recorded, unless it's of a day that has only now
  // dawned, and the opening is never dropped.
  claim every method except [start_over] {
    identical(@pages[0], (old @pages)[0]) and every page in @pages {
      page.days > old @present.days or any was in old @pages { identical(page, was) }
    }
  }

pub fn Diary.new(take opening: Pasture) -> Diary {
  Diary { pages: [Frozen.of(opening)], present: opening }
}

pub fn Diary.of_new_mountain(seed: u16) -> Diary { Diary(Pasture.opening(seed)) }

// This is none unless the pages are an opening, and then sunrises that lead up to the present.
pub fn Diary.restore(take pages: List<Pasture>, take present: Pasture) -> Diary? {
  if pages.first()?.days != 1 or pages.size > 1 + most_sunrises { return none }
  for k in 1..pages.size {
    if pages[k].days <= pages[k - 1].days or pages[k].time != 0 { return none }
  }

  if pages[pages.size - 1].days > present.days { return none }
  var frozen = List<Frozen<Pasture>>()
  for page in take pages { frozen.push(Frozen.of(page)) }
  Diary { present, pages: frozen }
}

pub fn Diary.start_over(edit self, seed: u16) {
  self = Diary { ..Diary.of_new_mountain(seed), recorded: @recorded + 1, edits: @edits + 1 }
}

pub fn Diary.pass(edit self, seconds: F32) {
  // Each sunrise adds a page, and none is dropped until the diary is full.
  claim @pages.size == min(old @pages.size + @present.days - old @present.days, 31)

  sunrises = @present.pass(seconds)
  for k, sunrise in take sunrises {
    invariant @pages.size == min(old @pages.size + k, 31)

    if @pages.size > most_sunrises { _ = @pages.remove(1) }
    @pages.push(Frozen.of(sunrise))
    @recorded += 1
  }
}

// A change's first edit keeps the world as it was for Undo, and its later ones leave that alone.
spec fn Diary.can_return_to(self, earlier: Diary) -> Bool {
  if earlier.is_changing { return @is_changing and identical(@undos, earlier.undos) }
  identical(self, earlier)
    or (@is_changing and @undos.last() is some(kept) and identical(kept.value, earlier.present))
}

pub fn Diary.sculpt(edit self, brush: Brush, center: Vec2, amount: F32) {
  claim @can_return_to(old self)

  if amount == 0 { return }
  @before_edit()
  @present.sculpt(brush, center, amount)
}

pub fn Diary.move_spring(edit self, index: Int, place: Place) {
  claim @can_return_to(old self)

  if place == @present.springs[index] { return }
  @before_edit()
  @present.move_spring(index, place)
}

pub fn Diary.call(edit self, id: VicunaId, spot: Place) {
  claim @can_return_to(old self)

  if not @present.can_call(id) { return }
  @before_edit()
  @present.call(id, spot)
}

fn Diary.before_edit(edit self) {
  @edits += 1
  if @is_changing { return }
  if @undos.size == most_undos { _ = @undos.remove(0) }
  @undos.push(Frozen.of(@present))
  @is_changing = true
}

pub fn Diary.end_change(edit self) { @is_changing = false }

pub fn Diary.carry_on(edit self, page: Int) {
  claim identical(@present, (old @pages)[page].value)
  claim identical(@pages[..], (old @pages)[..page + 1])

  // Nothing from later can be undone.
  claim every before in @undos { before.days < @present.days }

  today = @pages[page].days
  (@present, @is_changing) = (@pages[page].value, false)
  @pages.truncate(page + 1)
  @undos.retain(before => before.days < today)
  @edits += 1
}

pub fn Diary.undo_drops_a_page(self) -> Bool {
  @undos.last() is some(before) and @pages[@pages.size - 1].days > before.days
}

pub fn Diary.undo(edit self) {
  claim if (old @undos).last() is some(before) {
    identical(@present, before.value)
  } else {
    identical(self, old self)
  }

  claim (@pages.size < old @pages.size) == (old self).undo_drops_a_page()

  before = @undos.pop() else return
  (@present, @is_changing) = (before.into_owned(), false)
  while @pages[@pages.size - 1].days > @present.days { _ = @pages.pop() }
  @edits += 1
}
