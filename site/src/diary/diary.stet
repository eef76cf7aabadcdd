// The present, and the pages that record how it came about. A page is the whole world, frozen.
import shading { Vec2 }
import ../life/pasture { Pasture }
import ../life/sculpting { Brush }
import ../rules/grid { Place }

// A mountain opens this far into the first morning, when the herds are already on their way.
const opening_time: F32 = 14
const most_sunrises = 30

// The first page is the opening, and the rest are sunrises.
pub type Diary { pub readonly present: Pasture, pub readonly pages: List<Frozen<Pasture>> }
  claim 1 <= @pages.size <= 1 + most_sunrises
  claim every method { @present.continues(old @present) }

pub fn Diary.new(take opening: Pasture) -> Diary {
  Diary { pages: [Frozen.of(opening)], present: opening }
}

pub fn Diary.of_new_mountain(seed: u16) -> Diary {
  var pasture = Pasture(seed)
  pasture.advance(opening_time)
  Diary(pasture)
}

pub fn Diary.pass(edit self, seconds: F32) {
  sunrises = @present.pass(seconds)
  for sunrise in take sunrises {
    if @pages.size > most_sunrises { _ = @pages.remove(1) }
    @pages.push(Frozen.of(sunrise))
  }
}

pub fn Diary.sculpt(edit self, brush: Brush, center: Vec2, amount: F32) {
  @present.sculpt(brush, center, amount)
}

pub fn Diary.move_spring(edit self, index: Int, place: Place) { @present.move_spring(index, place) }
