// The little shelf that hooves cut into one cell.
import ./headings { Slant, slant_count, swing }

pub const full_width = 240
pub const hoof_width = 12

// A ledge is no help to a step that crosses it by this many notches.
const crossing = 6

pub type Width = Int where 0 <= it <= full_width
pub type Percent = Int where 0 <= it <= 100

// `nursery` is how much of its recent traffic has been mothers and calves.
pub data Ledge { width: Width = 0, slant: Slant = 0, nursery: Percent = 0 }

// How much of the ledge's width is underfoot, for a step on this slant.
pub fn Ledge.footing(self, slant: Slant) -> Width {
  claim if slant == @slant { result == @width }

  // It helps less on any other slant, and not at all at 45 degrees or more.
  claim if slant != @slant { result < @width or result == 0 }
  claim if swing(@slant, slant).abs() * 4 >= slant_count { result == 0 }

  @width * max(crossing - swing(@slant, slant).abs(), 0) / crossing
}

// The ledge after one more hoof. A faint one takes the hoof's slant, and a worn one turns a notch.
pub fn Ledge.trodden(self, slant: Slant, is_nursery: Bool) -> Ledge {
  claim result.width == min(@width + hoof_width, full_width)
  claim result.footing(slant) >= @footing(slant)
  claim if @width == 0 or (slant == @slant and @width < full_width) {
    result.footing(slant) > @footing(slant)
  }

  notch = swing(@slant, slant).clamp(-1, 1)
  share = if is_nursery { 100 } else { 0 }
  is_faint = @width < hoof_width
  Ledge {
    width: min(@width + hoof_width, full_width),
    slant: if is_faint { slant } else { (@slant + notch + slant_count) % slant_count },
    nursery: if is_faint { share } else { (@nursery * 7 + share) / 8 },
  }
}

// The ledge after a while in the wind and frost, which take more from a wide one.
pub fn Ledge.weathered(self) -> Ledge {
  claim result == Ledge { ..self, width: result.width }

  // It always takes something, but less than one hoof adds.
  claim result.width < @width or result.width == 0
  claim result.width > @width - hoof_width

  Ledge { ..self, width: max(@width - 2 - @width / 48, 0) }
}
