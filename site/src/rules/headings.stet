// The directions that an animal can step in. Every step is a meter long.
import ./grid { Place, meter }

pub const heading_count = 48
pub const slant_count = heading_count / 2
const quarter_turn = heading_count / 4

// Heading 0 is to the right, and heading 12 is toward the viewer.
pub type Heading = Int where 0 <= it < heading_count

// A heading and its opposite have the same slant.
pub type Slant = Int where 0 <= it < slant_count

// The sines of a quarter turn's headings, in millimeters, rounded up.
const sines = [0, 131, 259, 383, 500, 609, 708, 794, 867, 924, 966, 992, 1000]

// How far a step goes to the right, and toward the viewer.
pub fn stride(heading: Heading) -> (Int, Int) {
  spec length_squared = result.0 * result.0 + result.1 * result.1
  claim meter * meter <= length_squared <= (meter + 2) * (meter + 2)

  (along, aside) = (sines[quarter_turn - heading % quarter_turn], sines[heading % quarter_turn])
  match heading / quarter_turn {
    0 => (along, aside)
    1 => (-aside, along)
    2 => (-along, -aside)
    else => (aside, -along)
  }
}

// Whether two places are a meter apart, or up to two millimeters more.
pub spec fn are_a_step_apart(from: Place, to: Place) -> Bool {
  opaque
  run_squared = (to.x - from.x) * (to.x - from.x) + (to.y - from.y) * (to.y - from.y)
  meter * meter <= run_squared <= (meter + 2) * (meter + 2)
}

// Where a step ends, unless that's off the map.
pub fn ahead(from: Place, heading: Heading) -> Place? {
  spec end_x = from.x + stride(heading).0
  spec end_y = from.y + stride(heading).1

  claim (result is not none) == (0 <= end_x < grid.width and 0 <= end_y < grid.depth)
  claim if result is some(to) {
    to.x == end_x and to.y == end_y and are_a_step_apart(from, to)
  }

  (across, down) = stride(heading)
  (x, y) = (from.x + across, from.y + down)
  if 0 <= x < grid.width and 0 <= y < grid.depth { Place { x, y } } else { none }
}

pub fn turned(heading: Heading, notches: Int) -> Heading {
  (heading + notches).floor_mod(heading_count)
}

pub fn notches_between(a: Heading, b: Heading) -> Int {
  min((a - b).abs(), heading_count - (a - b).abs())
}

pub fn slant_of(heading: Heading) -> Slant {
  claim heading == result or heading == result + slant_count

  heading % slant_count
}

// The shortest turn that lines one slant up with another, in notches.
pub fn swing(from: Slant, to: Slant) -> Int {
  claim (from + result).floor_mod(slant_count) == to and result.abs() <= quarter_turn

  (to - from + slant_count + quarter_turn) % slant_count - quarter_turn
}

expect stride(12) == (0, 1000) and stride(28) == (-867, -500)
expect ahead(Place { x: 400, y: 0 }, 24) is none
expect notches_between(47, 2) == 3
expect swing(23, 1) == 2 and swing(1, 23) == -2
