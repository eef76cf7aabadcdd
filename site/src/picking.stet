// Which animal or spring is under the pointer. A pointer is a share of the window's width and
// height, and a point is in the picture's meters, as each reach is.
import shading { Vec2 }
import ./life/mountain { in_meters }
import ./life/pasture { Pasture, VicunaId }
import ./picture/animals
import ./picture/chalk { Line }
import ./picture/lens { Lens }

// An animal is taken by any part that's drawn, or else from this far off its body's middle.
const tap_reach: F32 = 6
const press_reach: F32 = 3
const press_reach_by_a_pool: F32 = 1.2

// A spring is taken from this far off its pool's middle. The very middle is always the spring's,
// whoever is wading in it.
const spring_reach: F32 = 4
const pool_middle: F32 = 2

pub type Target = animal(VicunaId) | spring(index: Int)

// The animal that a tap would watch.
pub fn tapped(pointer: Vec2, pasture: Pasture, lens: Lens) -> VicunaId? {
  animal_within(tap_reach, lens.from_window(pointer), pasture, lens)
}

// What a press would take hold of. It takes an animal only to call it.
pub fn pressed(pointer: Vec2, may_call: Bool, pasture: Pasture, lens: Lens) -> Target? {
  point = lens.from_window(pointer)
  spring = spring_within(spring_reach, point, pasture, lens)
  if may_call and spring_within(pool_middle, point, pasture, lens) is none {
    reach = if spring is none { press_reach } else { press_reach_by_a_pool }
    if animal_within(reach, point, pasture, lens) is some(id) and pasture.can_call(id) {
      return :animal(id)
    }
  }

  :spring(try spring)
}

// A ring on the ground, which shows that it's the one.
pub fn Target.ring(self, pasture: Pasture, lens: Lens) -> List<Line> {
  (at, reach) = match self {
    :animal(id) => (pasture.vicuna(id).gait.at, press_reach_by_a_pool)
    :spring(index) => (in_meters(pasture.springs[index]), spring_reach)
  }

  chalk.ring(at, reach + 0.5, pasture.ground.soil, lens)
}

// The spring whose pool's middle is nearest.
fn spring_within(reach: F32, point: Vec2, pasture: Pasture, lens: Lens) -> Int? {
  var best: Int? = none, nearest = reach
  for index, spring in pasture.springs {
    distance = (lens.standing(pasture.ground.soil, in_meters(spring)) - point).length()
    if distance < nearest { (best, nearest) = (index, distance) }
  }

  best
}

// The animal that's seen there, or else the one whose body's middle is nearest. For a calf, it's
// the mother.
fn animal_within(reach: F32, point: Vec2, pasture: Pasture, lens: Lens) -> VicunaId? {
  if animal_seen_at(point, pasture, lens) is some(id) { return id }
  var best: VicunaId? = none, nearest = reach
  for id in pasture.ids() {
    for middle in animals.middles_of(pasture.vicuna(id), pasture, lens) {
      distance = (middle - point).length()
      if distance < nearest { (best, nearest) = (id, distance) }
    }
  }

  best
}

// The dark line around an animal counts as part of it. Where they overlap, it's the one in front.
fn animal_seen_at(point: Vec2, pasture: Pasture, lens: Lens) -> VicunaId? {
  var best: VicunaId? = none, least_gap = animals.outline_meters, front: F32 = 0
  for id in pasture.ids() {
    for figure in animals.figures_of(pasture.vicuna(id), pasture, lens) {
      gap = figure.gap_to(point)
      if gap < least_gap or (gap == least_gap and figure.gait.at.y >= front) {
        (best, least_gap, front) = (id, gap, figure.gait.at.y)
      }
    }
  }

  best
}
