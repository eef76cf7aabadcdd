// Following one animal, to see what it sees.
import math { tau }
import shading { Vec2, direction, srgb, vec2, white }
import ./life/mountain { in_meters }
import ./life/pasture { Pasture }
import ./life/vicuna { Activity, Vicuna }
import ./picture/animals
import ./picture/chalk { Line }
import ./picture/lens { Lens }
import ./rules/grid { Place }
import ./rules/headings { heading_count }

const picking_reach: F32 = 6

// Only a call leaves an animal grazing farther than this from its spring.
const grazing_meters = 10.0
const chosen_color = srgb(0xffe23c).opaque()
const open_color = white.with_alpha(0.3)
const too_steep_color = srgb(0xff3c46).with_alpha(0.85)

// Which animal is being watched or called.
pub type Subject { pub readonly herd: Int, pub readonly rank: Int }

// The animal that's drawn at a spot in the window, or else the one whose body's middle is nearest,
// if any is within reach. For a calf, it's the mother.
pub fn pick(pointer: Vec2, pasture: Pasture, lens: Lens, reach: F32 = picking_reach) -> Subject? {
  if animals.drawn_at(lens.from_window(pointer), pasture, lens) is some((herd, rank)) {
    return Subject { herd, rank }
  }

  var best: Subject? = none, nearest = reach
  for herd in 0..pasture.herds.size {
    for rank in 0..pasture.herds[herd].members.size {
      subject = Subject { herd, rank }
      for body in subject.bodies(pasture, lens) {
        distance = (body - lens.from_window(pointer)).length()
        if distance < nearest { (best, nearest) = (subject, distance) }
      }
    }
  }

  best
}

fn Subject.animal(self, pasture: Pasture) -> read Vicuna { pasture.herds[@herd].members[@rank] }

pub fn Subject.can_be_called(self, pasture: Pasture) -> Bool {
  pasture.herds[@herd].can_call(@rank)
}

// Where it stands, on the map.
pub fn Subject.at(self, pasture: Pasture) -> Vec2 { @animal(pasture).gait.at }

// The middle of its body, in the picture.
pub fn Subject.drawn_at(self, pasture: Pasture, lens: Lens) -> Vec2 {
  lens.standing(pasture.ground.soil, @animal(pasture).gait.at) - vec2(0, 1.5)
}

// The middles of its body and its calf's, in the picture.
fn Subject.bodies(self, pasture: Pasture, lens: Lens) -> List<Vec2> {
  own = @drawn_at(pasture, lens)
  calf = @animal(pasture).calf else return [own]
  [own, lens.standing(pasture.ground.soil, calf.gait.at) - vec2(0, 1)]
}

pub fn Subject.caption(self, pasture: Pasture) -> Text {
  animal = @animal(pasture)
  own_limit = animal.family.adult.limit / 10
  doing = doings(animal, pasture.herds[@herd].outing.to_water.goal)
  if animal.family.calf is some(calf) {
    "A mother, {doing}. She could manage {own_limit}%, but keeps to her calf's {calf.limit / 10}%."
  } else {
    "A bachelor, {doing}. He can manage a grade of {own_limit}%."
  }
}

fn doings(animal: Vicuna, spring: Place) -> Str {
  is_called = animal.call is not none
  if animal.is_waiting() {
    return if is_called { "called, but waiting for her calf" } else { "waiting for her calf" }
  }

  if is_called { return "called to the flag" }
  is_far = animal.family.adult.place.meters_to(spring) > grazing_meters
  if animal.activity == :grazing and is_far { "grazing" } else { describe(animal.activity) }
}

table describe(activity: Activity) -> Str {
  :sleeping             => "resting"
  :seeking_water        => "on the way to water"
  :drinking or :grazing => "at the spring"
  :going_home           => "on the way to bed"
}

// A line for each way that it's weighing, and a short one for each step that it can't take.
pub fn Subject.sight_lines(self, pasture: Pasture, lens: Lens) -> List<Line> {
  animal = @animal(pasture)
  soil = pasture.ground.soil
  if not animal.is_traveling() and animal.call?.detour is none { return [] }
  glances = animal.glances(pasture.ground, pasture.herds[@herd].outing)
  (here, chosen) =
    (in_meters(animal.family.adult.place), glances.min_by(glance => glance.cost)?.heading)

  var lines = List<Line>()
  for heading in 0..heading_count {
    if glances.any(glance => glance.heading == heading) { continue }
    way = direction(F32(heading) / heading_count * tau)
    lines.push(Line {
      from: lens.standing(soil, here + way * 1.6),
      to: lens.standing(soil, here + way * 2.4),
      color: too_steep_color,
    })
  }

  for glance in glances.sorted_by(glance => glance.heading == chosen) {
    points = ([here] + glance.places.map(in_meters)).map(at => lens.standing(soil, at))
    lines.append(
      if glance.heading == chosen {
        chalk.through(points, chosen_color, 2.6)
      } else {
        chalk.through(points, open_color, 0.8)
      }
    )
  }

  lines
}
