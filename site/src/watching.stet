// Following one animal, to see what it sees.
import math { tau }
import shading { direction, srgb, white }
import ./life/mountain { in_meters }
import ./life/pasture { Pasture, VicunaId }
import ./life/vicuna { Activity, Vicuna }
import ./picture/chalk { Line }
import ./picture/lens { Lens }
import ./rules/grid { Place }
import ./rules/headings { heading_count }

// Only a call leaves an animal grazing farther than this from its spring.
const grazing_meters = 10.0
const chosen_color = srgb(0xffe23c).opaque()
const open_color = white.with_alpha(0.3)
const too_steep_color = srgb(0xff3c46).with_alpha(0.85)

pub fn caption(id: VicunaId, pasture: Pasture) -> Text {
  animal = pasture.vicuna(id)
  own_limit = animal.family.adult.limit / 10
  doing = doings(animal, pasture.herds[id.herd].outing.to_water.goal)
  if animal.family.calf is some(calf) {
    "A mother, {doing}. She could manage {own_limit}%, but keeps to her calf's {calf.limit / 10}%."
  } else {
    "A bachelor, {doing}. He can manage a grade of {own_limit}%."
  }
}

fn doings(animal: Vicuna, spring: Place) -> Str {
  is_called = animal.call is not none
  if animal.is_waiting() {
    return if is_called { "called, but waiting for her calf" } else { "waiting for her calf" }
  }

  if is_called { return "called to the flag" }
  is_far = animal.family.adult.place.meters_to(spring) > grazing_meters
  if animal.activity == :grazing and is_far { "grazing" } else { describe(animal.activity) }
}

table describe(activity: Activity) -> Str {
  :sleeping             => "resting"
  :seeking_water        => "on the way to water"
  :drinking or :grazing => "at the spring"
  :going_home           => "on the way to bed"
}

// A line for each way that it's weighing, and a short one for each step that it can't take.
pub fn sight_lines(id: VicunaId, pasture: Pasture, lens: Lens) -> List<Line> {
  animal = pasture.vicuna(id)
  soil = pasture.ground.soil
  if not animal.is_traveling() and animal.call?.detour is none { return [] }
  glances = animal.glances(pasture.ground, pasture.herds[id.herd].outing)
  (here, chosen) =
    (in_meters(animal.family.adult.place), glances.min_by(glance => glance.cost)?.heading)

  var lines = List<Line>()
  for heading in 0..heading_count {
    if glances.any(glance => glance.heading == heading) { continue }
    way = direction(F32(heading) / heading_count * tau)
    lines.push(Line {
      from: lens.standing(soil, here + way * 1.6),
      to: lens.standing(soil, here + way * 2.4),
      color: too_steep_color,
    })
  }

  for glance in glances.sorted_by(glance => glance.heading == chosen) {
    points = ([here] + glance.places.map(in_meters)).map(at => lens.standing(soil, at))
    lines.append(
      if glance.heading == chosen {
        chalk.through(points, chosen_color, 2.6)
      } else {
        chalk.through(points, open_color, 0.8)
      }
    )
  }

  lines
}
