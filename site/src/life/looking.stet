// How an animal picks its next step. It follows each opening for a few meters with its eyes, and
// takes the first step of the one that seems cheapest. No route is ever planned.
import ../rules/family { Limit, feel }
import ../rules/grid { Place }
import ../rules/ground { Ground }
import ../rules/headings { Heading, ahead, heading_count, notches_between, turned }
import ../rules/ledge { Percent }
import ./trip { Trip }

// How many steps ahead an animal looks.
pub const sight = 6
const veering_cost = 60
const sharp_notches = 4
const sharp_turn_cost = 5500
pub const settling_steps = 17
const dithering_cost = 600
const dead_end_cost = 6000

// Untrodden ground matters most when it's right underfoot. If it counted as much farther off, an
// animal would see a trail run out at each hairpin, and cut the corner.
const wariness_costs = [15_000, 7000, 2500, 500, 0, 0]
const trusted_width = 60

// `run` counts the steps since the animal last turned sharply. `momentum` is how set it is on its
// heading, and `trust` is how much it cares for trails.
pub data Stance {
  place: Place,
  heading: Heading,
  limit: Limit,
  run: Int,
  momentum: Percent,
  trust: Percent,
}

pub fn is_sharp(from: Heading, to: Heading) -> Bool { notches_between(from, to) >= sharp_notches }

// One way that an animal could go. `cost` includes its guess for the rest of the trip.
pub data Glance { heading: Heading, places: List<Place>, cost: F64 }

// A glance along each heading whose first step is within the animal's limit.
pub fn look_around(ground: Ground, stance: Stance, trip: Trip) -> List<Glance> {
  var glances = List<Glance>()
  for heading in 0..heading_count {
    if glance_along(ground, stance, heading, trip) is some(glance) { glances.push(glance) }
  }

  glances
}

fn glance_along(ground: Ground, stance: Stance, heading: Heading, trip: Trip) -> Glance? {
  var latest = try imagine_step(ground, stance, heading, 0)
  var places: List<Place> = [latest.stance.place], effort = latest.effort
  while places.size < sight and latest.stance.place.meters_to(trip.goal) > 1.0 {
    latest = onward(ground, latest.stance, trip, places.size) else {
      effort += F64((sight - places.size) * dead_end_cost)
      break
    }

    places.push(latest.stance.place)
    effort += latest.effort
  }

  prospect = trip.prospect(ground, latest.stance.place, stance.limit)
  Glance { heading, places, cost: effort + prospect }
}

type Imagined { stance: Stance, effort: F64 }

// The best step that carries on in about the same direction.
fn onward(ground: Ground, stance: Stance, trip: Trip, steps_off: Int) -> Imagined? {
  var best: Imagined? = none, least = 0.0
  for notches in -2..=2 {
    next = imagine_step(ground, stance, turned(stance.heading, notches), steps_off) else continue
    cost = next.effort + trip.prospect(ground, next.stance.place, stance.limit)
    if best is none or cost < least { (best, least) = (next, cost) }
  }

  best
}

// Besides a step's energy, an animal minds untrodden ground, turning, and being near its limit.
fn imagine_step(ground: Ground, stance: Stance, heading: Heading, steps_off: Int) -> Imagined? {
  step = try feel(ground, stance.place, heading, stance.limit)
  strain = max(step.rise.abs() * 100 / max(stance.limit, 1) - 75, 0)
  wariness = wariness_costs[steps_off] * trusted_width / (trusted_width + step.footing)
  habit = (wariness * stance.trust + turning_cost(stance, heading) * stance.momentum) / 100
  Imagined {
    stance: Stance { ..stance, place: try ahead(stance.place, heading), heading },
    effort: F64(step.cost() + habit + strain * strain),
  }
}

// A sharp turn on a slope is awkward, and most of all for an animal that has only just made one.
fn turning_cost(stance: Stance, heading: Heading) -> Int {
  notches = notches_between(stance.heading, heading)
  if not is_sharp(stance.heading, heading) { return notches * notches * veering_cost }
  sharp_turn_cost + max(settling_steps - stance.run, 0) * dithering_cost
}
