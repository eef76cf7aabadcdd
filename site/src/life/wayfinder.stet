// One animal's progress along a trip.
import bytes { Bytes }
import ../rules/counts { is_count }
import ../rules/family { Family, Limit, Member, Walker, feel }
import ../rules/ground { Ground }
import ../rules/headings { Heading, notches_between }
import ./looking { Glance, Stance, is_sharp, look_around }
import ./trip { Trip }
import ../rules/grid { Place }

// After this many steps that bring it no nearer, an animal starts to doubt where it is.
const patience = 5

// A hairpin is a turn of more than a right angle.
const hairpin_notches = 13

// `height_changed` adds up the millimeters of both climbs and drops.
pub data Tally { meters: Int = 0, height_changed: Int = 0, hairpins: Int = 0 }

pub fn Tally.percent_grade(self) -> Int { (@height_changed / max(@meters, 1) + 5) / 10 }

pub fn Tally.is_sound(self) -> Bool { [@meters, @height_changed, @hairpins].all(is_count) }

pub fn Tally.mean(routes: [Tally]) -> Tally? {
  if routes.is_empty() { return none }
  Tally {
    meters: routes.sum(route => route.meters) / routes.size,
    height_changed: routes.sum(route => route.height_changed) / routes.size,
    hairpins: (routes.sum(route => route.hairpins) + routes.size / 2) / routes.size,
  }
}

pub type Wayfinder {
  pub readonly tally: Tally = Tally {},
  run: Int = looking.settling_steps,
  least_left: F64 = 1e9,
  fruitless_steps: Int = 0,
}

pub Wayfinder is Bytes

pub fn Wayfinder.new() -> Wayfinder { Wayfinder {} }

pub fn Wayfinder.is_sound(self) -> Bool {
  @tally.is_sound() and is_count(@run) and is_count(@fruitless_steps) and @least_left >= 0.0
}

pub fn Wayfinder.change_goal(edit self) { self = Wayfinder { tally: @tally, run: @run } }

// What the animal sees from where it stands. It turns freely as it sets off and as it arrives. It
// loses faith in a trail that's leading nowhere, or a herd could wear a loop and never leave it.
pub fn Wayfinder.look(
  self,
  walker: Walker,
  limit: Limit,
  ground: Ground,
  trip: Trip,
) -> List<Glance> {
  under_way = (walker.place.meters_to(trip.goal) * 15.0 - 60.0).to_int_clamped(10, 100)
  stance = Stance {
    place: walker.place,
    heading: walker.heading,
    limit,
    run: @run,
    momentum: if @tally.meters == 0 { 0 } else { min(under_way + @fruitless_steps * 10, 100) },
    trust: (120 - @fruitless_steps * 20).clamp(0, under_way),
  }

  look_around(ground, stance, trip)
}

// Has the animal take the step that looks best, if there's any that it can take.
pub fn Wayfinder.lead(
  edit self,
  edit family: Family,
  member: Member,
  edit ground: Ground,
  edit trip: Trip,
) {
  walker = family.walker(member) else return
  glances = @look(walker, family.limit(), ground, trip)
  best = glances.min_by(glance => glance.cost) else return
  @step(edit family, member, best.heading, edit ground)

  left = trip.meters_left(ground, best.places[0], family.limit())
  @fruitless_steps = if left < @least_left { 0 } else { @fruitless_steps + 1 }
  @least_left = min(@least_left, left)
  if @fruitless_steps > patience { trip.doubt(walker.place) }
}

// Has the animal take a step that it has felt, and counts it in its route.
pub fn Wayfinder.step(
  edit self,
  edit family: Family,
  member: Member,
  heading: Heading,
  edit ground: Ground,
) {
  walker = family.walker(member) else return
  step = family.step(member, heading, edit ground) else panic("it felt this step first")

  is_hairpin = notches_between(walker.heading, heading) >= hairpin_notches
  if is_hairpin and min(@run, @tally.meters) >= 3 { @tally.hairpins += 1 }
  @run = if is_sharp(walker.heading, heading) and @tally.meters > 0 { 0 } else { @run + 1 }
  @tally.meters += 1
  @tally.height_changed += step.rise.abs()
}

// For a place that's close by, the animal just takes whichever step ends nearest to it. This
// returns false if none would bring it any nearer.
pub fn edge_toward(goal: Place, edit family: Family, member: Member, edit ground: Ground) -> Bool {
  from = family.walker(member)?.place else return false
  var best: Heading? = none, nearest = from.meters_to(goal) - 0.1
  for heading in 0..headings.heading_count {
    to = headings.ahead(from, heading) else continue
    if to.meters_to(goal) < nearest and feel(ground, from, heading, family.limit()) is not none {
      (best, nearest) = (heading, to.meters_to(goal))
    }
  }

  best is some(heading) and family.step(member, heading, edit ground) is not none
}
