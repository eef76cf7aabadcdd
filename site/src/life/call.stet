// The viewer has called an animal to a spot, and it's on its way there.
import bytes { Bytes }
import ../rules/family { Family, Limit, feel }
import ../rules/grid { Place }
import ../rules/ground { Ground }
import ../rules/headings { Heading, ahead, heading_count }
import ./day
import ./trip { Trip }
import ./wayfinder { Wayfinder }

// It's just short of 15, so that the clock's rounding can't add a tick.
const longest_seconds: F32 = 14.99
const arrival_meters = 1.0
const detour_leeway = 5.0

// A step is still straight if it gains this many meters, and ends this near to the line.
const least_gain = 0.9
const most_drift = 0.7

// `made_at` is a time of day, and the straight line to the spot begins at `start`. While that
// way is too steep, the animal is on a `detour`.
pub type Call {
  pub readonly spot: Place,
  pub readonly made_at: F32,
  pub readonly detour: Trip? = none,
  start: Place,
}

pub Call is Bytes

pub fn Call.new(start: Place, spot: Place, time: F32) -> Call {
  Call { spot, made_at: time, start }
}

pub fn Call.is_sound(self, time: F32) -> Bool { 0 <= @made_at <= time and @stands_at(time) }

pub fn Call.stands_at(self, time: F32) -> Bool {
  time - @made_at < longest_seconds and time < day.last_step
}

pub fn Call.is_answered_at(self, place: Place) -> Bool { place.meters_to(@spot) <= arrival_meters }

// Has the adult take its next step. It goes straight until that's too steep, and then finds its way
// as on any trip, until the rest is clear.
pub fn Call.lead(edit self, edit wayfinder: Wayfinder, edit family: Family, edit ground: Ground) {
  (here, limit) = (family.adult.place, family.limit())
  if @detour is not none {
    afresh = Call(here, @spot, @made_at)
    if afresh.is_clear(limit, ground) { self = afresh }
  }

  if @detour is none and @straight_on(here, limit, ground) is some(heading) {
    wayfinder.step(edit family, :adult, heading, edit ground)
    return
  }

  if @detour is none {
    @detour = Trip(here, @spot, detour_leeway)
    wayfinder.change_goal()
  }

  if edit @detour is some(trip) { wayfinder.lead(edit family, :adult, edit ground, edit trip) }
}

// Whether it could be walked straight, all the way from its start.
fn Call.is_clear(self, limit: Limit, ground: Ground) -> Bool {
  var at = @start
  while not @is_answered_at(at) {
    heading = @straight_on(at, limit, ground) else return false
    at = ahead(at, heading) else panic("it felt this step first")
  }

  true
}

// The step that keeps best to the line, of those that are straight and within the limit.
fn Call.straight_on(self, from: Place, limit: Limit, ground: Ground) -> Heading? {
  wanted = max(from.meters_to(@spot) - least_gain, arrival_meters)
  var best: Heading? = none, least = 0.0
  for heading in 0..heading_count {
    to = ahead(from, heading) else continue
    (left, drift) = (to.meters_to(@spot), to.meters_off_line(@start, @spot))
    if left > wanted or drift > most_drift or feel(ground, from, heading, limit) is none {
      continue
    }

    if best is none or left + drift < least { (best, least) = (heading, left + drift) }
  }

  best
}
