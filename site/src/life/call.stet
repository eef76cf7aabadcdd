// The viewer has called an animal to a spot, and it's on its way there.
import bytes { Bytes }
import ../rules/family { Family, Limit, feel }
import ../rules/grid { Place }
import ../rules/ground { Ground }
import ../rules/headings { Heading, ahead, heading_count }
import ./day
import ./wayfinder { Wayfinder }

// It's just short of 15, so that the clock's rounding can't add a tick.
const longest_seconds: F32 = 14.99
const arrival_meters = 1.0

// A step is still straight if it gains this many meters, and ends this near to the line.
const least_gain = 0.9
const most_drift = 0.7

// `made_at` is a time of day, and the straight line to the spot begins at `start`.
pub type Call { pub readonly spot: Place, pub readonly made_at: F32, start: Place }

pub Call is Bytes

pub fn Call.new(start: Place, spot: Place, time: F32) -> Call {
  Call { spot, made_at: time, start }
}

pub fn Call.is_sound(self, time: F32) -> Bool { 0 <= @made_at <= time and @stands_at(time) }

pub fn Call.stands_at(self, time: F32) -> Bool {
  time - @made_at < longest_seconds and time < day.last_step
}

pub fn Call.is_answered_at(self, place: Place) -> Bool { place.meters_to(@spot) <= arrival_meters }

// Has the adult take its next step, if there's any that it can take.
pub fn Call.lead(edit self, edit wayfinder: Wayfinder, edit family: Family, edit ground: Ground) {
  if @straight_on(family.adult.place, family.limit(), ground) is some(heading) {
    wayfinder.step(edit family, :adult, heading, edit ground)
  }
}

// The step that keeps best to the line, of those that are straight and within the limit.
fn Call.straight_on(self, from: Place, limit: Limit, ground: Ground) -> Heading? {
  wanted = max(from.meters_to(@spot) - least_gain, arrival_meters)
  var best: Heading? = none, least = 0.0
  for heading in 0..heading_count {
    to = ahead(from, heading) else continue
    (left, drift) = (to.meters_to(@spot), to.meters_off_line(@start, @spot))
    if left > wanted or drift > most_drift or feel(ground, from, heading, limit) is none {
      continue
    }

    if best is none or left + drift < least { (best, least) = (heading, left + drift) }
  }

  best
}
