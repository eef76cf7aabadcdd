// A calf walks in its mother's footprints, and finds its own way to her if it loses them.
import bytes { Bytes }
import ../rules/counts { is_count }
import ../rules/family { Family, Walker }
import ../rules/grid { Place }
import ../rules/ground { Ground }
import ./gait { Gait, Posture }
import ./trip { Trip }
import ./wayfinder { Wayfinder, edge_toward }

const steps_behind = 3
const lost_meters = 5.0
const found_meters = 2.0

// A calf goes this many times as fast as its mother.
pub const keeping_up: F32 = 1.1

pub type Calf { pub readonly gait: Gait, footprints: List<Place> = [], search: Search? = none }

pub Calf is Bytes

data Search { trip: Trip, wayfinder: Wayfinder }

pub fn Calf.new(place: Place) -> Calf { Calf { gait: Gait(place) } }

pub fn Calf.is_sound(self, walker: Walker) -> Bool {
  @gait.is_sound(walker.place) and is_count(walker.spent) and @search?.wayfinder.is_sound() != false
}

// Its mother goes no farther while this is true.
pub fn Calf.is_lost(self) -> Bool { @search is not none }

pub fn Calf.follow(
  edit self,
  edit family: Family,
  edit ground: Ground,
  posture: Posture,
  speed: F32,
  seconds: F32,
) {
  // It takes one step at a time, and only once it has been drawn at the end of the last.
  claim if old family.calf is some(before) {
    family.calf is some(after)
      and after.track.size <= before.track.size + 1
      and (after.place == before.place or @gait.has_reached(before.place))
  }

  claim identical(family.adult, old family.adult)

  place = family.calf?.place else return
  if @footprints.last() != family.adult.place { @footprints.push(family.adult.place) }
  @gait.follow(place, posture, speed * keeping_up, seconds)
  if not @gait.has_reached(place) { return }

  if place.meters_to(family.adult.place) > (if @is_lost() { found_meters } else { lost_meters }) {
    @seek_mother(place, edit family, edit ground)
  } else {
    @search = none
    if @footprints.size > steps_behind { @step_in_footprint(edit family, edit ground) }
  }
}

// If the ground has changed since she passed, it may take more than one step to reach a footprint.
fn Calf.step_in_footprint(edit self, edit family: Family, edit ground: Ground) {
  has_moved = edge_toward(@footprints[0], edit family, :calf, edit ground)
  is_there = family.calf is some(calf) and calf.place.meters_to(@footprints[0]) < 0.6
  if is_there or not has_moved { _ = @footprints.remove(0) }
}

fn Calf.seek_mother(edit self, from: Place, edit family: Family, edit ground: Ground) {
  if @search is none {
    @footprints.clear()
    @search = Search { trip: Trip(from, family.adult.place, 8.0), wayfinder: Wayfinder() }
  }

  if edit @search is some(search) {
    search.wayfinder.lead(edit family, :calf, edit ground, edit search.trip)
  }
}
