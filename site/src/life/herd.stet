// A herd sleeps on the high ground of its own strip of mountain, and drinks at the nearest spring.
import bytes { Bytes }
import random { Rng }
import ../rules/family { Family }
import ../rules/grid { Place, meter }
import ../rules/ground { Ground }
import ./day
import ./trip { Trip }
import ./vicuna { Outing, Vicuna }

pub table Kind | adults: Int | leeway: F64 {
  nursery      | 4           | 12.5
  bachelors    | 6           | 5.0
}

// `territory` is the x of the middle of its strip.
pub type Herd {
  pub readonly kind: Kind,
  pub readonly members: List<Vicuna>,
  pub readonly outing: Outing,
  pub readonly territory: Int,
}
  claim every method { @continues(old self) }
  claim every method except [call] { @has_no_new_call(old self) }

pub Herd is Bytes

// Whether it has the same families as earlier, and they have only walked on since.
pub spec fn Herd.continues(self, earlier: Herd) -> Bool {
  @members.size == earlier.members.size and every rank in 0..@members.size {
    @members[rank].family.continues(earlier.members[rank].family)
  }
}

pub spec fn Herd.has_no_new_call(self, earlier: Herd) -> Bool {
  @members.size == earlier.members.size
    and every rank in 0..@members.size { @members[rank].has_no_new_call(earlier.members[rank]) }
}

pub fn Herd.new(kind: Kind, territory: Int, ground: Ground, edit rng: Rng) -> Herd {
  bed = best_bed(ground, territory)
  members = List.filled_by(kind.adults, rank => Vicuna(new_family(kind, bed, edit rng), rank))
  staying = Trip(bed, bed, kind.leeway)
  Herd { kind, members, outing: Outing { time: 0, to_water: staying, to_bed: staying }, territory }
}

fn new_family(kind: Kind, bed: Place, edit rng: Rng) -> Family {
  place = Place.nearest(bed.x + rng.between(-5000, 5000), bed.y + rng.between(-3000, 2000))
  limit = rng.between(360, 380)
  match kind {
    :nursery => Family.with_calf(place, limit, rng.between(245, 255))
    :bachelors => Family.alone(place, limit)
  }
}

pub fn Herd.is_sound(self) -> Bool {
  for rank, member in @members {
    if not member.is_sound(rank, @outing.time) { return false }
    if (member.calf is none) != (@kind == :bachelors) { return false }
  }

  @members.size == @kind.adults
}

pub fn Herd.bed(self) -> Place { @outing.to_bed.goal }

pub fn Herd.can_call(self, rank: Int) -> Bool { @members[rank].can_be_called(@outing.time) }

pub fn Herd.call(edit self, rank: Int, spot: Place) { @members[rank].call_to(spot, @outing.time) }

pub fn Herd.live(
  edit self,
  edit ground: Ground,
  springs: [Place],
  edit rng: Rng,
  time: F32,
  seconds: F32,
) {
  spring = springs.min_by(place => place.meters_to(@bed())) else panic("there are no springs")
  if time < @outing.time {
    @outing.to_water = Trip(@bed(), spring, @kind.leeway)
    for edit member in @members { member.begin_day() }
  } else if spring != @outing.to_water.goal {
    @outing.to_water = Trip(@members[0].family.adult.place, spring, @kind.leeway)
    for edit member in @members { member.follow_spring() }
  }

  if @outing.time <= day.turning_home < time {
    @outing.to_bed = Trip(spring, @bed_for_tonight(ground), @kind.leeway)
  }

  @outing.time = time
  @keep_apart()
  for edit member in @members { member.live(edit ground, edit @outing, edit rng, seconds) }
}

// Each gives way to those that set out before it, so they walk in file and nobody waits in a
// circle.
fn Herd.keep_apart(edit self) {
  for rank in 1..@members.size {
    if @members[..rank].any(elder => @members[rank].is_crowding(elder)) {
      @members[rank].give_way()
    }
  }
}

// A herd keeps to its old bed unless another is clearly better.
fn Herd.bed_for_tonight(self, ground: Ground) -> Place {
  best = best_bed(ground, @territory)
  gain = appeal(ground, best, @territory) - appeal(ground, @bed(), @territory)
  if gain > meter { best } else { @bed() }
}

// The crags behind the first 11 meters are too bare to sleep on.
fn best_bed(ground: Ground, territory: Int) -> Place {
  var best = Place.nearest(territory, 11 * meter)
  for y in 11..70 {
    for x in -12..=12 {
      place = Place.nearest(territory + x * meter, y * meter)
      if appeal(ground, place, territory) > appeal(ground, best, territory) { best = place }
    }
  }

  best
}

// A good bed is high, level, and near the middle of the herd's strip.
fn appeal(ground: Ground, place: Place, territory: Int) -> Int {
  tilt = ground.rise(place, Place.nearest(place.x + meter, place.y)).abs()
    + ground.rise(place, Place.nearest(place.x, place.y + meter)).abs()
  ground.soil.height_at(place) - tilt * 4 - (place.x - territory).abs() / 5
}
