// A grown vicuña, and her calf if she has one. Only this module can move an animal, so its rules
// hold whatever the rest of the world asks for.
import bytes { Bytes }
import ./energy { Step }
import ./grid { Place, meter }
import ./ground { Ground }
import ./headings { Heading, ahead, are_a_step_apart, slant_of }

// The most that an animal will rise or drop in a step, in millimeters.
pub type Limit = Int where 0 <= it <= energy.steepest

pub type Member = adult | calf

// A place where an animal has stood, and how far the ground then rose on the step to it.
pub data Footfall { place: Place, rise: Int }

// `spent` is all the energy that its steps have cost. `track` has every place where it has stood.
// That's only for proofs, and takes no memory.
pub type Walker {
  pub readonly place: Place,
  pub readonly heading: Heading = 0,
  pub readonly limit: Limit,
  pub readonly spent: Int = 0,
  pub readonly track: ProofOnly<List<Footfall>>,
}

fn Walker.new(place: Place, limit: Limit) -> Walker {
  Walker { place, limit, track: proof_only([Footfall { place, rise: 0 }]) }
}

// Whether it has come to where it stands by whole steps, with none steeper than a limit.
spec fn Walker.has_kept_to(self, limit: Int) -> Bool {
  @track.size > 0 and @track[@track.size - 1].place == @place and every k in 1..@track.size {
    are_a_step_apart(@track[k - 1].place, @track[k].place) and @track[k].rise.abs() <= limit
  }
}

spec fn Walker.continues(self, earlier: Walker) -> Bool {
  @limit == earlier.limit
    and earlier.track.size <= @track.size
    and every k in 0..earlier.track.size { @track[k] == earlier.track[k] }
}

pub type Family { pub readonly adult: Walker, pub readonly calf: Walker? }
  claim if @calf is some(calf) { calf.limit <= @adult.limit }
  // No animal has ever taken a step that's steeper than its own limit, or than its calf's.
  claim @adult.has_kept_to(@adult.limit)
  claim if @calf is some(calf) {
    calf.has_kept_to(calf.limit) and @adult.has_kept_to(calf.limit)
  }

data SavedWalker { place: Place, heading: Heading, limit: Limit, spent: Int }
pub SavedWalker is Bytes

fn Walker.saved(self) -> SavedWalker {
  SavedWalker { place: @place, heading: @heading, limit: @limit, spent: @spent }
}

// Its track starts afresh from where it stands.
fn SavedWalker.restored(self) -> Walker {
  Walker { ..Walker(@place, @limit), heading: @heading, spent: @spent }
}

pub Family is StandIn {
  fn stand_in(self) -> (SavedWalker, SavedWalker?) {
    (@adult.saved(), @calf.map(calf => calf.saved()))
  }

  fn from_stand_in(take saved: (SavedWalker, SavedWalker?)) -> Family? {
    (adult, calf) = saved
    if calf is some(young) and young.limit > adult.limit { return none }
    Family { adult: adult.restored(), calf: calf.map(young => young.restored()) }
  }
}

// Whether these are the same animals as earlier, with the same limits, and have only walked on
// since. Code that holds a family claims this, to show that it hasn't put another in its place.
pub spec fn Family.continues(self, earlier: Family) -> Bool {
  @adult.continues(earlier.adult)
    and (@calf is none) == (earlier.calf is none)
    and if @calf is some(calf) and earlier.calf is some(younger) { calf.continues(younger) }
}

pub fn Family.alone(place: Place, limit: Limit) -> Family {
  claim result.adult.place == place and result.adult.limit == limit and result.calf is none

  Family { adult: Walker(place, limit), calf: none }
}

// A calf is never bolder than its mother.
pub fn Family.with_calf(place: Place, limit: Limit, calf_limit: Limit) -> Family {
  claim result.adult.place == place and result.adult.limit == limit
  claim result.calf is some(calf) and calf.place == place and calf.limit == min(calf_limit, limit)

  Family { adult: Walker(place, limit), calf: Walker(place, min(calf_limit, limit)) }
}

// The limit that the whole family keeps to.
pub fn Family.limit(self) -> Limit {
  claim result == min(@adult.limit, @calf?.limit else energy.steepest)

  @calf?.limit else @adult.limit
}

// Whether a move's rise over its run, in millimeters a meter, is within a limit.
spec fn is_within(limit: Int, ground: Ground, from: Place, to: Place) -> Bool {
  rise = ground.soil.height_at(to) - ground.soil.height_at(from)
  from == to or (rise.abs() <= limit and are_a_step_apart(from, to))
}

// The mean of what the ledges under a step's middle and its end give to its slant.
spec fn footing_under(ground: Ground, from: Place, to: Place, heading: Heading) -> Int {
  (middle, end) = (ground.ledges[from.halfway_to(to).cell()], ground.ledges[to.cell()])
  (middle.footing(slant_of(heading)) + end.footing(slant_of(heading))) / 2
}

// The ground once a hoof has come down under a step's middle, and then another under its end.
spec fn walked_on(
  ground: Ground,
  from: Place,
  to: Place,
  heading: Heading,
  is_nursery: Bool,
) -> Ground {
  var after = ground
  after.tread(from.halfway_to(to).cell(), heading, is_nursery)
  after.tread(to.cell(), heading, is_nursery)
  after
}

// The step that lies this way, unless it's too steep or leaves the map.
pub fn feel(ground: Ground, from: Place, heading: Heading, limit: Limit) -> Step? {
  claim (result is not none)
    == (ahead(from, heading) is some(end) and ground.rise(from, end).abs() <= limit)
  claim if result is some(step) and ahead(from, heading) is some(end) {
    step.rise == ground.rise(from, end)
      and step.footing == footing_under(ground, from, end, heading)
  }

  to = try ahead(from, heading)
  rise = ground.rise(from, to)
  if rise.abs() > limit { return none }
  footing = (ground.footing(from.halfway_to(to), heading) + ground.footing(to, heading)) / 2
  Step { rise, footing }
}

// Has one of the family take a step, or refuse it.
pub fn Family.step(edit self, member: Member, heading: Heading, edit ground: Ground) -> Step? {
  // No animal takes a step that's steeper than its own limit, or than its calf's.
  claim is_within(old @adult.limit, old ground, old @adult.place, @adult.place)
  claim if old @calf is some(before) {
    @calf is some(calf)
      and calf.limit == before.limit
      and is_within(calf.limit, old ground, before.place, calf.place)
      and is_within(calf.limit, old ground, old @adult.place, @adult.place)
  }

  claim @adult.limit == old @adult.limit
  claim @continues(old self)

  // Walking never makes or loses soil.
  claim ground.soil.heights.sum() == old ground.soil.heights.sum()
  claim if result is none { identical(self, old self) and identical(ground, old ground) }

  // Any other step is taken, and paid for.
  claim if (old self).walker(member) is some(before) {
    ahead(before.place, heading) is not some(to)
      or (old ground).rise(before.place, to).abs() > (old self).limit()
      or (result is some(step)
        and step.rise == (old ground).rise(before.place, to)
        and @walker(member) is some(after)
        and after.place == to
        and after.spent == before.spent + step.cost())
  }

  // It pays for the ledges underfoot as they were, and then cuts those and no others.
  claim if result is some(step) {
    (old self).walker(member) is some(before)
      and @walker(member) is some(after)
      and ahead(before.place, heading) == after.place
      and after.heading == heading
      and after.track == before.track + [Footfall { place: after.place, rise: step.rise }]
      and step.footing == footing_under(old ground, before.place, after.place, heading)
      and identical(
        ground,
        walked_on(old ground, before.place, after.place, heading, old @calf is not none),
      )
  }

  // Only the one that was asked moves or pays.
  claim if member == :adult { identical(@calf, old @calf) } else { identical(@adult, old @adult) }

  (limit, is_nursery) = (@limit(), @calf is not none)
  if member == :adult { return @adult.step(heading, limit, is_nursery, edit ground) }
  if edit @calf is some(calf) { calf.step(heading, limit, is_nursery, edit ground) } else { none }
}

pub fn Family.walker(self, member: Member) -> Walker? {
  if member == :adult { @adult } else { @calf }
}

fn Walker.step(
  edit self,
  heading: Heading,
  limit: Limit,
  is_nursery: Bool,
  edit ground: Ground,
) -> Step? {
  to = try ahead(@place, heading)
  step = try feel(ground, @place, heading, limit)
  ground.tread(@place.halfway_to(to).cell(), heading, is_nursery)
  ground.tread(to.cell(), heading, is_nursery)
  (@place, @heading) = (to, heading)
  @spent += step.cost()
  @track = proof_only(@track + [Footfall { place: to, rise: step.rise }])
  step
}
