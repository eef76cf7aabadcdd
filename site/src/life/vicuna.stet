// A grown vicuña's day: down to the water, back up to sleep, and grazing whenever it's hungry.
import bytes { Bytes }
import random { Rng }
import shading { direction, vec2 }
import ../rules/counts { is_count }
import ../rules/family { Family }
import ../rules/grid { Place }
import ../rules/ground { Ground }
import ./calf { Calf, keeping_up }
import ./call { Call }
import ./day
import ./gait { Gait, Posture }
import ./looking { Glance }
import ./mountain { in_meters, place_at }
import ./trip { Trip }
import ./wayfinder { Tally, Wayfinder, edge_toward }

// These are in meters a second.
const walking_speed: F32 = 4.4
const trotting_speed: F32 = 6

const seconds_apart: F32 = 1.7
const arrival_meters = 3.5

pub type Activity = sleeping | seeking_water | drinking | grazing | going_home

// What a herd's members share. `time` is the time of day.
pub data Outing { time: F32, to_water: Trip, to_bed: Trip }

// `rank` is its turn to set out, and `spot` is where it wants to stand once a trip is over.
// `eaten` is energy, and `pause` is how many more seconds it'll keep its head down. While it has a
// `call`, its activity waits.
pub type Vicuna {
  pub readonly family: Family,
  pub readonly gait: Gait,
  pub readonly calf: Calf?,
  pub readonly activity: Activity = :sleeping,
  pub readonly wayfinder: Wayfinder = Wayfinder(),
  pub readonly last_descent: Tally? = none,
  pub readonly has_drunk: Bool = false,
  pub readonly is_home: Bool = true,
  pub readonly call: Call? = none,
  rank: F32,
  spot: Place? = none,
  spent_by_sunrise: Int = 0,
  eaten: Int = 0,
  pause: F32 = 0,
}
  claim every method { @family.continues(old @family) }
  // A calf that the rules know of is also one that follows her, and is drawn.
  claim (@calf is none) == (@family.calf is none)
  // Only the viewer makes a call, moves its spot or gives it more time.
  claim every method except [call_to] { @has_no_new_call(old self) }

pub Vicuna is Bytes

pub spec fn Vicuna.has_no_new_call(self, earlier: Vicuna) -> Bool {
  if @call is some(call) {
    earlier.call is some(was) and call.spot == was.spot and identical(call.made_at, was.made_at)
  }
}

pub fn Vicuna.new(family: Family, rank: Int) -> Vicuna {
  calf = family.calf.map(young => Calf(young.place))
  Vicuna { family, gait: Gait(family.adult.place), calf, rank: F32(rank) }
}

pub fn Vicuna.is_sound(self, rank: Int, time: F32) -> Bool {
  if @call is some(call) and not (call.is_sound(time) and @can_be_called(time)) { return false }
  if (@calf, @family.calf) is (some(calf), some(walker)) and not calf.is_sound(walker) {
    return false
  }

  spent = @family.adult.spent
  @rank == F32(rank)
    and @gait.is_sound(@family.adult.place)
    and @wayfinder.is_sound()
    and @last_descent?.is_sound() != false
    and is_count(spent)
    and 0 <= @spent_by_sunrise <= spent
    and 0 <= @eaten <= spent
    and @pause.is_finite()
}

pub fn Vicuna.live(
  edit self,
  edit ground: Ground,
  edit outing: Outing,
  edit rng: Rng,
  seconds: F32,
) {
  // It takes one step at a time, and only once it has been drawn at the end of the last.
  claim @family.adult.track.size <= old @family.adult.track.size + 1
  claim @family.adult.place == old @family.adult.place or @gait.has_reached(old @family.adult.place)

  // No call outlasts its 15 seconds, or keeps an animal up once stragglers have lain down.
  claim if @call is some(call) {
    (old outing).time - call.made_at < 15 and (old outing).time < day.last_step
  }

  // While it's called, it doesn't eat, drink or lie down.
  claim if @call is not none {
    @eaten == old @eaten and @has_drunk == old @has_drunk and @activity == old @activity
  }

  // A call ends only once it's within a meter, or its time is up.
  claim if old @call is some(call) and @call is none {
    (old @family.adult.place).meters_to(call.spot) <= 1.0
      or not ((old outing).time - call.made_at < 14.99 and (old outing).time < day.last_step)
  }

  if @call?.stands_at(outing.time) == false { @end_call(outing.time) }
  @pause = if @is_late(outing.time) { 0 } else { max(@pause - seconds, 0) }
  (posture, speed) = (@posture(), @speed(outing.time))
  @gait.follow(@family.adult.place, posture, speed, seconds)
  if edit @calf is some(calf) {
    calf.follow(edit @family, edit ground, posture, speed, seconds)
  }

  if @pause > 0 or not @gait.has_reached(@family.adult.place) { return }
  if @call?.is_answered_at(@family.adult.place) == true { @end_call(outing.time) }
  if @call is none { @decide(outing) }
  if not @is_waiting() { @act(edit ground, edit outing, edit rng) }
}

pub fn Vicuna.can_be_called(self, time: F32) -> Bool {
  @activity != :sleeping and time < day.last_step
}

// It leaves off whatever it was doing at the spring, and will graze wherever the call leaves it.
pub fn Vicuna.call_to(edit self, spot: Place, time: F32) {
  require @can_be_called(time)

  (@call, @spot, @pause) = (Call(@family.adult.place, spot, time), none, 0)
  if @activity == :drinking { @activity = :grazing }
}

// After sunset there's no time left to drink or graze, or morning would find it still up.
fn Vicuna.end_call(edit self, time: F32) {
  @call = none
  if time > day.sunset { @set_out(:going_home) } else { @wayfinder.change_goal() }
}

// An animal that's late trots, and stops for nothing.
fn Vicuna.is_late(self, time: F32) -> Bool {
  if @call is not none { return false }
  match @activity {
    :seeking_water => time > day.turning_home
    :going_home => time > day.sunset
    else => false
  }
}

fn Vicuna.speed(self, time: F32) -> F32 {
  if @is_late(time) { trotting_speed } else { walking_speed }
}

// How it and its calf look partway to the next tick, so that they move smoothly on any screen.
pub fn Vicuna.gaits(self, time: F32, since_tick: F32) -> (Gait, Gait?) {
  (posture, speed) = (@posture(), @speed(time))
  own = @gait.after(@family.adult.place, posture, speed, since_tick)
  (some(calf), some(walker)) = (@calf, @family.calf) else return (own, none)
  (own, calf.gait.after(walker.place, posture, speed * keeping_up, since_tick))
}

pub fn Vicuna.is_waiting(self) -> Bool { @calf is some(calf) and calf.is_lost() }

pub fn Vicuna.posture(self) -> Posture {
  if @activity == :sleeping { :lying } else if @pause > 0 { :head_down } else { :upright }
}

// Whether it's on one of its herd's trips.
pub fn Vicuna.is_traveling(self) -> Bool {
  @call is none and @activity is :seeking_water | :going_home
}

// The ways that it's weighing for its next step.
pub fn Vicuna.glances(self, ground: Ground, outing: Outing) -> List<Glance> {
  trip = @call?.detour else if @activity == :going_home { outing.to_bed } else { outing.to_water }
  @wayfinder.look(@family.adult, @family.limit(), ground, trip)
}

// Whether it's on the heels of another that's walking the same trip, or of her calf.
pub fn Vicuna.is_crowding(self, other: Vicuna) -> Bool {
  heels = other.calf?.gait.at else other.gait.at
  gap = min((heels - @gait.at).length(), (other.gait.at - @gait.at).length())
  @is_traveling() and @activity == other.activity and other.gait.striding > 0.9 and gap < 2.5
}

pub fn Vicuna.give_way(edit self) { @pause = max(@pause, 0.4) }

pub fn Vicuna.begin_day(edit self) {
  (@has_drunk, @spent_by_sunrise) = (false, @family.adult.spent)
}

pub fn Vicuna.spent_today(self) -> Int { @family.adult.spent - @spent_by_sunrise }

// A calf is counted along with its mother.
pub fn Vicuna.heads(self) -> Int {
  if @calf is none { 1 } else { 2 }
}

// Its spring has moved. Unless it has turned for home, it goes after it.
pub fn Vicuna.follow_spring(edit self) {
  if @activity == :seeking_water { @wayfinder.change_goal() }
  if @activity is :drinking | :grazing { @set_out(:seeking_water) }
}

fn Vicuna.decide(edit self, outing: Outing) {
  (place, own_time) = (@family.adult.place, outing.time - @rank * seconds_apart)
  (spring, bed) = (outing.to_water.goal, outing.to_bed.goal)
  match @activity {
    :sleeping if day.setting_out < own_time < day.turning_home => @set_out(:seeking_water)
    :seeking_water if place.meters_to(spring) < arrival_meters => {
      if not @has_drunk { @last_descent = @wayfinder.tally }
      (@activity, @spot, @has_drunk) = (:drinking, @own_spot(spring, 4.2), true)
    }
    :seeking_water if outing.time > day.last_drink => @set_out(:going_home)
    :grazing if own_time > day.turning_home => @set_out(:going_home)
    :going_home if place.meters_to(bed) < arrival_meters => {
      (@activity, @spot, @is_home) = (:sleeping, @own_spot(bed, 5.5), true)
    }
    :going_home if not (day.turning_home < outing.time < day.last_step) => @activity = :sleeping
    else => {}
  }
}

fn Vicuna.set_out(edit self, activity: Activity) {
  (@activity, @wayfinder, @spot, @is_home) = (activity, Wayfinder(), none, false)
}

// Turning by the golden angle spreads any number of animals around a circle.
fn Vicuna.own_spot(self, center: Place, radius: F32) -> Place {
  place_at(in_meters(center) + direction(@rank * 2.4) * vec2(radius, radius * 0.6))
}

fn Vicuna.act(edit self, edit ground: Ground, edit outing: Outing, edit rng: Rng) {
  if edit @call is some(call) {
    call.lead(edit @wayfinder, edit @family, edit ground)
    return
  }

  if @spot is some(spot) {
    if not edge_toward(spot, edit @family, :adult, edit ground) { @spot = none }
    return
  }

  match @activity {
    :seeking_water => @travel(edit ground, edit outing.to_water, edit rng)
    :going_home => @travel(edit ground, edit outing.to_bed, edit rng)
    :drinking => {
      @gait.face(outing.to_water.goal)
      (@activity, @pause) = (:grazing, 4)
    }
    :grazing => {
      around = direction(F32(rng.float()) * 6.3) * vec2(8, 4.5)
      (@spot, @pause) =
        (place_at(in_meters(outing.to_water.goal) + around), F32(rng.float()) * 3 + 2)
    }
    :sleeping => {}
  }
}

// It stops now and then to eat back all that it has spent, so a dear route is also a slow one. A
// mother has farther to go, and eats faster.
fn Vicuna.travel(edit self, edit ground: Ground, edit trip: Trip, edit rng: Rng) {
  hunger = @family.adult.spent - @eaten
  if hunger > 35_000 and rng.chance(0.15) {
    @eaten += hunger
    @pause = F32(hunger) / (if @calf is none { 14_000 } else { 34_000 })
  } else {
    @wayfinder.lead(edit @family, :adult, edit ground, edit trip)
  }
}
