// The whole living mountain: its ground, its springs and its herds, through the days.
import bytes { Bytes }
import random { Rng }
import shading { Vec2 }
import ../rules/counts { is_count }
import ../rules/family { Family }
import ../rules/grid { Place, cell_count, meter }
import ../rules/ground { Ground }
import ../rules/soil { Soil }
import ./day
import ./figures { Figures }
import ./herd { Herd, Kind }
import ./mountain
import ./sculpting { Brush }
import ./vicuna { Vicuna }

const tick_seconds: F32 = 1.0 / 25
const weatherings_a_day = 9

// A mountain opens this far into the first morning, when the herds are already on their way.
const opening_time: F32 = 14

const territories: List<(Kind, Int)> = [
  (:nursery, 19), (:bachelors, 50), (:nursery, 81), (:bachelors, 111),
]

// Which adult, by its herd's number and its rank there. A calf goes by its mother's.
pub data VicunaId { herd: Int, rank: Int }

// `time` is in seconds since sunrise, and `since_tick` is the seconds that don't yet make a tick.
// The weather works its way through the cells in order, and `weathered` is how many it has visited
// today. `changed_on` is the latest day on which the viewer has worked on it.
pub type Pasture {
  pub readonly ground: Ground,
  pub readonly springs: List<Place>,
  pub readonly herds: List<Herd>,
  pub readonly days: Int = 1,
  pub readonly time: F32 = 0,
  pub readonly since_tick: F32 = 0,
  pub readonly changed_on: Int? = none,
  pub readonly yesterday: Figures? = none,
  weathered: Int = 0,
  rng: Rng,
}
  // Neither time nor the viewer adds or drops an animal, changes its limit, or moves it except by
  // its own steps.
  claim every method { @continues(old self) }
  claim every method { @days >= old @days }
  // Nothing moves a spring, or adds or removes soil, without marking the day as changed.
  claim every method {
    @changed_on == @days
      or (@changed_on == old @changed_on
        and @springs == old @springs
        and @ground.soil.supply == old @ground.soil.supply)
  }
  // Nothing else calls an animal, or makes a call last longer.
  claim every method except [call] {
    every k in 0..@herds.size { @herds[k].has_no_new_call((old @herds)[k]) }
  }

pub Pasture is Bytes

pub spec fn Pasture.continues(self, earlier: Pasture) -> Bool {
  @herds.size == earlier.herds.size
    and every k in 0..@herds.size { @herds[k].continues(earlier.herds[k]) }
}

pub fn Pasture.new(seed: u16) -> Pasture {
  var rng = random.new(seed)
  ground = Ground(mountain.raise(seed))
  springs = territories.map(
    ((_, x)) => Place.nearest((x + rng.between(-4, 4)) * meter, rng.between(59, 61) * meter)
  )
  herds = territories.map(((kind, x)) => Herd(kind, x * meter, ground, edit rng))
  Pasture { ground, springs, herds, rng }
}

// A new mountain, as the viewer first sees it. That's exactly at a tick, so the third of a
// microsecond that rounding leaves over is dropped.
pub fn Pasture.opening(seed: u16) -> Pasture {
  var pasture = Pasture(seed)
  _ = pasture.pass(opening_time)
  pasture.since_tick = 0
  pasture
}

// This is none unless the bytes hold a mountain that keeps the rules, and can be carried on from.
// Decoding checks what the types say: places are on the map, the soil adds up, and no calf is
// bolder than its mother. Each part's `is_sound` checks the rest.
pub fn Pasture.read(saved: [u8]) -> Pasture? {
  pasture = try bytes.try_decode<Pasture>(saved)
  if pasture.is_sound() { pasture } else { none }
}

fn Pasture.is_sound(self) -> Bool {
  @springs.size == territories.size
    and @herds.map(herd => (herd.kind, herd.territory))
      == territories.map(((kind, x)) => (kind, x * meter))
    and @herds.all(herd => herd.is_sound() and herd.outing.time == @time)
    and is_count(@ground.soil_cut)
    and is_count(@days)
    and 0 <= @time < day.length
    and 0 <= @since_tick < tick_seconds
    and @weathered == weathering_due(@time)
    and (if @yesterday is some(figures) { @days > 1 and figures.is_sound() } else { @days == 1 })
}

// Lets time pass in even ticks, so that what happens doesn't depend on the pace or the frame rate.
// It returns the mountain as it was at each sunrise on the way.
pub fn Pasture.pass(edit self, seconds: F32) -> List<Pasture> {
  claim result.size == @days - old @days
  claim every sunrise in result { old @days < sunrise.days <= @days }

  // Nothing that happens by itself makes or loses any soil.
  claim @ground.soil.heights.sum() == old @ground.soil.heights.sum()

  // Nor does anything move it, apart from the animals' own steps and the weather.
  claim never uses Soil.spill except [Ground.tread, Ground.weather]
  claim never uses Ground.tread except [Family.step]
  claim never uses Soil.reshape
  claim never uses Ground.new

  var sunrises = List<Pasture>()
  due = replace(edit @since_tick, 0) + seconds
  left_over = due % tick_seconds
  for _ in 0..((due - left_over) / tick_seconds).round().to_int_clamped() {
    today = @days
    @tick()
    if @days != today { sunrises.push(self) }
  }

  @since_tick = left_over
  sunrises
}

fn Pasture.tick(edit self) {
  @time += tick_seconds
  if @time >= day.length {
    @yesterday = Figures(@herds, @changed_on == @days)
    (@days, @time, @weathered) = (@days + 1, 0, 0)
  }

  due = weathering_due(@time)
  for visit in @weathered..due { @ground.weather(visit % cell_count) }
  @weathered = due

  for edit herd in @herds {
    herd.live(edit @ground, @springs, edit @rng, @time, tick_seconds)
  }
}

fn weathering_due(time: F32) -> Int {
  (time / day.length * weatherings_a_day * cell_count).to_int_clamped()
}

pub fn Pasture.move_spring(edit self, index: Int, place: Place) {
  @springs[index] = place
  @changed_on = @days
}

pub fn Pasture.sculpt(edit self, brush: Brush, center: Vec2, amount: F32) {
  sculpting.dab(edit @ground, brush, center, amount)
  @changed_on = @days
}

pub fn Pasture.ids(self) -> List<VicunaId> {
  var all = List<VicunaId>()
  for herd in 0..@herds.size {
    for rank in 0..@herds[herd].members.size { all.push(VicunaId { herd, rank }) }
  }

  all
}

pub fn Pasture.vicuna(self, id: VicunaId) -> read Vicuna { @herds[id.herd].members[id.rank] }

pub fn Pasture.can_call(self, id: VicunaId) -> Bool { @herds[id.herd].can_call(id.rank) }

// Calls an adult to a spot, unless it's asleep or it's time that it was.
pub fn Pasture.call(edit self, id: VicunaId, spot: Place) {
  spec animal = (old @herds)[id.herd].members[id.rank]
  spec time = (old @herds)[id.herd].outing.time
  claim if animal.activity != :sleeping and time < day.last_step {
    @herds[id.herd].members[id.rank].call is some(call)
      and call.spot == spot
      and identical(call.made_at, time)
      and @changed_on == @days
  } else {
    identical(self, old self)
  }

  // Nobody moves, and nobody else hears it.
  claim identical(@herds[id.herd].members[id.rank].family, animal.family)
  claim every k in 0..@herds.size {
    every other in 0..@herds[k].members.size {
      (k == id.herd and other == id.rank)
        or identical(@herds[k].members[other], (old @herds)[k].members[other])
    }
  }

  if not @can_call(id) { return }
  @herds[id.herd].call(id.rank, spot)
  @changed_on = @days
}

pub fn Pasture.called_spots(self) -> List<Place> {
  @herds.flat_map(herd => herd.members.filter_map(member => member.call?.spot))
}
