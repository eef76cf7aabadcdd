// Follows every move of a whole day, on a mountain that's being sculpted. The tracker repeats each
// one on its own copy of the ground, so it knows what was underfoot at that very moment.
import random
import shading { Vec2, saturate, vec2 }
import ../rules/energy { step_cost }
import ../rules/grid { Place, cell_count }
import ../rules/ground { Ground }
import ../rules/headings { Heading }
import ../testing/scenes { tick }
import ./day
import ./mountain { in_meters, place_at }
import ./pasture { Pasture, VicunaId }
import ./sculpting { Brush }

// These are the page's own ticks, and an animal takes at most one step in each.
const ticks_a_second = 25

// `limit` is its calf's if it has one, and `drawn` is where the picture has it.
data Sighting {
  place: Place,
  heading: Heading,
  limit: Int,
  spent: Int,
  drawn: Vec2,
  is_nursery: Bool,
}

// Every animal, in the order that they move.
fn sightings(pasture: Pasture) -> List<Sighting> {
  var all = List<Sighting>()
  for herd in pasture.herds {
    for member in herd.members {
      limit = member.family.calf?.limit else member.family.adult.limit
      for (walker, gait) in [
        (member.family.calf, member.calf?.gait),
        (some(member.family.adult), some(member.gait)),
      ] {
        animal = walker else continue
        all.push(Sighting {
          place: animal.place,
          heading: animal.heading,
          limit,
          spent: animal.spent,
          drawn: gait?.at else panic("it isn't drawn"),
          is_nursery: herd.kind == :nursery,
        })
      }
    }
  }

  all
}

// `stood` is where each animal's latest step began. `hard_steps` came within a twentieth of a
// limit.
type Tracker {
  ground: Ground,
  seen: List<Sighting>,
  stood: List<Place>,
  weathered: Int = 0,
  steps: Int = 0,
  hard_steps: Int = 0,
}

fn Tracker.new(pasture: Pasture) -> Tracker {
  seen = sightings(pasture)
  Tracker { ground: pasture.ground, seen, stood: seen.map(animal => animal.place) }
}

// Accounts for one tick. The weather comes first, and goes over the map nine times a day.
fn Tracker.follow(edit self, pasture: Pasture) {
  due = (pasture.time / day.length * 9 * cell_count).to_int_clamped()
  for visit in @weathered..due { @ground.weather(visit % cell_count) }
  @weathered = due

  latest = sightings(pasture)
  expect latest.size == 28
  for k, now in latest {
    before = @seen[k]
    expect now.limit == before.limit
    if now.place == before.place {
      expect now.spent == before.spent
    } else {
      @repeat_step(before, now)
      @stood[k] = before.place
    }

    check_drawing(before, now, @stood[k])
  }

  @seen = latest
}

fn Tracker.repeat_step(edit self, before: Sighting, now: Sighting) {
  rise = @ground.rise(before.place, now.place)
  expect 1.0 <= before.place.meters_to(now.place) <= 1.002
  expect rise.abs() <= now.limit

  hooves = [before.place.halfway_to(now.place), now.place]
  footing = hooves.sum(hoof => @ground.footing(hoof, now.heading)) / 2
  expect now.spent - before.spent == step_cost(rise, footing)

  for hoof in hooves { @ground.tread(hoof.cell(), now.heading, now.is_nursery) }
  @steps += 1
  if rise.abs() * 20 > now.limit * 19 { @hard_steps += 1 }
}

// The drawn animal rounds a corner by a quarter of a meter at most. It makes for the end of its
// step at no less than a walk, and no more than a calf's trot.
fn check_drawing(before: Sighting, now: Sighting, stood: Place) {
  (from, to, goal) = (in_meters(stood), in_meters(now.place), in_meters(before.place))
  nearest = from.mix(to, saturate((now.drawn - from).dot(to - from)))
  expect (now.drawn - nearest).length() < 0.251

  gap = (goal - before.drawn).length()
  expect (goal - now.drawn).length() < max(gap - 4.4 / ticks_a_second, 0) + 0.001
  expect (now.drawn - before.drawn).length() < 6.6 / ticks_a_second + 0.001
}

fn Tracker.sculpt(edit self, edit pasture: Pasture, brush: Brush, center: Vec2, amount: F32) {
  pasture.sculpt(brush, center, amount)
  sculpting.dab(edit @ground, brush, center, amount)
}

test "every move of a day of sculpting and calls is a fair step, which is paid for, cut and drawn" {
  set_time_limit(120s)
  (seed, has_calls) =
    each((u16(1), false), (u16(2), false), (u16(3), false), (u16(1), true), (u16(2), true))
  var pasture = Pasture(seed), rng = random.new(seed), has_lost_a_calf = false
  var tracker = Tracker(pasture)
  for x in 10..120 { tracker.sculpt(edit pasture, :raise, vec2(F32(x), 38), 0.5) }

  // It runs on into the next morning.
  for second in 0..130 {
    // Each dab lands on an animal or close by, as it does between a mother and her calf.
    offset = vec2(F32(rng.between(-5, 5)), F32(rng.between(-5, 5)))
    near = tracker.seen[rng.below(tracker.seen.size)].drawn + offset
    if second % 2 == 0 {
      tracker.sculpt(edit pasture, Brush.all[rng.below(3)], near, 4)
    }

    if second % 20 == 10 {
      pasture.move_spring(rng.below(4), place_at(near + vec2(0, 20)))
    }

    if has_calls {
      pasture.call(VicunaId { herd: rng.below(4), rank: rng.below(4) }, place_at(near))
    }

    for _ in 0..ticks_a_second {
      tick(edit pasture)
      tracker.follow(pasture)
      if pasture.herds.any(herd => herd.members.any(member => member.is_waiting())) {
        has_lost_a_calf = true
      }
    }

    // Nothing else has touched the ground. Comparing here keeps it out of a failure's report.
    is_accounted_for = tracker.ground == pasture.ground
    expect is_accounted_for
  }

  // The day was hard enough to mean something.
  expect pasture.days == 2 and has_lost_a_calf
  expect tracker.steps > 4000 and tracker.hard_steps > 200
}

test "every mother has a calf that's far more careful than she is, and no bachelor has one" {
  for herd in Pasture(each(1, 2, 3)).herds {
    for member in herd.members {
      expect member.family.adult.limit is 360..=380
      match herd.kind {
        :nursery => expect member.family.calf?.limit is some(245..=255)
        :bachelors => expect member.family.calf is none
      }
    }
  }
}

test "a hurried day has the same moves as a slow one" {
  var hurried = Pasture(1), slow = Pasture(1)
  _ = hurried.pass(20)
  for _ in 0..500 { tick(edit slow) }
  expect sightings(hurried) == sightings(slow)
}
