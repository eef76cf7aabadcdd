import shading { vec2 }
import ./day
import ./pasture { Pasture }

fn finish_day(edit pasture: Pasture) -> Figures {
  while pasture.pass(0.04).is_empty() {}
  pasture.yesterday else panic("a day has ended")
}

// This is about what four quick strokes of Raise leave.
fn raise_ridge(edit pasture: Pasture) {
  for _ in 0..4 {
    for x in 0..=128 { pasture.sculpt(:raise, vec2(F32(x), 36), 0.3) }
  }
}

test "left alone, everyone drinks and gets home, and spends less on day 8 than on day 1" {
  set_time_limit(120s)
  var pasture = Pasture(3), days = List<Figures>()
  for _ in 1..=8 { days.push(finish_day(edit pasture)) }
  for figures in days {
    expect not figures.is_changed
    for toll in [figures.mothers, figures.bachelors] {
      expect (toll.thirsty, toll.benighted) == (0, 0)
    }
  }

  // These are about 575, 480, 465 and 370. A tick of another length moves them by up to 25 m.
  expect days[0].mothers.energy is 560..=590 and days[7].mothers.energy is 465..=495
  expect days[0].bachelors.energy is 450..=480 and days[7].bachelors.energy is 350..=390
}

test "a ridge marks its own day alone, costs energy, and keeps some animals from home" {
  set_time_limit(120s)
  var pasture = Pasture(3)
  _ = finish_day(edit pasture)
  before = finish_day(edit pasture)
  raise_ridge(edit pasture)
  after = finish_day(edit pasture)
  expect (before.is_changed, after.is_changed) == (false, true)
  expect after.mothers.energy > before.mothers.energy
  expect after.bachelors.energy > before.bachelors.energy
  expect after.mothers.benighted + after.bachelors.benighted > 0
  expect not finish_day(edit pasture).is_changed
}

// What someone who follows an adult all day writes down. `steps` end at its first drink.
data Notes { spent: Int = 0, steps: Int = 0, has_drunk: Bool = false, has_got_home: Bool = false }

// Gives the notes on each herd's members.
fn follow_day(edit pasture: Pasture) -> List<List<Notes>> {
  var all = pasture.herds.map(herd => herd.members.map(_ => Notes {}))
  loop {
    before = pasture.herds.map(herd => herd.members.map(member => member.family.adult))
    if not pasture.pass(0.04).is_empty() { return all }
    for k, herd in pasture.herds {
      for rank, member in herd.members {
        edit notes = all[k][rank]
        (was, now) = (before[k][rank], member.family.adult)
        notes.spent += now.spent - was.spent
        if member.activity == :drinking { notes.has_drunk = true }
        if member.activity == :seeking_water and now.place != was.place { notes.steps += 1 }
        if member.activity == :sleeping
            and pasture.time > day.turning_home
            and was.place.meters_to(herd.bed()) < 3.5 {
          notes.has_got_home = true
        }
      }
    }
  }
}

test "a hard day's figures are those of someone who followed every animal" {
  set_time_limit(120s)
  var pasture = Pasture(3)
  for _ in 1..=2 { _ = finish_day(edit pasture) }
  raise_ridge(edit pasture)
  notes = follow_day(edit pasture)
  figures = pasture.yesterday else panic("a day has ended")
  for (toll, adults, heads) in [
    (figures.mothers, notes[0] + notes[2], 2),
    (figures.bachelors, notes[1] + notes[3], 1),
  ] {
    drinkers = adults.filter(adult => adult.has_drunk)
    expect toll.route?.meters == drinkers.sum(adult => adult.steps) / drinkers.size
    expect (toll.energy * 800 - adults.sum(adult => adult.spent) / adults.size).abs() <= 400
    expect toll.thirsty == (adults.size - drinkers.size) * heads
    expect toll.benighted == adults.count(adult => not adult.has_got_home) * heads
  }

  // Some mothers went thirsty, and still remember the route of the day before.
  expect figures.mothers.thirsty is 2..=14
}

test "there's no route on a day when nobody reaches water" {
  set_time_limit(120s)
  var pasture = Pasture(3)
  _ = finish_day(edit pasture)
  for x in 0..=128 by 2 { pasture.sculpt(:lower, vec2(F32(x), 24), 5) }
  raise_ridge(edit pasture)
  mothers = finish_day(edit pasture).mothers
  expect mothers.route is none and mothers.thirsty == 16
}
