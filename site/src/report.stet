// The figures that the page shows beside the picture.
import ./life/day
import ./life/herd { Kind }
import ./life/pasture { Pasture }
import ./life/vicuna { Vicuna }
import ./life/wayfinder { Tally }

// A unit of soil is a millimeter deep, over a quarter of a square meter.
const units_a_liter = 4

pub data Report { clock: Text, mothers: Text, bachelors: Text, drinkers: Text, soil: Text }

pub fn Report.new(pasture: Pasture) -> Report {
  (drunk, all) = (heads(pasture, member => member.has_drunk), heads(pasture, _ => true))
  Report {
    clock: "Day {pasture.days}, {day.part_of_day(pasture.time)}",
    mothers: describe_routes(descents(pasture, :nursery)),
    bachelors: describe_routes(descents(pasture, :bachelors)),
    drinkers: "{drunk} of {all} have drunk",
    soil: "{(pasture.ground.soil_cut / units_a_liter).with_commas()} liters of soil kicked downhill",
  }
}

fn heads(pasture: Pasture, counts: fn(Vicuna) -> Bool) -> Int {
  var total = 0
  for herd in pasture.herds {
    for member in herd.members {
      if counts(member) { total += member.heads() }
    }
  }

  total
}

fn descents(pasture: Pasture, kind: Kind) -> List<Tally> {
  var found = List<Tally>()
  for herd in pasture.herds {
    if herd.kind == kind {
      found.append(herd.members.filter_map(member => member.last_descent))
    }
  }

  found
}

// The average of some routes.
fn describe_routes(routes: [Tally]) -> Text {
  Tally.mean(routes).map(describe_route) else "finding a way down"
}

pub fn describe_route(route: Tally) -> Text {
  hairpins = route.hairpins.with_noun("hairpin", "hairpins")
  "{route.meters} m at {route.percent_grade()}%, {hairpins}"
}

expect describe_routes([
  Tally { meters: 100, height_changed: 24_000, hairpins: 4 },
  Tally { meters: 140, height_changed: 26_000, hairpins: 7 },
]) == "120 m at 21%, 6 hairpins"
