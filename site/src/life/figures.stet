// What a day cost the herds.
import ../rules/counts { is_count }
import ../rules/energy { level_cost }
import ./herd { Herd, Kind }
import ./vicuna { Vicuna }
import ./wayfinder { Tally }

// `is_changed` is whether the viewer changed anything that day.
pub data Figures { mothers: Toll, bachelors: Toll, is_changed: Bool }

// `route` is the average of those who drank, and `energy` is an adult's average, in meters of
// level, well-worn path. `benighted` never got home.
pub data Toll { route: Tally?, energy: Int, thirsty: Int, benighted: Int }

// The herds are as they were at the very end of the day.
pub fn Figures.new(herds: [Herd], is_changed: Bool) -> Figures {
  Figures { mothers: Toll(herds, :nursery), bachelors: Toll(herds, :bachelors), is_changed }
}

pub fn Figures.is_sound(self) -> Bool { @mothers.is_sound() and @bachelors.is_sound() }

fn Toll.is_sound(self) -> Bool {
  @route?.is_sound() != false and [@energy, @thirsty, @benighted].all(is_count)
}

fn Toll.new(herds: [Herd], kind: Kind) -> Toll {
  var adults = List<Vicuna>()
  for herd in herds {
    if herd.kind == kind { adults.extend(herd.members) }
  }

  (spent, one_meter_each) = (adults.sum(adult => adult.spent_today()), adults.size * level_cost)
  Toll {
    route: Tally.mean(
      adults.filter(adult => adult.has_drunk).filter_map(adult => adult.last_descent)
    ),
    energy: (spent + one_meter_each / 2) / one_meter_each,
    thirsty: adults.filter(adult => not adult.has_drunk).sum(adult => adult.heads()),
    benighted: adults.filter(adult => not adult.is_home).sum(adult => adult.heads()),
  }
}
