// The energy that each day cost. A day is drawn at the page that reports it, as the timeline is.
import ./life/herd { Kind }
import ./timeline { Entry }

// Places are percentages of the chart's width and height.
data Dot { key day: Int, x: F64, y: F64 }

fn energy_of(entry: Entry, kind: Kind) -> Int? {
  figures = try entry.figures
  if kind == :nursery { figures.mothers.energy } else { figures.bachelors.energy }
}

// The whole hundreds just below and above all the figures.
fn range_of(entries: [Entry]) -> (Int, Int)? {
  all = Kind.all.flat_map(kind => entries.filter_map(entry => energy_of(entry, kind)))
  ((try all.min()) / 100 * 100, (try all.max()) / 100 * 100 + 100)
}

fn x_of(page: Int, entries: [Entry]) -> F64 { F64(page * 100) / F64(entries.size - 1) }

fn dots_of(entries: [Entry], kind: Kind, low: Int, high: Int) -> List<Dot> {
  var dots = List<Dot>()
  for page, entry in entries {
    energy = energy_of(entry, kind) else continue
    dots.push(Dot {
      day: entry.day,
      x: x_of(page, entries),
      y: F64((high - energy) * 100) / F64(high - low),
    })
  }

  dots
}

pub view Chart(entries: List<Entry>, page: Int) {
  (low, high) = range_of(entries) else return

  <figure class="chart">
    <figcaption>
      "Energy a day, {low.with_commas()} to {high.with_commas()} m "
      <span>"You made a change"</span>
    </figcaption>
    <svg role="img" aria-label="A chart of the energy that mothers and bachelors spent on each day">
      for k, entry in entries {
        if entry.figures?.is_changed == true {
          <line class="changed" x1="{x_of(k, entries)}%" x2="{x_of(k, entries)}%" y2="100%"/>
        }
      }
      <line class="shown" x1="{x_of(page, entries)}%" x2="{x_of(page, entries)}%" y2="100%"/>
      <g class="mothers"><Series dots={dots_of(entries, :nursery, low, high)}/></g>
      <g class="bachelors"><Series dots={dots_of(entries, :bachelors, low, high)}/></g>
    </svg>
  </figure>
}

view Series(dots: List<Dot>) {
  for k, dot in dots {
    if dots.get(k + 1) is some(next) {
      <line x1="{dot.x}%" y1="{dot.y}%" x2="{next.x}%" y2="{next.y}%"/>
    }
    <circle cx="{dot.x}%" cy="{dot.y}%" r="2"/>
  }
}
