// The soil, and the ledges that are cut into it.
import ./grid { Cell, Place, cell_count }
import ./headings { Heading, slant_of }
import ./ledge { Ledge, Width }
import ./soil { Height, Soil, is_spilled }

// A hoof cuts one unit of soil for each this much that it widens a ledge.
const width_per_unit = 6

// A cell can stand this many millimeters above those around it without crumbling.
const lasting_jut = 10
const most_crumbled = 6

// `soil_cut` counts all the units that hooves have moved.
pub type Ground {
  pub readonly soil: Soil,
  pub readonly ledges: List<Ledge>,
  pub readonly soil_cut: Int = 0,
} where ledges.size == cell_count

pub fn Ground.new(take soil: Soil) -> Ground {
  Ground { soil, ledges: List.filled(cell_count, Ledge {}) }
}

// How many millimeters higher `to` is than `from`.
pub fn Ground.rise(self, from: Place, to: Place) -> Int {
  @soil.height_at(to) - @soil.height_at(from)
}

pub fn Ground.footing(self, place: Place, heading: Heading) -> Width {
  @ledges[place.cell()].footing(slant_of(heading))
}

// A hoof comes down on a cell.
pub fn Ground.tread(edit self, cell: Cell, heading: Heading, is_nursery: Bool) {
  // All that's cut lands just below, and no other soil moves.
  claim @soil_cut >= old @soil_cut
  claim is_spilled(old @soil, @soil, cell, @soil_cut - old @soil_cut)
  claim @soil.supply == old @soil.supply
  claim @ledges[cell] == (old @ledges)[cell].trodden(slant_of(heading), is_nursery)

  trodden = @ledges[cell].trodden(slant_of(heading), is_nursery)
  @soil_cut += @soil.spill(cell, (trodden.width - @ledges[cell].width) / width_per_unit)
  @ledges[cell] = trodden
}

// Wind and frost narrow a cell's ledge, and crumble the cell if it juts out. Without that, an old
// trail would grow too rough to walk on.
pub fn Ground.weather(edit self, cell: Cell) {
  claim @soil.supply == old @soil.supply

  if @ledges[cell].width > 0 { @ledges[cell] = @ledges[cell].weathered() }
  jut = @soil.heights[cell] - grid.neighbors(cell).sum(other => @soil.heights[other]) / 4
  if jut > lasting_jut {
    _ = @soil.spill(cell, min((jut - lasting_jut) / 2, most_crumbled))
  }
}

// Moving the ground buries a millimeter of ledge for each four that it rises or falls.
pub fn Ground.reshape(edit self, cell: Cell, height: Height) {
  buried = (height - @soil.heights[cell]).abs() / 4
  @ledges[cell].width = max(@ledges[cell].width - buried, 0)
  @soil.reshape(cell, height)
}
