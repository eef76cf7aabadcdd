// The soil, and the ledges that are cut into it.
import bytes { Bytes }
import ./grid { Cell, Place, cell_count }
import ./headings { Heading, Slant, slant_of }
import ./ledge { Ledge, Percent, Width, full_width, hoof_width }
import ./soil { Height, Soil, is_spilled }

// A hoof cuts one unit of soil for each this much that it widens a ledge.
const width_per_unit = 6

// A cell can stand this many millimeters above those around it without crumbling.
const lasting_jut = 10
const most_crumbled = 6

// `soil_cut` counts all the units that hooves have moved.
pub type Ground {
  pub readonly soil: Soil,
  pub readonly ledges: List<Ledge>,
  pub readonly soil_cut: Int = 0,
} where ledges.size == cell_count

// A save has five bytes for each cell, which are far quicker to write than numbers and records are:
// two for its height, and then its ledge's width, slant and nursery.
data SavedGround { cells: List<u8>, supply: Int, soil_cut: Int } where cells.size == 5 * cell_count
pub SavedGround is Bytes

pub Ground is StandIn {
  fn stand_in(self) -> SavedGround {
    var cells = List.filled(5 * cell_count, u8(0))
    for cell, ledge in @ledges {
      cells[5 * cell] = u8(@soil.heights[cell] / 256)
      cells[5 * cell + 1] = u8(@soil.heights[cell] % 256)
      cells[5 * cell + 2] = u8(ledge.width)
      cells[5 * cell + 3] = u8(ledge.slant)
      cells[5 * cell + 4] = u8(ledge.nursery)
    }

    SavedGround { cells, supply: @soil.supply, soil_cut: @soil_cut }
  }

  fn from_stand_in(take saved: SavedGround) -> Ground? {
    var ground = Ground { ..Ground(Soil(_ => 0)), soil_cut: saved.soil_cut }
    for cell in 0..cell_count {
      five = saved.cells[5 * cell..]
      ground.soil.reshape(cell, try Height.of(Int(five[0]) * 256 + five[1]))
      ledge = Ledge {
        width: try Width.of(five[2]),
        slant: try Slant.of(five[3]),
        nursery: try Percent.of(five[4]),
      }

      // Untrodden cells go on sharing one blank ledge, which saves the page's memory.
      if ledge != ground.ledges[cell] { ground.ledges[cell] = ledge }
    }

    if ground.soil.supply == saved.supply { ground } else { none }
  }
}

pub fn Ground.new(take soil: Soil) -> Ground {
  Ground { soil, ledges: List.filled(cell_count, Ledge {}) }
}

// How many millimeters higher `to` is than `from`.
pub fn Ground.rise(self, from: Place, to: Place) -> Int {
  claim @soil.height_at(from) + result == @soil.height_at(to)

  @soil.height_at(to) - @soil.height_at(from)
}

pub fn Ground.footing(self, place: Place, heading: Heading) -> Width {
  @ledges[place.cell()].footing(slant_of(heading))
}

// Whether every ledge but this cell's is as it was.
spec fn keeps_other_ledges(before: Ground, after: Ground, cell: Cell) -> Bool {
  every other in 0..cell_count { other == cell or after.ledges[other] == before.ledges[other] }
}

// The most that a cell can lose before its spoil would stand higher than it does.
spec fn room_below(soil: Soil, cell: Cell) -> Int {
  (soil.heights[cell] - soil.heights[soil.below(cell)]) / 2
}

// A hoof comes down on a cell.
pub fn Ground.tread(edit self, cell: Cell, heading: Heading, is_nursery: Bool) {
  spec widened = min(hoof_width, full_width - (old @ledges)[cell].width)

  // The cut is as deep as the ledge has widened, as far as there's room for it below.
  claim @soil_cut - old @soil_cut == min(widened / width_per_unit, room_below(old @soil, cell))

  // So a hoof always marks a fresh slope, and never by more than two millimeters.
  claim if (old @ledges)[cell].width == 0 and room_below(old @soil, cell) > 0 {
    @soil.heights[cell] < (old @soil).heights[cell]
  }

  claim @soil.heights[cell] >= (old @soil).heights[cell] - 2

  // All that's cut lands just below, and no other soil moves.
  claim @soil_cut >= old @soil_cut
  claim is_spilled(old @soil, @soil, cell, @soil_cut - old @soil_cut)
  claim @soil.supply == old @soil.supply
  claim @ledges[cell] == (old @ledges)[cell].trodden(slant_of(heading), is_nursery)
  claim keeps_other_ledges(old self, self, cell)

  trodden = @ledges[cell].trodden(slant_of(heading), is_nursery)
  @soil_cut += @soil.spill(cell, (trodden.width - @ledges[cell].width) / width_per_unit)
  @ledges[cell] = trodden
}

// How far a cell stands above the mean of those around it.
spec fn jut_of(soil: Soil, cell: Cell) -> Int {
  [left, right, back, front] = grid.neighbors(cell)
  heights = soil.heights
  heights[cell] - (heights[left] + heights[right] + heights[back] + heights[front]) / 4
}

// Wind and frost narrow a cell's ledge, and crumble the cell if it juts out. Without that, an old
// trail would grow too rough to walk on.
pub fn Ground.weather(edit self, cell: Cell) {
  spec loosened = ((jut_of(old @soil, cell) - lasting_jut) / 2).clamp(0, most_crumbled)

  // What crumbles lands just below, like a hoof's spoil, and no other soil moves.
  claim is_spilled(old @soil, @soil, cell, min(loosened, room_below(old @soil, cell)))
  claim @soil.supply == old @soil.supply
  claim @soil_cut == old @soil_cut
  claim @ledges[cell] == (old @ledges)[cell].weathered()
  claim keeps_other_ledges(old self, self, cell)

  // It never digs a hollow, or deepens one.
  claim @soil.heights[cell] == (old @soil).heights[cell] or jut_of(@soil, cell) > 0

  if @ledges[cell].width > 0 { @ledges[cell] = @ledges[cell].weathered() }
  jut = @soil.heights[cell] - grid.neighbors(cell).sum(other => @soil.heights[other]) / 4
  if jut > lasting_jut {
    _ = @soil.spill(cell, min((jut - lasting_jut) / 2, most_crumbled))
  }
}

// Moving the ground buries a millimeter of ledge for each four that it rises or falls. Those are
// counted from fixed levels, so that small moves add up.
pub fn Ground.reshape(edit self, cell: Cell, height: Height) {
  spec levels_passed = (height / 4 - (old @soil).heights[cell] / 4).abs()
  spec was = (old @ledges)[cell]

  claim every other in 0..cell_count {
    @soil.heights[other] == if other == cell { height } else { (old @soil).heights[other] }
  }

  claim @ledges[cell] == Ledge { ..was, width: max(was.width - levels_passed, 0) }
  claim keeps_other_ledges(old self, self, cell)
  claim @soil_cut == old @soil_cut

  buried = (height / 4 - @soil.heights[cell] / 4).abs()
  @ledges[cell] = Ledge { ..@ledges[cell], width: max(@ledges[cell].width - buried, 0) }
  @soil.reshape(cell, height)
}

spec fn reshaped(ground: Ground, cell: Cell, height: Height) -> Ground {
  var after = ground
  after.reshape(cell, height)
  after
}

// So a slow stroke, or one on a fast screen, buries as much as any other.
pub proof fn two_small_moves_bury_as_much_as_one(
  ground: Ground,
  cell: Cell,
  partway: Height,
  end: Height,
) {
  spec start = ground.soil.heights[cell]
  spec by_stages = reshaped(reshaped(ground, cell, partway), cell, end)
  claim if start <= partway <= end or end <= partway <= start {
    by_stages.ledges[cell] == reshaped(ground, cell, end).ledges[cell]
  }
}
