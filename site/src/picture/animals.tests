// Who can be seen where, going by what the shader paints. The tests of picking compare with these.
import ../life/pasture { VicunaId }

// The family that the shader paints last at a point of the picture, for each point of a fine grid
// at which it paints any.
pub fn painted(pasture: Pasture, lens: Lens) -> List<(Vec2, VicunaId)> {
  var last = Map<(Int, Int), (Vec2, VicunaId)>()
  for figure in figures(pasture, lens) {
    id = family_of(figure, pasture)
    (left, top) =
      ((figure.feet.x * 5).to_int_clamped() - 12, (figure.feet.y * 5).to_int_clamped() - 19)
    for x in left..left + 25 {
      for y in top..top + 23 {
        point = vec2(F32(x), F32(y)) / 5
        if figure.is_painted_at(point) { last[(x, y)] = (point, id) }
      }
    }
  }

  last.values()
}

// The same for any one point. Where no body is painted, it's the family whose edge is nearest, if
// that's within the fifth of a meter that its dark line covers.
pub fn painted_at(point: Vec2, pasture: Pasture, lens: Lens) -> VicunaId? {
  all = figures(pasture, lens)
  if all.last_where(figure => figure.is_painted_at(point)) is some(last) {
    return family_of(last, pasture)
  }

  nearest = try all.min_by(figure => figure.outside(point) * figure.size)
  if nearest.outside(point) * nearest.size < 0.2 { family_of(nearest, pasture) } else { none }
}

// With next to no blur, the shader makes a body opaque right up to its edge, and nothing else.
fn Figure.is_painted_at(self, point: Vec2) -> Bool {
  @color_at(point, 1e-12, 1, Daylight.clear()).a > 0.999
}

fn family_of(figure: Figure, pasture: Pasture) -> VicunaId {
  for herd in 0..pasture.herds.size {
    for rank, member in pasture.herds[herd].members {
      (adult, calf) = member.gaits(pasture.time, pasture.since_tick)
      if figure.gait == adult or figure.gait == calf { return VicunaId { herd, rank } }
    }
  }

  panic("every figure is somebody's")
}
