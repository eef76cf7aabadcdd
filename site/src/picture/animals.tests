// The herd and rank of the family that the shader paints last at a point of the picture, for each
// point of a fine grid at which it paints any.
pub fn painted(pasture: Pasture, lens: Lens) -> List<(Vec2, Int, Int)> {
  var last = Map<(Int, Int), (Vec2, Int, Int)>()
  for figure in figures(pasture, lens) {
    (herd, rank) = family_of(figure, pasture)
    (left, top) =
      ((figure.feet.x * 5).to_int_clamped() - 12, (figure.feet.y * 5).to_int_clamped() - 19)
    for x in left..left + 25 {
      for y in top..top + 23 {
        point = vec2(F32(x), F32(y)) / 5
        if figure.color_at(point, 0.00001, 1, Daylight.clear()).a > 0.999 {
          last[(x, y)] = (point, herd, rank)
        }
      }
    }
  }

  last.values()
}

fn family_of(figure: Figure, pasture: Pasture) -> (Int, Int) {
  for number, herd in pasture.herds {
    for rank, member in herd.members {
      (adult, calf) = member.gaits(pasture.time, pasture.since_tick)
      if figure.gait == adult or figure.gait == calf { return (number, rank) }
    }
  }

  panic("every figure is somebody's")
}
