// The shape of a new mountain: crags along the crest, a bench to sleep on, a steep face of spurs
// and gullies, and the valley floor. Lengths here are in meters.
import shading { Vec2, abs, mix, noise, saturate, smoothstep, vec2 }
import ../rules/grid { Cell, Place, cell_size, columns, meter }
import ../rules/soil { Soil, max_height }

pub fn raise(seed: u16) -> Soil {
  Soil(cell => (height(center_of(cell), F32(seed) * 7.3) * meter).to_int_clamped(0, max_height))
}

fn height(at: Vec2, shift: F32) -> F32 {
  spurs = noise(vec2(at.x / 21 + shift, at.y / 70)) * 11 + noise(at / vec2(9, 24) + shift) * 2.6
  up_the_face = saturate((66 - at.y + spurs - 6.8) / 52)
  face = mix(up_the_face, smoothstep(0, 1, up_the_face), 0.45) * 23
  hummocks = noise(at / 6 - shift) * 0.35
  2 + (72 - at.y) * 0.06 + face + hummocks + crags(at, shift)
}

fn crags(at: Vec2, shift: F32) -> F32 {
  peaks =
    crease(vec2(at.x / 24 - shift, 0.5)).powi(2) * 4.5 + crease(at / vec2(6, 14) + shift) * 1.5
  peaks * smoothstep(11, -2, at.y)
}

// Noise that's folded over, which gives it sharp tops.
fn crease(at: Vec2) -> F32 { 1 - abs(noise(at) * 2 - 1) }

pub fn center_of(cell: Cell) -> Vec2 {
  vec2(F32(cell % columns), F32(cell / columns)) * cell_size / meter
}

pub fn in_meters(place: Place) -> Vec2 { vec2(F32(place.x), F32(place.y)) / meter }

pub fn place_at(at: Vec2) -> Place {
  Place.nearest((at.x * meter).to_int_clamped(), (at.y * meter).to_int_clamped())
}

test "every mountain stands well above its valley" {
  soil = raise(each(0, 1, 2, 65_535))
  for x in 10..120 by 10 {
    (bench, valley) = (place_at(vec2(F32(x), 12)), place_at(vec2(F32(x), 66)))
    expect soil.height_at(bench) - soil.height_at(valley) > 20 * meter
  }
}
