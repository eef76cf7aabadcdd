// The shape of a new mountain: crags along the crest, a bench to sleep on, a steep face of spurs
// and gullies, and the valley floor. Lengths here are in meters.
import math { pi }
import shading { Vec2, mix, noise, saturate, sin, smoothstep, vec2 }
import ../rules/grid { Cell, Place, cell_size, columns, meter }
import ../rules/soil { Soil, max_height }

pub fn raise(seed: u16) -> Soil {
  Soil(cell => (height(center_of(cell), F32(seed) * 7.3) * meter).to_int_clamped(0, max_height))
}

fn height(at: Vec2, shift: F32) -> F32 {
  across = at.x + (noise(at / vec2(30, 17) + shift) - 0.5) * 12
  spurs = ribs(across / 39 + shift, 0.12) * 7 + ribs(across / 13.5 - shift, 0.25) * 1.3
  up_the_face = saturate((60 - at.y + spurs) / 52)
  face = mix(up_the_face, smoothstep(0, 1, up_the_face), 0.45) * 22.5
  hummocks = noise(at / 6 - shift) * 0.35
  2 + (72 - at.y) * 0.06 + face + hummocks + crags(vec2(across, at.y), shift)
}

// Each spur leads up to a peak.
fn crags(at: Vec2, shift: F32) -> F32 {
  across = at.x + (noise(at / vec2(7, 2.2) + shift) - 0.5) * 3.5
  peaks = ribs(across / 39 + shift, 0) * (6 + noise(vec2(at.x / 30, shift)) * 8)
  (peaks + ribs(across / 9.3 - shift, 0) * 2.2) * saturate(1 - at.y / 10).pow(1.5)
}

// A wave from 0 to 1 and back in each unit, whose tops are sharp unless they're given a `rounding`.
fn ribs(x: F32, rounding: F32) -> F32 {
  1 - vec2(sin(x * pi), rounding).length() / vec2(1, rounding).length()
}

pub fn center_of(cell: Cell) -> Vec2 {
  vec2(F32(cell % columns), F32(cell / columns)) * cell_size / meter
}

pub fn in_meters(place: Place) -> Vec2 { vec2(F32(place.x), F32(place.y)) / meter }

pub fn place_at(at: Vec2) -> Place {
  Place.nearest((at.x * meter).to_int_clamped(), (at.y * meter).to_int_clamped())
}

test "every mountain stands well above its valley" {
  soil = raise(each(0, 1, 2, 65_535))
  for x in 10..120 by 10 {
    (bench, valley) = (place_at(vec2(F32(x), 12)), place_at(vec2(F32(x), 66)))
    expect soil.height_at(bench) - soil.height_at(valley) > 20 * meter
  }
}
