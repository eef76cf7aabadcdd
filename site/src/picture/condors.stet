// Two condors that circle over the crest by day, and glide off to roost at dusk.
import gpu
import graphics { RenderPass }
import shading { Quad, Rgba, Vec2, cos, saturate, sin, smoothstep, srgb, vec2, white }
import ./daylight { Daylight }
import ./lens { Lens }
import ./shapes { limb }

const plumage = srgb(0x22202a)

data Condor { at: Vec2, bank: F32, wingspan: F32 }

pub fn position(number: F32, lens: Lens, clock: F32) -> Vec2 {
  turn = circling(number, clock)
  thermal = 62 + sin(clock * 0.021 + number * 0.5) * 40
  vec2(thermal + sin(turn) * 9, (cos(turn) * 1.2 + number * 2 - 32) * lens.stretch)
}

fn circling(number: F32, clock: F32) -> F32 { clock * (0.3 - number * 0.05) + number * 2 }

pub fn draw(edit pass: RenderPass, lens: Lens, light: Daylight) {
  pair = List.filled_by(2, k => Condor {
    at: position(F32(k), lens, light.clock),
    bank: sin(circling(F32(k), light.clock)) * -0.35,
    wingspan: (4 + cos(circling(F32(k), light.clock)) * 0.6) * (1 - light.night),
  })

  pass.draw_quads(
    gpu.Buffer.of(pair),
    :alpha,
    condor => Quad.rectangle(condor.at, vec2(1, 1) * condor.wingspan, condor.bank),
    (pixel, _) => color_at(pixel.uv * 2 - 1, pixel.width_of(it => it.uv.x * 2), light),
  )
}

// The bird is seen head on, so one wing does for both.
fn color_at(offset: Vec2, blur: F32, light: Daylight) -> Rgba {
  (at, wrist) = (vec2(offset.x.abs(), -offset.y), vec2(0.6, 0.09))
  var outside = min(
    limb(at, Vec2.zero(), wrist, 0.085, 0.07),
    limb(at, vec2(0, 0.13), vec2(0, -0.13), 0.04, 0.09),
  )
  for feather in 0..4 {
    outside = min(
      outside,
      limb(at, wrist, vec2(0.95 - F32(feather) * 0.025, 0.04 + F32(feather) * 0.08), 0.04, 0.008),
    )
  }

  ruff = smoothstep(0.07, 0.04, (at - vec2(0, 0.09)).length())
  light.shade(plumage.mix(white, ruff * 0.6), 0.5)
    .with_alpha(saturate(0.5 - outside / max(blur, 0.001)))
}
