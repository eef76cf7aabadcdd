// The springs. Each is a pool in a green marsh, with a trickle that runs downhill and soaks away.
import gpu
import graphics { Frame, RenderPass, Texture }
import shading {
  Quad, Rgb, Rgba, Vec2, direction, noise, rgb, rgba, sin, smoothstep, srgb, transparent, vec2,
}
import ../life/mountain { in_meters, place_at }
import ../life/pasture { Pasture }
import ../rules/ground { Ground }
import ./daylight { Daylight }
import ./lens { Lens, map_size }

const moss = srgb(0x35603f)
const fresh_grass = srgb(0x578244)
const shallows = srgb(0x58a8a4)
const deeps = srgb(0x0f5c9c)
const pebbles = srgb(0x8c8878)
const pool_radii = vec2(3.2, 1.5)
const trickle_drops = 110

// `water` and `marsh` are how far from `at` each reaches.
data Seep { at: Vec2, water: F32, marsh: F32 }

// A map whose red is how marshy the ground is, and whose green is running water.
pub fn map(edit frame: Frame, pasture: Pasture) -> Texture {
  all = pasture.springs.flat_map(spring => seeps(pasture.ground, in_meters(spring)))
  frame.render_to_texture(768, 432, transparent, (edit pass) => {
    pass.camera.size = map_size
    pass.draw_quads(
      gpu.Buffer.of(all),
      :max,
      seep => Quad.square(seep.at, seep.marsh),
      (pixel, seep) => {
        distance = ((pixel.position_2d() - seep.at) * vec2(1, 1.2)).length()
        rgba(
          smoothstep(seep.marsh, 0, distance),
          smoothstep(0.3, -0.3, distance - seep.water),
          0,
          0,
        )
      },
    )
  })
}

fn seeps(ground: Ground, spring: Vec2) -> List<Seep> {
  var all: List<Seep> = [Seep { at: spring, water: 0, marsh: 14 }], at = spring, flow = vec2(0, 1)
  for drop in 0..trickle_drops {
    flow = (flow + downhill(ground, at) * 0.3).normalize_or_zero()
    at += flow.rotate(direction(sin(F32(drop) * 0.27 + spring.x) * 0.9)) * 0.22
    left = 1 - F32(drop) / trickle_drops
    all.push(Seep { at, water: left * 0.45 - 0.05, marsh: 1.5 + left * 4 })
  }

  all
}

fn downhill(ground: Ground, at: Vec2) -> Vec2 {
  across = ground.rise(place_at(at + vec2(1, 0)), place_at(at - vec2(1, 0)))
  forward = ground.rise(place_at(at + vec2(0, 1)), place_at(at - vec2(0, 1)))
  vec2(F32(across), F32(forward)).normalize_or_zero()
}

// Paints the marsh and the trickle over the ground's color. The lush grass half hides any trail.
pub fn paint(ground: Rgb, wetness: Texture, at: Vec2, patches: F32, grain: F32, clock: F32) -> Rgb {
  wet = wetness.sample(at / map_size)
  marsh = fresh_grass.mix(moss, smoothstep(0.5, 0.7, grain * 0.8 + wet.r * 0.25))
  glint = smoothstep(0.55, 0.9, noise(at * 2.5 - vec2(0, clock * 3)))
  ground
    .mix(marsh, smoothstep(0.35, 0.6, wet.r * (0.2 + patches * 1.6) + grain * 0.35) * 0.85)
    .mix(shallows.mix(deeps, 0.4) + glint * 0.35, smoothstep(0.4, 0.65, wet.g))
}

pub fn draw_pools(edit pass: RenderPass, pasture: Pasture, lens: Lens, light: Daylight) {
  pass.draw_quads(
    gpu.Buffer.of(
      pasture.springs.map(spring => lens.standing(pasture.ground.soil, in_meters(spring)))
    ),
    :alpha,
    center => Quad.rectangle(center, pool_radii * 2.8, 0),
    (pixel, center) => pool_color((pixel.position_2d() - center) / pool_radii, center.x, light),
  )
}

// `at` is measured in the pool's radii, from its center.
fn pool_color(at: Vec2, seed: F32, light: Daylight) -> Rgba {
  out = at.length() + (noise(at * 1.6 + seed * 0.1) - 0.5) * 0.3
  ripple = smoothstep(0.6, 1, sin(at.length() * 15 - light.clock * 2.5)) * smoothstep(0.9, 0, out)
  reflected = light.horizon * (0.1 + ripple * 0.5) + rgb(0.01, 0.03, 0.07) * light.night
  water =
    light.shade(deeps.mix(shallows, smoothstep(0.45, 1.15, out + at.y * 0.15)), 0.6) + reflected
  stones = noise(at * vec2(9, 6))
  shore = light.shade(pebbles * (0.3 + smoothstep(0.35, 0.65, stones) * 0.8), 0.6)
  water.mix(shore, smoothstep(0.95, 1, out)).with_alpha(smoothstep(1.08, 1.03, out - stones * 0.17))
}
