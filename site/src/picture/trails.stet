// The trails, which are nothing more than all the ledges, each drawn as a dash along its slant.
import gpu
import graphics { Frame, Texture }
import math { pi }
import shading { Quad, Rgb, Rgba, Vec2, mix, rgba, smoothstep, srgb, transparent, vec2 }
import ../life/mountain { center_of }
import ../rules/ground { Ground }
import ../rules/headings { slant_count }
import ../rules/ledge { full_width }
import ./lens { map_size }

const nursery_dust = srgb(0xe4cb98)
const bachelor_dust = srgb(0xd08a62)
const bachelor_line = srgb(0xff8f5e)
const shaded_rock = srgb(0x2a2024)
const spoil = srgb(0x6e4c34)

data Dash { at: Vec2, angle: F32, wear: F32, nursery: F32 }

// A map whose red is how worn the ground is, and whose green is the mothers' part of that. Its blue
// leaves out the faint ledges.
pub fn map(edit frame: Frame, ground: Ground) -> Texture {
  frame.render_to_texture(1024, 576, transparent, (edit pass) => {
    pass.camera.size = map_size
    pass.draw_quads(
      gpu.Buffer.of(dashes(ground)),
      :sum,
      dash => Quad.rectangle(dash.at, vec2(2.4, 1.3), dash.angle),
      (pixel, dash) => {
        wear = smoothstep(0.5, 0, (pixel.uv - 0.5).length()) * dash.wear * 0.5
        rgba(wear, wear * dash.nursery, wear * dash.wear * dash.wear, 0)
      },
    )
  })
}

// The power lets the very first hoofprints show.
fn dashes(ground: Ground) -> List<Dash> {
  var found = List<Dash>()
  for cell, ledge in ground.ledges {
    if ledge.width == 0 { continue }
    found.push(Dash {
      at: center_of(cell),
      angle: F32(ledge.slant) / slant_count * pi,
      wear: (F32(ledge.width) / full_width).pow(0.6),
      nursery: F32(ledge.nursery) / 100,
    })
  }

  found
}

// Paints a trail over the ground's color, with a bank above it and crumbs of spoil below. `grit`
// is fine noise, which frays their edges.
pub fn paint(ground: Rgb, trails: Texture, at: Vec2, uphill: Vec2, grit: F32) -> Rgb {
  (here, fray) = (trails.sample(at / map_size), 0.6 + grit * 0.8)
  bank = smoothstep(0.3, 0.7, trails.sample((at - uphill * 0.2) / map_size).r * fray)
  spilled = smoothstep(0.3, 0.5, trails.sample((at + uphill * 0.4) / map_size).r * (1.2 - grit))
  bare = mix(smoothstep(0.03, 0.35, here.r * fray), smoothstep(0.42, 0.62, here.r * fray), 0.6)
  dust = bachelor_dust.mix(nursery_dust, mothers_share(here))
  verges = ground.mix(spoil, spilled * 0.8).mix(ground * 0.25, bank * 0.85)
  verges.mix(dust * (0.72 + grit * 0.4), bare)
}

// A cliff fills far more of the picture than of the map, so a trail's whole width would be a smear.
// There it's a bright line along its most worn part, on rock that's darkened to set it off.
pub fn paint_cliff(rock: Rgb, trails: Texture, at: Vec2, uphill: Vec2, grit: F32) -> Rgb {
  here = trails.sample(at / map_size)
  above = trails.sample((at + uphill * 0.45) / map_size).b
  below = trails.sample((at - uphill * 0.45) / map_size).b

  // The line follows the top of a parabola through those three, and fades if it's little used.
  bend = 2 * here.b - above - below
  line = smoothstep(0.95, 0.6, (above - below).abs() / max(bend, 0.0001))
    * smoothstep(0, 0.1, bend / max(here.b, 0.001))
    * mix(smoothstep(0.003, 0.06, here.b), smoothstep(0.05, 0.3, here.b), 0.55)
  dust = bachelor_line.mix(nursery_dust, mothers_share(here))
  verges = rock.mix(shaded_rock, smoothstep(0, 0.15, here.b + above + below) * 0.72)
  verges.mix(dust * (0.8 + grit * 0.35), line)
}

fn mothers_share(wear: Rgba) -> F32 { smoothstep(0.25, 0.75, wear.g / max(wear.r, 0.001)) }
