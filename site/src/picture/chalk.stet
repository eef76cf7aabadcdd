// Lines that are drawn over the mountain for the viewer's sake, and aren't part of it.
import gpu
import graphics { RenderPass }
import math { tau }
import shading { Quad, Rgba, Vec2, direction, saturate, srgb, vec2, white }
import ../rules/soil { Soil }
import ./lens { Lens }
import ./shapes { limb }

const ring_sides = 48
const pennant_threads = 9
pub const call_color = srgb(0xff3c9e).opaque()

// `from` and `to` are points of the picture. A `weight` of 1 is a fine line at any zoom.
pub data Line { from: Vec2, to: Vec2, color: Rgba, weight: F32 = 1 }

// A circle on the map, draped over the ground.
pub fn ring(center: Vec2, radius: F32, soil: Soil, lens: Lens) -> List<Line> {
  corners = List.filled_by(
    ring_sides + 1,
    k => lens.standing(soil, center + direction(F32(k) / ring_sides * tau) * radius),
  )
  through(corners, white.with_alpha(0.75), 1)
}

// A small flag at a point of the picture. It's the same size at any zoom.
pub fn flag(foot: Vec2, lens: Lens) -> List<Line> {
  height = lens.camera.size.length() / 45
  (top, tip) = (foot - vec2(0, height), foot + vec2(0.6, -0.8) * height)
  pennant = List.filled_by(pennant_threads, k => Line {
    from: top.mix(foot, F32(k) / pennant_threads * 0.45),
    to: tip,
    color: call_color,
    weight: 1.5,
  })

  pennant + through([foot, top], white.opaque(), 1.2)
}

pub fn through(points: [Vec2], color: Rgba, weight: F32) -> List<Line> {
  List.filled_by(points.size - 1, k => Line { from: points[k], to: points[k + 1], color, weight })
}

pub fn draw(edit pass: RenderPass, lines: [Line], lens: Lens) {
  if lines.is_empty() { return }
  fine = lens.camera.size.length() / 1700
  pass.draw_quads(
    gpu.Buffer.of(lines),
    :alpha,
    line => Quad.stroke(line.from, line.to, fine * (line.weight + 2)),
    (pixel, line) => {
      outside = limb(pixel.position_2d(), line.from, line.to, 0, 0) - fine * line.weight
      coverage = saturate(0.5 - outside / pixel.width_of(it => it.position_2d().y))
      line.color.rgb().with_alpha(line.color.a * coverage)
    },
  )
}
