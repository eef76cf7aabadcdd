// Paints the mountain: bunchgrass below, scree and snow above, and bare strata wherever it's steep.
import graphics { RenderPass }
import shading { Rgb, Vec2, Vec3, abs, floor, fract, noise, saturate, smoothstep, srgb, vec2, vec3 }
import ../rules/grid { cell_size, columns, meter, rows }
import ./daylight { Daylight }
import ./land { Land, height_at }
import ./lens { Lens, map_size }
import ./shapes { mottle }
import ./trails
import ./water

const straw = srgb(0xa48f52)
const olive = srgb(0x787a44)
const meadow = srgb(0x546e48)
const scree = srgb(0x7d6f6e)
const red_rock = srgb(0x96573f)
const pale_rock = srgb(0xb39a80)
const snow = srgb(0xdde2ec)

// The mesh has a corner at every other cell. Its rows are drawn from far to near.
const mesh_columns = columns / 2
const mesh_rows = rows / 2

pub fn draw(edit pass: RenderPass, land: Land, lens: Lens, light: Daylight) {
  pass.draw(
    :triangle_strip,
    (mesh_columns + 1) * 2,
    mesh_rows,
    :alpha,
    (corner, row) => {
      at = vec2(F32(corner / 2), F32(row) + F32(corner % 2)) * (2 * cell_size / meter)
      height = height_at(land.heights, at)
      (lens.camera.project(lens.project(at, height)), Vec3.of(at, height))
    },
    (pixel, point, _) => {
      // The skyline is nibbled away, which hides the mesh's straight edges.
      skyline = point.y - mottle(vec2(point.x * 0.6, 0)) * 0.9
      coverage = saturate(skyline / max(pixel.width_of(_ => point.y), 0.001))
      contour = contour_line(point.z, pixel.width_of(_ => point.z))
      color_at(point, contour, land, light).with_alpha(coverage)
    },
  )
}

// A hairline for each meter of height. `pixel` is how much the height changes across one pixel.
fn contour_line(height: F32, pixel: F32) -> F32 {
  smoothstep(pixel + 0.001, 0, abs(fract(height) - 0.5))
}

fn color_at(point: Vec3, contour: F32, land: Land, light: Daylight) -> Rgb {
  // The grain is laid out by height too, so that it isn't smeared on steep ground.
  on_surface = vec2(point.x, point.y * 0.8 - point.z)
  relief = land.relief.sample(point.xy() / map_size)
  (slope, patches, grain) = (relief.rg(), mottle(on_surface / vec2(9, 5)), mottle(on_surface * 0.9))

  stony = smoothstep(27.6, 28.2, point.z + (patches - 0.5) * 3.5 + (grain - 0.5) * 2.5)
  cliff = smoothstep(0.8, 0.86, slope.length() + (grain - 0.5) * 0.3)
  snowy = smoothstep(31.8, 32, point.z + (patches - 0.5) * 6 + (grain - 0.5) * 4 - cliff * 0.8)
  turf = grass(point.z, relief.a * 0.3 + patches * 0.45 + grain * 0.2) * (1 - contour * 0.22)
  color = turf.mix(scree, stony).mix(strata(point, patches), cliff * (1 - stony * 0.7))
    * (0.86 + grain * 0.28)

  // Slopes across the face are exaggerated, so that its spurs stand out.
  rough =
    (grain - mottle(on_surface * 0.9 + vec2(0.25, 0))) * (0.3 + max(stony, cliff) * (1.3 - snowy))
  normal = vec3(-slope.x * 2.2 + rough, -slope.y, 1).normalize_or_zero()
  worn = trails.paint(
    color.mix(snow, snowy),
    land.trails,
    point.xy(),
    slope / (slope.length() + 0.1),
    grain,
  )
  watered = water.paint(worn, land.wetness, point.xy(), patches, grain, light.clock)
  light.shade(watered, saturate(normal.dot(light.toward_sun) + 0.12) * relief.b)
}

// The grass grows drier with height, in bands with ragged edges.
fn grass(height: F32, exposure: F32) -> Rgb {
  bands = (exposure + height * 0.026 - 0.3) * 8
  dryness = (floor(bands) + smoothstep(0.35, 0.65, fract(bands))) / 8
  meadow.mix(olive, saturate(dryness * 2.5)).mix(straw, saturate(dryness * 2 - 0.7))
}

fn strata(point: Vec3, patches: F32) -> Rgb {
  layer = point.z * 1.3 + point.x * 0.1 + patches * 2
  red_rock.mix(pale_rock, smoothstep(0.3, 0.7, noise(vec2(layer, 0.5))))
}
