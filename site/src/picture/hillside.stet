// Paints the mountain: bunchgrass below, scree and snow above, and bare strata wherever it's steep.
import graphics { RenderPass }
import shading {
  Rgb, Vec2, Vec3, abs, floor, fract, mix, noise, saturate, smoothstep, srgb, vec2, vec3,
}
import ../rules/grid { cell_size, columns, meter, rows }
import ./daylight { Daylight }
import ./land { Land, height_at }
import ./lens { Lens, map_size }
import ./shapes { mottle }
import ./trails
import ./water

const straw = srgb(0xa48f52)
const olive = srgb(0x787a44)
const meadow = srgb(0x546e48)
const scree = srgb(0x7d6f6e)
const red_rock = srgb(0x7c5040)
const pale_rock = srgb(0x94806c)
const snow = srgb(0xdde2ec)

// The mesh has a corner at every other cell. Its rows are drawn from far to near.
const mesh_columns = columns / 2
const mesh_rows = rows / 2

pub fn draw(edit pass: RenderPass, land: Land, lens: Lens, light: Daylight) {
  pass.draw(
    :triangle_strip,
    (mesh_columns + 1) * 2,
    mesh_rows + 1,
    :alpha,
    (corner, row) => {
      at = vec2(F32(corner / 2), F32(row) + F32(corner % 2)) * (2 * cell_size / meter)

      // A last row hangs below the map, so that raising its front edge leaves no gap.
      height = if at.y > map_size.y { 0 } else { height_at(land.heights, at) }
      (lens.camera.project(lens.project(at, height)), Vec3.of(at, height))
    },
    (pixel, point, _) => {
      // The skyline is nibbled away, which hides the mesh's straight edges.
      skyline = point.y - mottle(vec2(point.x * 0.6, 0)) * 0.9
      coverage = saturate(skyline / max(pixel.width_of(_ => point.y), 0.001))
      contour = contour_line(point.z, pixel.width_of(_ => point.z))
      color_at(point, contour, land, light).with_alpha(coverage)
    },
  )
}

// A hairline for each meter of height. `pixel` is how much the height changes across one pixel.
fn contour_line(height: F32, pixel: F32) -> F32 {
  smoothstep(pixel + 0.001, 0, abs(fract(height) - 0.5))
}

// What's known of the ground at one pixel. `patches` and `grain` are coarse and fine noise.
data Spot { point: Vec3, slope: Vec2, bulge: F32, patches: F32, grain: F32 }

fn color_at(point: Vec3, contour: F32, land: Land, light: Daylight) -> Rgb {
  // The grain is laid out by height too, so that it isn't smeared on steep ground.
  (at, on_surface) = (point.xy(), vec2(point.x, point.y * 0.8 - point.z) * 0.9)
  relief = land.relief.sample(at / map_size)
  (slope, patches, grain) = (relief.rg(), mottle(on_surface / vec2(8, 4.5)), mottle(on_surface))
  (color, roughness, cliff) = Spot { point, slope, bulge: relief.a, patches, grain }.cover(contour)
  grit = mix(noise(on_surface.rotate(vec2(4.5, 2.5))), grain, 0.35)
  (unworn, uphill) = (color * (0.9 + grit * 0.2), slope / (slope.length() + 0.1))
  worn = trails.paint(unworn, land.trails, at, uphill, grit).mix(
    trails.paint_cliff(unworn, land.trails, at, uphill, grit),
    max(cliff, smoothstep(0.7, 0.9, slope.length())),
  )
  watered = water.paint(worn, land.wetness, at, patches, grain, light.clock)

  // Slopes across the face are exaggerated, so that its spurs stand out.
  bump = (grain - mottle(on_surface + vec2(0.25, 0))) * roughness
  normal = vec3(-slope.x * 2.2 + bump, -slope.y, 1).normalize_or_zero()
  light.shade(
    watered * (1 + relief.a * 0.3),
    saturate(normal.dot(light.toward_sun) + 0.12) * relief.b,
  )
}

// The color and the roughness of whatever covers the ground, and how much of it is cliff.
fn Spot.cover(self, contour: F32) -> (Rgb, F32, F32) {
  (coarse, fine) = (@patches - 0.5, @grain - 0.5)
  layer = @point.z * 1.25 + @point.x * 0.08 + coarse * 2 + fine * 0.7
  stony = smoothstep(27.6, 28.2, @point.z + coarse * 3.5 + fine * 2.5)
  cliff = smoothstep(
    0.88,
    0.92,
    @slope.length() + fine * 0.5 + coarse * 0.3 + (fract(layer) - 0.5) * 0.22,
  )
  snowy = smoothstep(31.8, 32, @point.z + coarse * 6 + fine * 4 - cliff * 0.8)

  turf = grass(@point.z, @bulge * 0.25 + @patches * 0.45 + @grain * 0.2) * (1 - contour * 0.25)
  bare = turf.mix(scree, stony).mix(strata(layer), cliff * (1 - stony * 0.5))
  ((bare * (1 + fine * 0.28)).mix(snow, snowy), 0.3 + max(stony, cliff * 2) * (1.3 - snowy), cliff)
}

// The grass grows drier with height, in bands with ragged edges.
fn grass(height: F32, exposure: F32) -> Rgb {
  bands = (exposure + height * 0.026 - 0.3) * 8
  dryness = (floor(bands) + smoothstep(0.35, 0.65, fract(bands))) / 8
  meadow.mix(olive, saturate(dryness * 2.5)).mix(straw, saturate(dryness * 2 - 0.7))
}

// Each bed of rock has a color of its own, and a shadow along its foot.
fn strata(layer: F32) -> Rgb {
  red_rock.mix(pale_rock, noise(vec2(floor(layer), 0)))
    * (0.6 + smoothstep(0, 0.5, fract(layer)) * 0.5)
}
