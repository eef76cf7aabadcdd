// The ground as the GPU sees it, for one frame.
import gpu
import graphics { Frame, Texture }
import shading { Vec2, mix, rgba, saturate, smoothstep, tanh, transparent, vec2, vec3 }
import ../life/pasture { Pasture }
import ../rules/grid { cell_size, columns, meter, rows }
import ./daylight { Daylight }
import ./lens { map_size }
import ./trails
import ./water

// `heights` has each cell's, in meters. The channels of `relief` are how the ground rises to the
// right and toward the viewer, how much direct light reaches it, and how far it bulges.
pub data Land { heights: gpu.Buffer<F32>, relief: Texture, trails: Texture, wetness: Texture }

pub fn Land.new(edit frame: Frame, pasture: Pasture, light: Daylight) -> Land {
  heights = gpu.Buffer.of(pasture.ground.soil.heights.map(height => F32(height) / meter))
  relief = frame.render_to_texture(columns * 2, rows * 2, transparent, (edit pass) => {
    pass.fill_with_alpha(:replace, pixel => {
      at = pixel.uv * map_size
      slope = slope_at(heights, at)
      rgba(
        slope.x,
        slope.y,
        past_ridges(heights, at, light) * light.past_clouds(at),
        bulge_at(heights, at),
      )
    })
  })

  Land {
    heights,
    relief,
    trails: trails.map(edit frame, pasture.ground),
    wetness: water.map(edit frame, pasture),
  }
}

pub fn height_at(heights: gpu.Buffer<F32>, at: Vec2) -> F32 {
  in_cells = at * (meter / cell_size)
  (column, row) =
    (in_cells.x.to_int_clamped(0, columns - 2), in_cells.y.to_int_clamped(0, rows - 2))
  (right, front) = (saturate(in_cells.x - F32(column)), saturate(in_cells.y - F32(row)))
  (all, corner) = (heights.items(), row * columns + column)
  mix(
    mix(all[corner], all[corner + 1], right),
    mix(all[corner + columns], all[corner + columns + 1], right),
    front,
  )
}

fn slope_at(heights: gpu.Buffer<F32>, near: Vec2) -> Vec2 {
  at = near.max(vec2(0.4, 0.4)).min(map_size - 0.4)
  vec2(
    height_at(heights, at + vec2(0.4, 0)) - height_at(heights, at - vec2(0.4, 0)),
    height_at(heights, at + vec2(0, 0.4)) - height_at(heights, at - vec2(0, 0.4)),
  ) / 0.8
}

// This is positive on a spur or a crest, and negative in a gully or under a cliff.
fn bulge_at(heights: gpu.Buffer<F32>, at: Vec2) -> F32 {
  sides = height_at(heights, at + vec2(4, 0)) + height_at(heights, at - vec2(4, 0))
  ends = height_at(heights, at + vec2(0, 3)) + height_at(heights, at - vec2(0, 3))
  tanh(height_at(heights, at) * 2 - (sides + ends) / 2)
}

// Looks toward the sun for ground that's in the way. A near miss gives a soft edge.
fn past_ridges(heights: gpu.Buffer<F32>, at: Vec2, light: Daylight) -> F32 {
  eye = vec3(at.x, at.y, height_at(heights, at) + 0.15)
  var clearance: F32 = 1
  for k in 1..=10 {
    distance = F32(k) * (1 + F32(k) * 0.2)
    ray = eye + light.toward_sun * distance
    clearance = min(clearance, (ray.z - height_at(heights, ray.xy())) / distance)
  }

  smoothstep(-0.04, 0.1, clearance)
}
