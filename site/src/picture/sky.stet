// The sky, with its clouds and stars, and the far volcanoes that show between the peaks.
import graphics { RenderPass }
import shading {
  Rgb, Vec2, abs, exp, floor, fract, noise, random, rgb, saturate, sin, smoothstep, vec2,
}
import ./daylight { Daylight }
import ./lens { Lens }
import ./shapes { mottle }

// How far above the picture's origin the horizon is.
const horizon_meters: F32 = 20

// Where the moon is in the picture. It's too far off to grow or slide as the lens moves, so it
// keeps to the window's top right corner, which style.css leaves free.
pub fn moon_position(lens: Lens) -> Vec2 {
  lens.from_window(vec2(1, 0)) + vec2(-2.5, 2.5) / lens.zoom
}

pub fn draw(edit pass: RenderPass, lens: Lens, light: Daylight) {
  moon = moon_position(lens)
  pass.fill(pixel => {
    // From here on, y is meters above the horizon.
    at = vec2(pixel.position_2d().x, -pixel.position_2d().y - horizon_meters * lens.stretch)
    blur = pixel.width_of(it => it.position_2d().y)
    if at.y < -4 { return haze(light) }
    behind_ranges(
      behind_clouds(
        air(at, light) + night_lights(at, (pixel.position_2d() - moon) * lens.zoom, light),
        at,
        light,
      ),
      at,
      blur,
      light,
    )
  })
}

fn haze(light: Daylight) -> Rgb { light.horizon.mix(light.ambient, 0.45) }

fn air(at: Vec2, light: Daylight) -> Rgb {
  sun = vec2(64 + light.toward_sun.x * 70, light.toward_sun.z * 20)
  glow = rgb(1.2, 0.55, 0.15)
    * (exp(-((at - sun) / vec2(30, 12)).length()) * light.twilight * light.direct.r * 0.7)
  light.zenith.mix(light.horizon, exp(-max(at.y - 3, 0) / 6.5)) + glow
}

// The stars, the Milky Way and a crescent moon.
fn night_lights(at: Vec2, from_moon: Vec2, light: Daylight) -> Rgb {
  square = at.map(floor)
  seed = square.x.to_int_clamped(0, 199) * 3 + square.y.to_int_clamped(0, 99) * 600
  star = square + vec2(random(seed), random(seed + 1)) * 0.7 + 0.15
  twinkle = 0.75 + sin(light.clock * 2 + star.x * 40) * 0.25
  starlight =
    smoothstep(0.14, 0.02, (at - star).length()) * random(seed + 2).powi(7) * twinkle * 1.5
  galaxy = exp(-((at.y - 20 + at.x * 0.16) / 3.5).powi(2)) * mottle(at / 3).powi(2) * 0.16

  moon = smoothstep(1.5, 1.4, from_moon.length())
    * smoothstep(1.3, 1.45, (from_moon + vec2(0.7, 0.35)).length())
  rgb(0.9, 0.92, 1)
    * ((starlight + galaxy + moon + exp(-from_moon.length() / 2) * 0.08) * light.night.powi(3))
}

fn behind_clouds(sky: Rgb, at: Vec2, light: Daylight) -> Rgb {
  drifted = (at - vec2(light.clock * 0.35, 0)) / vec2(19, 4.5)
  density = mottle(drifted)
  lit = saturate(0.55 + (density - mottle(drifted + vec2(0, 0.16))) * 4)
  sky.mix(
    light.shade(rgb(0.75, 0.75, 0.78), lit * 0.8) + light.horizon * 0.2,
    smoothstep(0.56, 0.74, density) * 0.85 * light.clouds,
  )
}

fn behind_ranges(sky: Rgb, at: Vec2, blur: F32, light: Daylight) -> Rgb {
  var color = sky
  for range in 0..2 {
    nearness = F32(range)

    // The farther range has a saddle at the map's right edge, below the moon.
    along = at.x / (29 - nearness * 12) + 0.6
    flank = fract(along) * 2 - 1
    cone = (1 - max(abs(flank), 0.07)).pow(1.6) * (0.5 + noise(vec2(floor(along), nearness * 5)))
    rough = mottle(vec2(at.x * 0.5, at.y * 0.3 + nearness * 9))
    top = cone * (6.5 - nearness * 3.2) + 2.2 - nearness * 1.4 + rough * 0.7
    snowy = smoothstep(6.2, 6.4, at.y + rough * 3)
    lit = smoothstep(-0.02, 0.02, (flank + (rough - 0.5) * 0.25) * light.toward_sun.x)
    rock = light.shade(rgb(0.12, 0.12, 0.2).mix(rgb(0.85, 0.85, 0.9), snowy), 0.25 + lit * 0.5)
    distant = rock.mix(haze(light), 0.6 - nearness * 0.25).mix(haze(light), smoothstep(3, -4, at.y))
    color = color.mix(distant, saturate((top - at.y) / blur))
  }

  color
}
