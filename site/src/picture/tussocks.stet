// What's dotted over the ground: tussocks of ichu grass, boulders, and green cushions of yareta.
// They're only scenery, and give way to trails, marshes and cliffs.
import graphics { RenderPass }
import shading {
  Rgba, Vec2, black, mix, noise, random, saturate, sin, smoothstep, sqrt, srgb, vec2, vec3,
}
import ./daylight { Daylight }
import ./land { Land, height_at }
import ./lens { Lens, map_size }

const count = 3000
const ichu = srgb(0xc9b068)
const ichu_root = srgb(0x4f5630)
const stone = srgb(0x8a8280)
const yareta = srgb(0x6f9838)

// `size` is in meters, and `chance` is a random number that settles what it is and how it looks.
data Tussock { at: Vec2, height: F32, size: F32, chance: F32, sunlit: F32 }

pub fn draw(edit pass: RenderPass, land: Land, lens: Lens, light: Daylight) {
  pass.draw(
    :triangle_strip,
    4,
    count,
    :premultiplied,
    (corner, number) => {
      tussock = Tussock(number % count, land)
      offset = vec2(F32(corner % 2) * 2 - 1, F32(corner / 2) * 1.4 - 0.3)
      point = lens.project(tussock.at, tussock.height) + offset * vec2(1, -1) * tussock.size
      (lens.camera.project(point), (offset, tussock))
    },
    (pixel, (offset, tussock), _) => {
      blur = max(pixel.width_of(_ => offset.x), 0.001)
      thing = if tussock.is_grass() {
        tussock.blades(offset, blur, light)
      } else {
        tussock.mound(offset, blur, light)
      }

      shadow =
        smoothstep(0.7, 0.2, vec2(offset.x + light.toward_sun.x * 0.3, offset.y * 2.6).length())
      black.with_alpha(shadow * 0.4).mix(thing.rgb().opaque(), thing.a)
    },
  )
}

// They're numbered from far to near, and grow in drifts.
fn Tussock.new(number: Int, land: Land) -> Tussock {
  at = vec2(random(number), mix(0.08, 1, F32(number) / count)) * map_size
  (uv, height) = (at / map_size, height_at(land.heights, at))
  relief = land.relief.sample(uv)
  trodden = max(land.trails.sample(uv).r, land.trails.sample(uv - vec2(0, 0.008)).r)
  room = smoothstep(0.3, 0.05, max(trodden, land.wetness.sample(uv).r * 0.6))
    * smoothstep(0.9, 0.75, relief.rg().length()) * smoothstep(31, 30, height)
  vigor =
    smoothstep(0.32, 0.5, noise(at / vec2(7, 4))) * (0.65 + random(number + count).powi(3) * 0.8)
  Tussock { at, height, size: room * vigor, chance: random(number + 2 * count), sunlit: relief.b }
}

// Grass thins out toward the scree.
fn Tussock.is_grass(self) -> Bool { @chance > mix(0.07, 0.85, smoothstep(24, 28.5, @height)) }

fn Tussock.blades(self, offset: Vec2, blur: F32, light: Daylight) -> Rgba {
  gust = sin(light.clock * 1.7 - @at.x * 0.22 + @at.y * 0.1) * 0.16 + 0.08
  along = saturate(offset.y)
  var coverage: F32 = 0
  for blade in 0..7 {
    fan = F32(blade) / 3 - 1
    length = 0.95 - fan * fan * 0.35 + sin(F32(blade) * 5 + @chance * 60) * 0.12
    middle = fan * (0.14 + along * 0.45 + along * along * 0.6) + gust * along * along
    width = saturate(1 - along / length) * 0.07
    coverage += saturate((width - (offset.x - middle).abs()) / blur + 0.5)
      * saturate(width * 3 / blur)
  }

  color = ichu_root.mix(ichu, saturate(along * 2) * mix(0.4, 1, saturate(@height / 22)))
  light.shade(color, @sunlit * 0.6 + 0.08)
    .with_alpha(saturate(coverage) * saturate(offset.y / blur + 1))
}

fn Tussock.mound(self, offset: Vec2, blur: F32, light: Daylight) -> Rgba {
  lumps = noise(offset * 2.2 + @at)
  out = vec2(offset.x, max(offset.y * 1.15, offset.y * -4)).length() + lumps * 0.3
  normal =
    vec3(offset.x + lumps - 0.5, sqrt(saturate(0.8 - out)), offset.y + 0.1).normalize_or_zero()
  color = if @chance > 0.5 { yareta } else { stone }
  light.shade(color * (0.6 + offset.y), saturate(normal.dot(light.toward_sun) + 0.2) * @sunlit)
    .with_alpha(saturate((0.8 - out) / blur))
}
