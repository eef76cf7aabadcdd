// The vicuñas, seen from the side. Each is a few tapering limbs, in units of its body's length,
// measured forward and up from the ground between its feet.
import gpu
import graphics { RenderPass }
import math { pi }
import shading {
  Quad, Rgb, Rgba, Vec2, black, cos, direction, mix, saturate, sign, sin, smoothstep, srgb, vec2,
}
import ../life/gait { Gait }
import ../life/pasture { Pasture }
import ../life/vicuna { Vicuna }
import ./daylight { Daylight }
import ./land { Land }
import ./lens { Lens, map_size }
import ./shapes { limb }

const cinnamon = srgb(0xcc8a48)
const fawn = srgb(0xe6a869)
const fleece = srgb(0xfff0d4)
const umber = srgb(0x2e1b12)

// They're drawn larger than life, so that they can be seen. `size` is a body's length in meters,
// and `middle` is how far its middle stands above the ground, about three quarters of that.
table Age | size: F32 | middle: F32 | coat: Rgb {
  adult   | 2         | 1.5         | cinnamon
  calf    | 1.3       | 1           | fawn
}

// The dark line around an animal is about this wide when the whole mountain is in view.
pub const outline_meters: F32 = 0.2

// `feet` is a point of the picture, and `tilt` is how much the ground there drops to the right.
pub data Figure { gait: Gait, feet: Vec2, tilt: F32, size: F32, coat: Rgb }

pub fn draw(edit pass: RenderPass, pasture: Pasture, land: Land, lens: Lens, light: Daylight) {
  pass.draw_quads(
    gpu.Buffer.of(figures(pasture, lens)),
    :premultiplied,
    figure => Quad.square(figure.feet - vec2(0, figure.size * 0.75), figure.size * 1.1),
    (pixel, figure) => {
      blur = pixel.width_of(it => it.position_2d().y) / figure.size
      sunlit = land.relief.sample(figure.gait.at / map_size).b
      figure.color_at(pixel.position_2d(), blur, sunlit, light)
    },
  )
}

fn figures(pasture: Pasture, lens: Lens) -> List<Figure> {
  var all = List<Figure>()
  for herd in pasture.herds {
    for member in herd.members { all.append(figures_of(member, pasture, lens)) }
  }

  all.sorted_by(figure => figure.gait.at.y)
}

pub fn figures_of(member: Vicuna, pasture: Pasture, lens: Lens) -> List<Figure> {
  (adult, calf) = member.gaits(pasture.time, pasture.since_tick)
  own = Figure(adult, :adult, pasture, lens)
  if calf is some(gait) { [own, Figure(gait, :calf, pasture, lens)] } else { [own] }
}

// The middle of an adult's body, in the picture, as of the latest tick.
pub fn middle_of(member: Vicuna, pasture: Pasture, lens: Lens) -> Vec2 {
  lens.standing(pasture.ground.soil, member.gait.at) - vec2(0, Age.adult.middle)
}

// The same for it and any calf.
pub fn middles_of(member: Vicuna, pasture: Pasture, lens: Lens) -> List<Vec2> {
  own = middle_of(member, pasture, lens)
  calf = member.calf else return [own]
  [own, lens.standing(pasture.ground.soil, calf.gait.at) - vec2(0, Age.calf.middle)]
}

fn Figure.new(gait: Gait, age: Age, pasture: Pasture, lens: Lens) -> Figure {
  soil = pasture.ground.soil
  tilt =
    (lens.standing(soil, gait.at + vec2(1, 0)).y - lens.standing(soil, gait.at - vec2(1, 0)).y) / 2
  Figure {
    gait,
    feet: lens.standing(soil, gait.at),
    tilt: tilt.clamp(-0.3, 0.3),
    size: age.size,
    coat: age.coat,
  }
}

// A point of the picture in its own units: as its legs have it, and as its body does, which bobs
// and lies down.
fn Figure.locate(self, point: Vec2) -> (Vec2, Vec2) {
  offset = (point - @feet) / @size

  // An animal looks narrow for a moment as it turns around.
  at = vec2(
    offset.x * sign(@gait.facing) / max(@gait.facing.abs(), 0.45),
    offset.x * @tilt - offset.y,
  )
  (at, at + vec2(0, @gait.lying * 0.54 - sin(@phase() * 2) * 0.015 * @gait.striding))
}

// How far a point of the picture is from its outline, in its own units. It's negative inside.
fn Figure.outside(self, point: Vec2) -> F32 {
  (at, on_body) = @locate(point)
  (head, muzzle) = @head()
  min(min(torso(on_body), neck(on_body, head, muzzle)), @legs(at))
}

// The same in meters, but it's 0 anywhere inside.
pub fn Figure.gap_to(self, point: Vec2) -> F32 { max(@outside(point) * @size, 0) }

fn Figure.color_at(self, point: Vec2, blur: F32, sunlit: F32, light: Daylight) -> Rgba {
  (offset, outside) = ((point - @feet) / @size, @outside(point))
  (at, on_body) = @locate(point)
  (head, muzzle) = @head()

  coat = markings(on_body, @coat)
    .mix(umber, smoothstep(0.03, 0.015, (on_body - head - muzzle * 0.03).length()))
  lit = light.shade(coat, 0.35 + sunlit * 0.45) + coat * light.ambient * (light.night * 0.6)
  body = saturate(0.5 - outside / blur)
  outline = saturate(1.4 - outside / blur) * 0.6
  shadow =
    smoothstep(0.7, 0.3, vec2(offset.x + light.toward_sun.x * 0.3, at.y * 4.5).length()) * 0.45
  black.with_alpha(max(outline, shadow)).mix(lit.opaque(), body)
}

// The belly, the legs and the long bib are white.
fn markings(at: Vec2, coat: Rgb) -> Rgb {
  belly =
    smoothstep(0.68, 0.6, at.y + at.x * at.x * 0.5) * mix(0.3, 1, smoothstep(0.45, 0.55, at.y))
  bib = smoothstep(0.18, 0.12, (at - vec2(0.42, 0.66)).length())
  (coat * mix(0.8, 1.1, smoothstep(0.65, 0.95, at.y))).mix(fleece, max(belly, bib))
}

// These give the distance to a part's outline, which is negative inside it.
fn torso(at: Vec2) -> F32 {
  tail = limb(at, vec2(-0.42, 0.85), vec2(-0.54, 0.72), 0.05, 0.035)
  bib = limb(at, vec2(0.34, 0.75), vec2(0.35, 0.54), 0.11, 0.04)
  min(limb(at, vec2(-0.22, 0.77), vec2(0.2, 0.74), 0.22, 0.2), min(tail, bib))
}

fn neck(at: Vec2, head: Vec2, muzzle: Vec2) -> F32 {
  (root, up) = (vec2(0.3, 0.8), muzzle.perpendicular())
  bend = root.mix(head, 0.4) + vec2(0.06, 0)
  throat = min(limb(at, root, bend, 0.11, 0.07), limb(at, bend, head, 0.07, 0.052))
  face = limb(at, head, head + muzzle * 0.17, 0.078, 0.036)
  near_ear = limb(at, head, head + up * 0.2 - muzzle * 0.11, 0.04, 0.012)
  far_ear = limb(at, head, head + up * 0.21 - muzzle * 0.01, 0.035, 0.012)
  min(min(throat, face), min(near_ear, far_ear))
}

// Where the head is, and which way it points.
fn Figure.head(self) -> (Vec2, Vec2) {
  raised = 1.36 - @gait.striding * (0.16 + sin(@phase() * 2) * 0.04)
  reach = 0.66 + @gait.stoop * 0.04 - @gait.lying * 0.14
  (
    vec2(0.32, 0.8) + direction(mix(raised, -0.95, @gait.stoop)) * reach,
    direction(-0.15 - @gait.stoop * 0.95 - @gait.lying * 0.3),
  )
}

fn Figure.phase(self) -> F32 { @gait.walked * 5.5 / @size }

// Like a camel, a vicuña swings both legs of one side almost together.
fn Figure.legs(self, at: Vec2) -> F32 {
  var nearest: F32 = 1
  for leg in 0..4 {
    (side, fore) = (F32(leg % 2), F32(leg / 2))
    swing = @phase() + side * pi - fore * 0.7
    hip = vec2(mix(-0.3, 0.24, fore), 0.68 - @gait.lying * 0.54)
    foot = vec2(hip.x + side * 0.1 - 0.05, 0.02)
      + vec2(sin(swing) * 0.22, max(cos(swing), 0) * 0.12) * @gait.striding
    knee = hip.mix(foot, 0.52) + vec2(mix(-0.07, 0.02 + foot.y * 0.7, fore), 0)
    nearest = min(
      nearest,
      min(limb(at, hip, knee, mix(0.1, 0.07, fore), 0.033), limb(at, knee, foot, 0.033, 0.026)),
    )
  }

  nearest
}
