// The light at one time of day. Everything is lit by it, so that it all looks like one place.
import math { pi }
import shading { Rgb, Vec2, Vec3, cos, mix, noise, rgb, sin, smoothstep, tanh, vec2, vec3 }
import ../life/day

// `toward_sun` has x to the right, y toward the viewer and z up. At night it and `direct` are the
// moon's. `twilight`, `night` and `clouds` go from 0 to 1. `clock` is seconds, for whatever drifts
// or sways.
pub data Daylight {
  toward_sun: Vec3,
  direct: Rgb,
  ambient: Rgb,
  zenith: Rgb,
  horizon: Rgb,
  twilight: F32,
  night: F32,
  clouds: F32 = 1,
  clock: F32,
}

pub fn Daylight.new(time: F32, clock: F32) -> Daylight {
  // The sun is already up when the timetable begins.
  since_dawn = (time + 3) % day.length
  is_day = since_dawn < day.sunset + 3
  arc = since_dawn / (day.sunset + 3) * pi
  night = smoothstep(day.sunset - 3, day.sunset + 6, since_dawn) * smoothstep(
    day.length + 5,
    day.length - 5,
    since_dawn,
  ) + smoothstep(5, -5, since_dawn)
  height = if is_day { sin(arc) } else { 0 }
  twilight = smoothstep(0.6, 0.08, height)

  sunlight = rgb(1.25, 1.08, 0.84).mix(rgb(1.9, 0.85, 0.36), twilight) * smoothstep(0, 0.14, height)
  moonlight = rgb(0.13, 0.21, 0.42) * smoothstep(0.75, 1, night)

  // The sun hurries past noon, since light from the side shows the ground's shape best.
  toward_sun = if is_day {
    vec3(-tanh(cos(arc) * 7) * 0.85, 0.3 - height * 0.25, 0.14 + height * 0.42)
  } else {
    vec3(0.7, 0.1, 0.7)
  }

  Daylight {
    toward_sun: toward_sun.normalize_or_zero(),
    direct: if is_day { sunlight } else { moonlight },
    ambient: rgb(0.26, 0.33, 0.5)
      .mix(rgb(0.27, 0.24, 0.42), twilight)
      .mix(rgb(0.05, 0.075, 0.19), night),
    zenith: rgb(0.06, 0.22, 0.62)
      .mix(rgb(0.1, 0.12, 0.36), twilight)
      .mix(rgb(0.003, 0.006, 0.03), night),
    horizon: rgb(0.5, 0.68, 0.86)
      .mix(rgb(1, 0.48, 0.28), twilight)
      .mix(rgb(0.02, 0.04, 0.11), night),
    twilight: twilight * (1 - night),
    night,
    clock,
  }
}

// The light on every page of the diary: a still, cloudless morning, with the sun on the cliffs.
pub fn Daylight.clear() -> Daylight {
  Daylight { ..Daylight(35, 0), toward_sun: vec3(-0.8, 0.25, 0.55).normalize_or_zero(), clouds: 0 }
}

// How a color looks when this share of the direct light falls on it.
pub fn Daylight.shade(self, color: Rgb, exposure: F32) -> Rgb {
  color * (@ambient + @direct * exposure)
}

// The share of the direct light that gets past the clouds to a place on the map.
pub fn Daylight.past_clouds(self, at: Vec2) -> F32 {
  drifted = at / vec2(34, 22) - vec2(@clock * 0.025, 0)
  mix(1, 0.45, smoothstep(0.56, 0.74, noise(drifted) * 0.75 + noise(drifted * 3) * 0.25) * @clouds)
}

test "the light never jumps, even from one day to the next" {
  for tenth in 0..1200 {
    (now, next) = (Daylight(F32(tenth) / 10, 0), Daylight(F32((tenth + 1) % 1200) / 10, 0))
    expect (now.shade(rgb(1, 1, 1), 1).r - next.shade(rgb(1, 1, 1), 1).r).abs() < 0.08
  }
}
