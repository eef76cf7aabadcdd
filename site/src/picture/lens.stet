// The picture is flat, like a panorama map: each place is drawn lower the nearer it is, and lifted
// by its height. Both the map and the picture are measured in meters.
import shading { Camera2d, Vec2, clamp, vec2 }
import ../life/mountain { place_at }
import ../rules/grid { meter }
import ../rules/soil { Soil }

pub const map_size = vec2(F32(grid.width), F32(grid.depth)) / meter
const foreshortening: F32 = 0.6
const lifting: F32 = 0.7
const sky_top: F32 = -38
const valley_bottom: F32 = 41

// `stretch` makes the mountain taller or squatter, to suit the window.
pub data Lens { camera: Camera2d, stretch: F32 }

// `aspect` is the window's width over its height.
pub fn Lens.new(aspect: F32) -> Lens {
  stretch = clamp(map_size.x / aspect / (valley_bottom - sky_top), 0.66, 1.2)
  whole = vec2(map_size.x, (valley_bottom - sky_top) * stretch)
  size = vec2(aspect, 1) * min(whole.y, whole.x / aspect)
  Lens {
    camera: Camera2d { top_left: vec2(0, sky_top * stretch) + (whole - size) / 2, size },
    stretch,
  }
}

pub fn Lens.project(self, at: Vec2, height: F32) -> Vec2 {
  vec2(at.x, (at.y * foreshortening - height * lifting) * @stretch)
}

// Where something that stands on the ground is drawn.
pub fn Lens.standing(self, soil: Soil, at: Vec2) -> Vec2 {
  @project(at, F32(soil.height_at(place_at(at))) / meter)
}

// A point of the picture, as a share of the window's width and height.
pub fn Lens.to_window(self, point: Vec2) -> Vec2 { (point - @camera.top_left) / @camera.size }

pub fn Lens.from_window(self, share: Vec2) -> Vec2 { @camera.top_left + share * @camera.size }

// The place on the map that's drawn at a spot in the window. For the sky, it's the crest below.
pub fn Lens.ground_under(self, soil: Soil, share: Vec2) -> Vec2 {
  point = @from_window(share)
  var at = vec2(point.x, map_size.y)
  while at.y > 0 and @standing(soil, at).y > point.y { at.y -= 0.125 }
  at
}

pub fn Lens.is_sky(self, soil: Soil, share: Vec2) -> Bool { @ground_under(soil, share).y <= 0 }

test "the mountain fills the window, whatever its shape" {
  camera = Lens(each(0.4, 1.0, 1.78, 3.5)).camera
  expect camera.top_left.x > -0.01 and camera.top_left.x + camera.size.x < 128.01
}
