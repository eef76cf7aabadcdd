// The picture is flat, like a panorama map: each place is drawn lower the nearer it is, and lifted
// by its height. Both the map and the picture are measured in meters.
import shading { Camera2d, Vec2, clamp, vec2 }
import ../life/mountain { place_at }
import ../rules/grid { meter }
import ../rules/soil { Soil }

pub const map_size = vec2(F32(grid.width), F32(grid.depth)) / meter
const foreshortening: F32 = 0.6
const lifting: F32 = 0.7
const most_zoom: F32 = 4
const sky_top: F32 = -38
const valley_bottom: F32 = 41

// `stretch` makes the mountain taller or squatter, to suit the window.
pub data Lens { camera: Camera2d, stretch: F32, zoom: F32 }

// `aspect` is the window's width over its height. The lens looks as near to `center` as it can
// without showing the edge of the world.
pub fn Lens.new(aspect: F32, zoom: F32 = 1, center: Vec2 = vec2(64, 2)) -> Lens {
  stretch = clamp(map_size.x / aspect / (valley_bottom - sky_top), 0.66, 1.2)
  (corner, whole) =
    (vec2(0, sky_top * stretch), vec2(map_size.x, (valley_bottom - sky_top) * stretch))
  allowed_zoom = clamp(zoom, 1, most_zoom)
  size = vec2(aspect, 1) * min(whole.y, whole.x / aspect) / allowed_zoom
  top_left = (center - size / 2).min(corner + whole - size).max(corner)
  Lens { camera: Camera2d { top_left, size }, stretch, zoom: allowed_zoom }
}

pub fn Lens.center(self) -> Vec2 { @from_window(vec2(0.5, 0.5)) }

pub fn Lens.aimed(self, zoom: F32, center: Vec2) -> Lens {
  Lens(@camera.size.x / @camera.size.y, zoom, center)
}

// A drag or a pinch, which takes what was at one spot in the window to another.
pub data Slide { from: Vec2, to: Vec2, scale: F32 }

pub fn Lens.slid(self, slide: Slide) -> Lens {
  zoomed = @aimed(@zoom * slide.scale, @center())
  zoomed.aimed(
    zoomed.zoom,
    zoomed.center() + @from_window(slide.from) - zoomed.from_window(slide.to),
  )
}

pub fn Lens.project(self, at: Vec2, height: F32) -> Vec2 {
  vec2(at.x, (at.y * foreshortening - height * lifting) * @stretch)
}

// Where something that stands on the ground is drawn.
pub fn Lens.standing(self, soil: Soil, at: Vec2) -> Vec2 {
  @project(at, F32(soil.height_at(place_at(at))) / meter)
}

// A point of the picture, as a share of the window's width and height.
pub fn Lens.to_window(self, point: Vec2) -> Vec2 { (point - @camera.top_left) / @camera.size }

pub fn Lens.from_window(self, share: Vec2) -> Vec2 { @camera.top_left + share * @camera.size }

// The place on the map that's drawn at a spot in the window. For the sky, it's the crest below.
pub fn Lens.ground_under(self, soil: Soil, share: Vec2) -> Vec2 {
  point = @from_window(share)
  var at = vec2(point.x, map_size.y)
  while at.y > 0 and @standing(soil, at).y > point.y { at.y -= 0.125 }
  at
}

pub fn Lens.is_sky(self, soil: Soil, share: Vec2) -> Bool { @ground_under(soil, share).y <= 0 }

test "the mountain fills the window, whatever its shape and however it's dragged" {
  slide = Slide { from: vec2(0.5, 0.5), to: vec2(each(-9, 0.5, 9), 0.5), scale: each(0.1, 1, 99) }
  camera = Lens(each(0.4, 1.0, 1.78, 3.5)).slid(slide).camera
  expect camera.top_left.x > -0.01 and camera.top_left.x + camera.size.x < 128.01
}

test "what's under the pointer stays there as the lens zooms in" {
  (lens, pointer) = (Lens(1.78), vec2(0.2, 0.7))
  zoomed = lens.slid(Slide { from: pointer, to: pointer, scale: 2 })
  expect (zoomed.camera.size - lens.camera.size / 2).length() < 0.01
  expect (zoomed.from_window(pointer) - lens.from_window(pointer)).length() < 0.01
}
