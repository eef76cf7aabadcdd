import shading { Vec2, vec2 }
import test_tabs { BrowserTab, css, open_blank_tab, open_tab, wait }

with test_tabs

const window = vec2(960, 540)

fn open_page() -> BrowserTab {
  tab = open_blank_tab()
  tab.add_gpu()
  tab.resize(960, 540)
  tab.set_frame_rate(10)
  tab.visit("/")
  wait(300ms)
  tab
}

// A world like the page's, to say where things ought to be.
fn twin() -> World {
  var world = World(first_seed)
  world.resize(window.x / window.y)
  world
}

// The pixel that shows a place on the map.
fn pixel_of(world: World, at: Vec2) -> Vec2 {
  world.lens.to_window(world.lens.standing(world.pasture.ground.soil, at)) * window
}

data Color { r: Int, g: Int, b: Int }

fn color_at(tab: BrowserTab, pixel: Vec2) -> Color {
  seen = tab.color_at(css("canvas"), F64(pixel.x), F64(pixel.y))
  Color { r: Int(seen.r), g: Int(seen.g), b: Int(seen.b) }
}

fn is_grass(color: Color) -> Bool { color.g > color.b + 15 and color.r < color.g + 35 }

test "a grassy mountain stands under a blue sky" {
  tab = open_page()
  sky = color_at(tab, vec2(480, 4))
  expect sky.b > sky.r
  expect is_grass(color_at(tab, pixel_of(twin(), vec2(64, 45))))
}

test "a browser with no GPU is told so" {
  tab = open_tab("/")
  expect tab.is_visible("This page needs WebGPU.")
}
