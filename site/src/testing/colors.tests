// Reading the picture that the page has drawn.
import shading { Vec2 }
import test_tabs { BrowserTab, TestColor, css }
import ../diary/diary { Diary }
import ../life/pasture { Pasture }
import ./pixels { in_window, pointer_at }

pub fn color_at(tab: BrowserTab, pixel: Vec2) -> TestColor {
  tab.color_at(css("canvas"), F64(pixel.x), F64(pixel.y))
}

// The color of a place on the map, once the window has been resized.
pub fn color_of(tab: BrowserTab, size: Vec2, shown: Pasture, at: Vec2) -> TestColor {
  var world = in_window(Diary(shown))
  world.resize(size.x / size.y)
  color_at(tab, pointer_at(world, at) * size)
}

pub fn is_grass(color: TestColor) -> Bool { color.g > color.b + 15 and color.r < color.g + 35 }

pub fn is_water(color: TestColor) -> Bool { color.b > color.r + 40 and color.b > color.g }

pub fn is_rock(color: TestColor) -> Bool { color.r > color.g + 5 and color.g < color.b + 35 }

// Grass has far more green than blue, and stone has about as much of each.
pub fn is_stone(color: TestColor) -> Bool { (color.g - color.b).abs() < 20 }

pub fn is_coat(color: TestColor) -> Bool { color.r > color.g + 35 and color.g > color.b + 25 }
