// What the picture has to show, on a mountain that's opened from a save.
import shading { Vec2, vec2 }
import test_tabs { BoundingBox, BrowserTab, TestColor, css, wait }
import ./diary/diary { Diary }
import ./life/mountain { center_of, in_meters, place_at }
import ./life/pasture { Pasture }
import ./picture/lens { Lens }
import ./picture/sky
import ./testing/colors { color_at }
import ./testing/page { open_page }
import ./testing/pixels { in_window, pointer_at }
import ./testing/saves { save_of }

with test_tabs

// Four strokes of Raise were drawn across the whole face, just after sunrise on day 3.
fn ridged(until_day: Int) -> Diary {
  var world = in_window(Diary.of_new_mountain(3))
  while world.diary.present.days < 3 { world.step(1) }
  for _ in 0..4 {
    world.obey(:press(vec2(0, 0.6)), :raise)
    for k in 1..=20 {
      world.obey(:point(vec2(F32(k) / 20, 0.6)), :raise)
      world.step(0.05, pace: :paused)
    }

    world.obey(:release, :raise)
  }

  while world.diary.present.days < until_day { world.step(1) }
  world.diary
}

fn draw_at(tab: BrowserTab, width: Int, height: Int) {
  tab.set_gpu_drawing(false)
  tab.resize(width, height)
  wait(100ms)
  tab.set_gpu_drawing(true)
  wait(100ms)
}

fn canvas_size(tab: BrowserTab) -> Vec2 {
  canvas = tab.bounding_box(css("canvas"))
  vec2(F32(canvas.width), F32(canvas.height))
}

// The color of a place on the map, once the window has been resized.
fn color_of(tab: BrowserTab, size: Vec2, shown: Pasture, at: Vec2) -> TestColor {
  var world = in_window(Diary(shown))
  world.resize(size.x / size.y)
  color_at(tab, pointer_at(world, at) * size)
}

// The well-worn ledges that one kind of herd has cut into a cliff.
fn cliff_ledges(shown: Pasture, nursery: Int) -> List<Vec2> {
  var found = List<Vec2>()
  for cell, ledge in shown.ground.ledges {
    at = center_of(cell)
    is_steep = shown.ground.rise(place_at(at + vec2(0, 1)), place_at(at - vec2(0, 1))) > 2100
    if is_steep and ledge.width > 200 and ledge.nursery == nursery { found.push(at) }
  }

  found
}

test "on a page, a cliff's trails are bright lines on dark rock, and earlier pages have no cliff" {
  set_time_limit(8m)
  diary = ridged(8)
  (tab, page) = (open_page(saved: save_of(diary), keys: ["p"]), diary.pages[7].value)
  tab.press("d")
  draw_at(tab, 1280, 540)
  size = canvas_size(tab)
  for nursery in [0, 100] {
    ledges = cliff_ledges(page, nursery)
    expect ledges.size > 50
    for k in 0..6 {
      at = ledges[ledges.size * k / 6]
      across =
        List.filled_by(15, step => color_of(tab, size, page, at + vec2(0, F32(step - 7) / 10)))
      line = across.max_by(color => color.r) else panic("there are fifteen")
      expect line.r > 170 and (line.r - line.g > 50) == (nursery == 0)
      expect across.count(color => color.r * 3 < line.r * 2) >= 6
    }
  }

  // This is the sunrise of day 3, and then that of day 4.
  for (number, is_rock) in [("2", false), ("3", true)] {
    tab.type("Page", number)
    draw_at(tab, 1280, 540)
    color = color_of(tab, size, page, vec2(3, 42))
    expect (color.g < color.b + 35) == is_rock
  }
}

// Whether all of a square around a point of the picture is in the window, and under no panel.
fn is_in_sight(tab: BrowserTab, lens: Lens, point: Vec2, radius: F32) -> Bool {
  size = canvas_size(tab)
  (first, last) = (lens.to_window(point - radius) * size, lens.to_window(point + radius) * size)
  side = F64(last.x - first.x)
  square = BoundingBox { x: F64(first.x), y: F64(first.y), width: side, height: side }
  panels = tab.bounding_boxes(css("h1, .glass, .notebook, .diary"))
  first.x > 0
    and first.y > 0
    and last.x < size.x
    and last.y < size.y
    and not panels.any(panel => panel.overlaps(square))
}

const windows = [
  (320, 568), (360, 360), (360, 740), (568, 320), (700, 1000), (844, 330), (900, 540), (1024, 768),
  (1200, 740), (1920, 900),
]

test "nothing hides the moon in any size of window, and a page is in daylight even at night" {
  set_time_limit(8m)
  var diary = Diary.of_new_mountain(3)
  diary.pass(94)
  tab = open_page(saved: save_of(diary), keys: ["p"])
  for (width, height) in windows {
    tab.resize(width, height)
    lens = Lens(canvas_size(tab).x / canvas_size(tab).y)
    expect (width, is_in_sight(tab, lens, sky.moon_position(lens), 1.5)) == (width, true)
  }

  for (width, height) in [(360, 740), (844, 390)] {
    draw_at(tab, width, height)
    lens = Lens(canvas_size(tab).x / canvas_size(tab).y)
    crescent = lens.to_window(sky.moon_position(lens) + vec2(1, 0.5)) * canvas_size(tab)
    expect color_at(tab, crescent).r > 150
  }

  expect color_of(tab, canvas_size(tab), diary.present, vec2(64, 45)).g < 90
  tab.press("d")
  draw_at(tab, 844, 390)
  expect color_of(tab, canvas_size(tab), diary.present, vec2(64, 45)).g > 100
}

test "the open diary hides no spring, and can be reached, in any size of window" {
  set_time_limit(8m)
  diary = ridged(4)
  tab = open_page(saved: save_of(diary), has_gpu: false)
  tab.tap("Diary")
  wait(100ms)
  for (width, height) in windows {
    tab.resize(width, height)
    for spring in diary.present.springs.map(in_meters) {
      // A narrow window has to be dragged sideways to each.
      lens = Lens(canvas_size(tab).x / canvas_size(tab).y, center: vec2(spring.x, 2))
      pool = lens.standing(diary.present.ground.soil, spring)
      expect (width, is_in_sight(tab, lens, pool, 1.5)) == (width, true)
    }

    expect not tab.overflows_horizontally(css(".diary"))
    for label in ["Earlier page", "Later page", "Carry on from here", "Cancel"] { tab.tap(label) }
  }
}
