// The page's panels leave the springs and the moon in sight, in any size of window.
import shading { Vec2, vec2 }
import test_tabs { BoundingBox, BrowserTab, css, wait }
import ./diary/diary { Diary }
import ./life/mountain { in_meters }
import ./picture/lens { Lens }
import ./picture/sky
import ./testing/colors { color_at, color_of }
import ./testing/page { canvas_size, draw_at, open_page, twin }
import ./testing/pixels { pointer_at }
import ./testing/saves { save_of }
import ./testing/scenes { ridged }

with test_tabs

// How many springs have the middle of their pool under one of the page's panels.
fn springs_covered(tab: BrowserTab) -> Int {
  canvas = tab.bounding_box(css("canvas"))
  var world = twin()
  world.resize(F32(canvas.width / canvas.height))
  panels = ["hgroup", ".toolbar", ".notebook"].map(name => tab.bounding_box(css(name)))
  world.diary.present.springs.count(spring => {
    share = pointer_at(world, in_meters(spring))
    (x, y) = (F64(share.x) * canvas.width, F64(share.y) * canvas.height)
    pool = BoundingBox { x: x - 4.0, y: y - 4.0, width: 8.0, height: 8.0 }
    panels.any(panel => panel.overlaps(pool))
  })
}

test "the field notes don't hide the springs on a phone that's held sideways" {
  set_time_limit(8m)
  tab = open_page()
  tab.resize(844, 390)
  expect springs_covered(tab) == 0
}

test "no panel hides a spring in any size of window, even once the notes are full" {
  set_time_limit(8m)
  tab = open_page()
  tab.click("16×")
  wait(3s)
  tab.click("Pause")
  for width in [360, 700, 844, 1024, 1280, 1920] {
    for height in [360, 540, 740, 1000] {
      // A very low window shows only a band of the mountain, and has to be dragged.
      if width * 2 > height * 5 { continue }
      tab.resize(width, height)
      expect (width, height, springs_covered(tab)) == (width, height, 0)
    }
  }
}

// Whether all of a square around a point of the picture is in the window, and under no panel.
fn is_in_sight(tab: BrowserTab, lens: Lens, point: Vec2, radius: F32) -> Bool {
  size = canvas_size(tab)
  (first, last) = (lens.to_window(point - radius) * size, lens.to_window(point + radius) * size)
  side = F64(last.x - first.x)
  square = BoundingBox { x: F64(first.x), y: F64(first.y), width: side, height: side }
  panels = tab.bounding_boxes(css("h1, .glass, .notebook, .diary"))
  first.x > 0
    and first.y > 0
    and last.x < size.x
    and last.y < size.y
    and not panels.any(panel => panel.overlaps(square))
}

const windows = [
  (320, 568), (360, 360), (360, 740), (568, 320), (700, 1000), (844, 330), (900, 540), (1024, 768),
  (1200, 740), (1920, 900),
]

test "nothing hides the moon in any size of window, and a page is in daylight even at night" {
  set_time_limit(8m)
  var diary = Diary.of_new_mountain(3)
  diary.pass(94)
  tab = open_page(saved: save_of(diary), keys: ["p"])
  for (width, height) in windows {
    tab.resize(width, height)
    lens = Lens(canvas_size(tab).x / canvas_size(tab).y)
    expect (width, is_in_sight(tab, lens, sky.moon_position(lens), 1.5)) == (width, true)
  }

  for (width, height) in [(360, 740), (844, 390)] {
    draw_at(tab, width, height)
    lens = Lens(canvas_size(tab).x / canvas_size(tab).y)
    crescent = lens.to_window(sky.moon_position(lens) + vec2(1, 0.5)) * canvas_size(tab)
    expect color_at(tab, crescent).r > 150
  }

  expect color_of(tab, canvas_size(tab), diary.present, vec2(64, 45)).g < 90
  tab.press("d")
  draw_at(tab, 844, 390)
  expect color_of(tab, canvas_size(tab), diary.present, vec2(64, 45)).g > 100
}

test "the open diary hides no spring, and can be reached, in any size of window" {
  set_time_limit(8m)
  diary = ridged(4)
  tab = open_page(saved: save_of(diary), has_gpu: false)
  tab.tap("Diary")
  wait(100ms)
  for (width, height) in windows {
    tab.resize(width, height)
    for spring in diary.present.springs.map(in_meters) {
      // A narrow window has to be dragged sideways to each.
      lens = Lens(canvas_size(tab).x / canvas_size(tab).y, center: vec2(spring.x, 2))
      pool = lens.standing(diary.present.ground.soil, spring)
      expect (width, is_in_sight(tab, lens, pool, 1.5)) == (width, true)
    }

    expect not tab.overflows_horizontally(css(".diary"))
    for label in ["Earlier page", "Later page", "Carry on from here", "Cancel"] { tab.tap(label) }
  }
}
