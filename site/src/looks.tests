// What the picture shows: the sky, the ground and its trails, the animals and the springs.
import shading { Vec2, vec2 }
import test_tabs { BrowserTab, css }
import ./life/mountain { center_of, in_meters, place_at }
import ./life/pasture { Pasture }
import ./picture/condors
import ./picture/lens { Slide }
import ./picture/sky
import ./testing/colors { color_at, color_of, is_coat, is_grass, is_rock, is_stone, is_water }
import ./testing/page { canvas_size, drag, draw_after, draw_at, open_page, point_at, twin }
import ./testing/pixels { on_place, on_spring, pixel_of, window }
import ./testing/saves { save_of }
import ./testing/scenes { ridged }
import ./world { World }

with test_tabs

test "a grassy mountain stands under a blue sky, where a condor soars" {
  set_time_limit(8m)
  tab = open_page(is_drawn: true)
  sky = List.filled_by(5, k => color_at(tab, vec2(80 + F32(k) * 200, 4)))
  expect sky.count(color => color.b > color.r + 80) >= 3
  condor = twin().lens.to_window(condors.position(0, twin().lens, 0.3)) * window
  expect color_at(tab, condor + vec2(5, -0.5)).b < 100
  expect is_grass(color_at(tab, pixel_of(twin(), vec2(64, 45))))
}

// The middle of the most worn ledge on the open face that one kind of herd has made.
fn best_ledge(world: World, nursery: Int) -> Vec2 {
  ledges = world.diary.present.ground.ledges
  cells = List
    .filled_by(ledges.size, cell => cell)
    .filter(cell => ledges[cell].nursery == nursery and 20 < center_of(cell).y < 45)
  center_of(cells.max_by(cell => ledges[cell].width) else panic("there are no ledges"))
}

test "mothers wear a cream trail into the grass, and bachelors a red one" {
  set_time_limit(8m)
  (tab, world) = (open_page(), twin(after: 35s))
  draw_after(tab, 35s)
  cream = color_at(tab, pixel_of(world, best_ledge(world, 100)))
  red = color_at(tab, pixel_of(world, best_ledge(world, 0)))
  expect cream.b > 130 and cream.r - cream.g < 30
  expect red.r - red.g > 35
}

test "every vicuña and every calf is drawn where it stands" {
  set_time_limit(8m)
  (tab, world) = (open_page(is_drawn: true), twin())
  for herd in world.diary.present.herds {
    for member in herd.members {
      expect is_coat(color_at(tab, pixel_of(world, member.gait.at, above: 1.6)))
      if member.calf is some(calf) {
        expect is_coat(color_at(tab, pixel_of(world, calf.gait.at, above: 1.05)))
      }
    }
  }
}

test "each spring is a blue pool in a green marsh" {
  set_time_limit(8m)
  (tab, world) = (open_page(is_drawn: true), twin())
  for spring in world.diary.present.springs {
    expect is_water(color_at(tab, on_place(world, spring)))
    marsh = color_at(tab, pixel_of(world, in_meters(spring) + vec2(5.5, 0)))
    expect marsh.g > marsh.r + 20 and marsh.g > marsh.b + 20
  }
}

test "a spring is drawn where it's dragged to" {
  set_time_limit(8m)
  (tab, world) = (open_page(), twin())
  (from, to) = (on_spring(world, 1), pixel_of(world, vec2(64, 45)))
  drag(tab, from, to)
  draw_after(tab, 100ms)
  expect is_water(color_at(tab, to)) and is_grass(color_at(tab, from))
}

test "a raised hill has a face of bare rock, and the brush's ring shows around it" {
  set_time_limit(8m)
  tab = open_page(is_drawn: true)
  var world = twin()
  (summit, pointer) = (vec2(64, 40), pixel_of(world, vec2(64, 40)))
  expect not is_rock(color_at(tab, pixel_of(world, summit + vec2(0, 4))))
  point_at(tab, pointer)
  tab.pointer_down()
  draw_after(tab, 2s)
  world.obey(:press(pointer / window), :raise)
  for _ in 0..20 { world.step(0.1) }
  expect is_rock(color_at(tab, pixel_of(world, summit + vec2(0, 4))))
  expect color_at(tab, pixel_of(world, summit + vec2(0, 9))).b > 140
}

// How many sharp changes of shade there are along a row of 24 pixels. Each blade of grass makes
// two.
fn edges_around(tab: BrowserTab, pixel: Vec2) -> Int {
  row = List.filled_by(24, k => color_at(tab, pixel + vec2(F32(k) - 12, 0)).r)
  List.filled_by(23, k => row[k + 1] - row[k]).count(change => change.abs() > 12)
}

// The scenery always grows in the same places, and these were picked from a screenshot.
test "a close look shows boulders, tussocks and yareta, with plain turf between them" {
  set_time_limit(8m)
  tab = open_page()
  var world = twin()
  point_at(tab, window / 2)
  for _ in 0..4 { tab.scroll_by(css("canvas"), 0.0, -500.0) }
  draw_after(tab, 200ms)
  world.obey(:slide(Slide { from: vec2(0.5, 0.5), to: vec2(0.5, 0.5), scale: 4 }), :raise)

  for boulder in [vec2(64.6, 28.25), vec2(62, 23.6), vec2(78.7, 32.4)] {
    expect is_stone(color_at(tab, pixel_of(world, boulder)))
  }

  for tussock in [vec2(60.9, 22.1), vec2(68.2, 24.5)] {
    expect edges_around(tab, pixel_of(world, tussock)) >= 8
  }

  yareta = color_at(tab, pixel_of(world, vec2(76.9, 18.1)))
  expect yareta.g > yareta.r + 15 and yareta.g > yareta.b + 40

  turf = pixel_of(world, vec2(67.3, 32.1))
  expect is_grass(color_at(tab, turf)) and edges_around(tab, turf) == 0
}

// The well-worn ledges that one kind of herd has cut into a cliff.
fn cliff_ledges(shown: Pasture, nursery: Int) -> List<Vec2> {
  var found = List<Vec2>()
  for cell, ledge in shown.ground.ledges {
    at = center_of(cell)
    is_steep = shown.ground.rise(place_at(at + vec2(0, 1)), place_at(at - vec2(0, 1))) > 2100
    if is_steep and ledge.width > 200 and ledge.nursery == nursery { found.push(at) }
  }

  found
}

test "on a page, a cliff's trails are bright lines on dark rock, and earlier pages have no cliff" {
  set_time_limit(32m)
  diary = ridged(8)
  (tab, page) = (open_page(saved: save_of(diary), keys: ["p"]), diary.pages[7].value)
  tab.press("d")
  draw_at(tab, 1280, 540)
  size = canvas_size(tab)
  for nursery in [0, 100] {
    ledges = cliff_ledges(page, nursery)
    expect ledges.size > 50
    for k in 0..6 {
      at = ledges[ledges.size * k / 6]
      across =
        List.filled_by(15, step => color_of(tab, size, page, at + vec2(0, F32(step - 7) / 10)))
      line = across.max_by(color => color.r) else panic("there are fifteen")
      expect line.r > 170 and (line.r - line.g > 50) == (nursery == 0)
      expect across.count(color => color.r * 3 < line.r * 2) >= 6
    }
  }

  // This is the sunrise of day 3, and then that of day 4.
  for (number, is_rock) in [("2", false), ("3", true)] {
    tab.type("Page", number)
    draw_at(tab, 1280, 540)
    color = color_of(tab, size, page, vec2(3, 42))
    expect (color.g < color.b + 35) == is_rock
  }
}
