import shading { Vec2, vec2 }
import test_tabs { BoundingBox, BrowserTab, css, open_tab, wait }
import ./life/mountain { center_of, in_meters }
import ./picture/condors
import ./picture/lens { Slide }
import ./rules/headings
import ./testing/colors { color_at, is_coat, is_grass, is_rock, is_stone, is_water }
import ./testing/page {
  click_and_wait, drag, draw_after, field_notes, hurry, open_page, point_at, start_over, steer,
  stroke, twin,
}
import ./testing/pixels { on_place, on_spring, pixel_of, pointer_at, window }
import ./watching

with test_tabs

test "a grassy mountain stands under a blue sky, where a condor soars" {
  set_time_limit(8m)
  tab = open_page(is_drawn: true)
  sky = List.filled_by(5, k => color_at(tab, vec2(80 + F32(k) * 200, 4)))
  expect sky.count(color => color.b > color.r + 80) >= 3
  condor = twin().lens.to_window(condors.position(0, twin().lens, 0.3)) * window
  expect color_at(tab, condor + vec2(5, -0.5)).b < 100
  expect is_grass(color_at(tab, pixel_of(twin(), vec2(64, 45))))
}

test "a browser with no GPU is told so" {
  tab = open_tab("/")
  expect tab.is_visible("This page needs WebGPU.")
}

// The middle of the most worn ledge on the open face that one kind of herd has made.
fn best_ledge(world: World, nursery: Int) -> Vec2 {
  ledges = world.diary.present.ground.ledges
  cells = List
    .filled_by(ledges.size, cell => cell)
    .filter(cell => ledges[cell].nursery == nursery and 20 < center_of(cell).y < 45)
  center_of(cells.max_by(cell => ledges[cell].width) else panic("there are no ledges"))
}

test "mothers wear a cream trail into the grass, and bachelors a red one" {
  set_time_limit(8m)
  (tab, world) = (open_page(), twin(after: 35s))
  draw_after(tab, 35s)
  cream = color_at(tab, pixel_of(world, best_ledge(world, 100)))
  red = color_at(tab, pixel_of(world, best_ledge(world, 0)))
  expect cream.b > 130 and cream.r - cream.g < 30
  expect red.r - red.g > 35
}

test "the field notes follow the first day" {
  set_time_limit(8m)
  tab = open_page()
  liters = twin().diary.present.ground.soil_cut / 4
  expect field_notes(tab) == [
    "Day 1, morning",
    "Mothers: finding a way down",
    "Bachelors: finding a way down",
    "0 of 28 have drunk",
    "{liters.with_commas()} liters of soil kicked downhill",
  ]

  wait(42s)
  expected = Report(twin(after: 42s).diary.present)
  expect field_notes(tab)[..4] == [
    "Day 1, afternoon",
    "Mothers: {expected.mothers}",
    "Bachelors: {expected.bachelors}",
    "28 of 28 have drunk",
  ]
}

test "every vicuña and every calf is drawn where it stands" {
  set_time_limit(8m)
  (tab, world) = (open_page(is_drawn: true), twin())
  for herd in world.diary.present.herds {
    for member in herd.members {
      expect is_coat(color_at(tab, pixel_of(world, member.gait.at, above: 1.6)))
      if member.calf is some(calf) {
        expect is_coat(color_at(tab, pixel_of(world, calf.gait.at, above: 1.05)))
      }
    }
  }
}

test "each spring is a blue pool in a green marsh" {
  set_time_limit(8m)
  (tab, world) = (open_page(is_drawn: true), twin())
  for spring in world.diary.present.springs {
    expect is_water(color_at(tab, on_place(world, spring)))
    marsh = color_at(tab, pixel_of(world, in_meters(spring) + vec2(5.5, 0)))
    expect marsh.g > marsh.r + 20 and marsh.g > marsh.b + 20
  }
}

// How many springs have the middle of their pool under one of the page's panels.
fn springs_covered(tab: BrowserTab) -> Int {
  canvas = tab.bounding_box(css("canvas"))
  var world = twin()
  world.resize(F32(canvas.width / canvas.height))
  panels = ["hgroup", ".toolbar", ".notebook"].map(name => tab.bounding_box(css(name)))
  world.diary.present.springs.count(spring => {
    share = pointer_at(world, in_meters(spring))
    (x, y) = (F64(share.x) * canvas.width, F64(share.y) * canvas.height)
    pool = BoundingBox { x: x - 4.0, y: y - 4.0, width: 8.0, height: 8.0 }
    panels.any(panel => panel.overlaps(pool))
  })
}

test "the field notes don't hide the springs on a phone that's held sideways" {
  set_time_limit(8m)
  tab = open_page()
  tab.resize(844, 390)
  expect springs_covered(tab) == 0
}

test "no panel hides a spring in any size of window, even once the notes are full" {
  set_time_limit(8m)
  tab = open_page()
  tab.click("16×")
  wait(3s)
  tab.click("Pause")
  for width in [360, 700, 844, 1024, 1280, 1920] {
    for height in [360, 540, 740, 1000] {
      // A very low window shows only a band of the mountain, and has to be dragged.
      if width * 2 > height * 5 { continue }
      tab.resize(width, height)
      expect (width, height, springs_covered(tab)) == (width, height, 0)
    }
  }
}

test "a spring is drawn where it's dragged to" {
  set_time_limit(8m)
  (tab, world) = (open_page(), twin())
  (from, to) = (on_spring(world, 1), pixel_of(world, vec2(64, 45)))
  drag(tab, from, to)
  draw_after(tab, 100ms)
  expect is_water(color_at(tab, to)) and is_grass(color_at(tab, from))
}

test "the browser asks before a reload throws away a ridge" {
  set_time_limit(8m)
  tab = open_page()
  tab.set_storage_full(true)
  stroke(tab)
  tab.reload()
  expect tab.browser_messages() == ["Leave site?"]
}

test "with storage full, the browser asks before leaving if, and only if, there was a change" {
  set_time_limit(8m)
  (tab, world) = (open_page(), twin())
  (slope, spring) = (vec2(300, 300), on_spring(world, 1))
  (tool, from, starts_over, asks) = each(
    ("Lower", slope, false, true),
    ("Smooth", slope, false, true),
    ("Watch", spring, false, true),
    ("Watch", slope, false, false),
    ("Watch", slope, true, true),
  )

  tab.set_storage_full(true)
  tab.click(tool)
  drag(tab, from, window / 2)
  if starts_over { start_over(tab) }
  tab.reload()
  expect tab.browser_messages().has("Leave site?") == asks
}

test "a raised hill has a face of bare rock, and the brush's ring shows around it" {
  set_time_limit(8m)
  tab = open_page(is_drawn: true)
  var world = twin()
  (summit, pointer) = (vec2(64, 40), pixel_of(world, vec2(64, 40)))
  expect not is_rock(color_at(tab, pixel_of(world, summit + vec2(0, 4))))
  point_at(tab, pointer)
  tab.pointer_down()
  draw_after(tab, 2s)
  world.obey(:press(pointer / window), :raise)
  for _ in 0..20 { world.step(0.1) }
  expect is_rock(color_at(tab, pixel_of(world, summit + vec2(0, 4))))
  expect color_at(tab, pixel_of(world, summit + vec2(0, 9))).b > 140
}

test "the herds stand still while it's paused, and night comes quickly at full pace" {
  set_time_limit(8m)
  tab = open_page()
  tab.click("Pause")
  notes = field_notes(tab)
  wait(1s)
  expect field_notes(tab) == notes

  tab.click("16×")
  draw_after(tab, 6s)
  expect tab.is_visible("Day 1, night")
  expect color_at(tab, pixel_of(twin(), vec2(64, 45))).g < 90

  tab.click("Pause")
  tab.click("New mountain")
  tab.click("Start over")
  wait(200ms)
  expect tab.is_visible("Day 1, morning")
}

test "the same day goes on, and is drawn again, after the GPU is lost" {
  set_time_limit(8m)
  tab = open_page()
  tab.click("16×")
  wait(3s)
  tab.click("Pause")
  tab.lose_gpu(missing_for: 1s)
  draw_after(tab, 3s)
  expect tab.is_visible("Day 1, afternoon")
  expect is_grass(color_at(tab, pixel_of(twin(), vec2(64, 68))))
}

fn without_gpu(tab: BrowserTab, act: fn()) {
  wait(200ms)
  tab.lose_gpu(missing_for: 1s)
  wait(200ms)
  act()
  wait(3s)
}

test "a brush that's let go while the GPU is away doesn't go on working" {
  set_time_limit(8m)
  (tab, world) = (open_page(), twin())
  point_at(tab, pixel_of(world, vec2(30, 40)))
  tab.pointer_down()
  without_gpu(tab, () => tab.pointer_up())
  point_at(tab, pixel_of(world, vec2(64, 45)))
  draw_after(tab, 3s)
  expect [45, 47, 49].all(y => is_grass(color_at(tab, pixel_of(world, vec2(64, F32(y))))))
}

test "a drag that can't be seen moves nothing, whenever it begins and ends" {
  set_time_limit(8m)
  (tab, world) = (open_page(), twin())
  (begins_before, ends_after) = (each(true, false), each(true, false))
  spring = on_spring(world, 1)
  point_at(tab, spring)
  if begins_before { tab.pointer_down() }
  without_gpu(tab, () => {
    if not begins_before { tab.pointer_down() }
    point_at(tab, window / 2)
    if not ends_after { tab.pointer_up() }
  })

  point_at(tab, window / 3)
  if ends_after { tab.pointer_up() }
  draw_after(tab, 200ms)
  expect is_water(color_at(tab, spring))
}

test "the toolbar works while the GPU is away" {
  set_time_limit(8m)
  (tab, world) = (open_page(), twin())
  tab.click("Watch")
  point_at(tab, pixel_of(world, world.diary.present.herds[2].members[0].gait.at, above: 1.5))
  tab.pointer_down()
  tab.pointer_up()
  wait(200ms)
  expect tab.has_text(css("hgroup p"), "A mother")

  // Each of these stops watching her.
  labels: List<Text> = each(["Lower"], ["New mountain", "Start over"])
  without_gpu(tab, () => {
    for label in labels { tab.click(label) }
  })

  expect not tab.has_text(css("hgroup p"), "A mother")
}

test "the wheel zooms in on what's under the pointer" {
  set_time_limit(8m)
  (tab, world) = (open_page(), twin())
  drag(tab, on_spring(world, 1), window / 2)
  draw_after(tab, 100ms)
  expect not is_water(color_at(tab, window / 2 + vec2(45, 0)))
  for _ in 0..4 { tab.scroll_by(css("canvas"), 0.0, -500.0) }
  draw_after(tab, 200ms)
  expect is_water(color_at(tab, window / 2 + vec2(45, 0)))
}

// How many sharp changes of shade there are along a row of 24 pixels. Each blade of grass makes
// two.
fn edges_around(tab: BrowserTab, pixel: Vec2) -> Int {
  row = List.filled_by(24, k => color_at(tab, pixel + vec2(F32(k) - 12, 0)).r)
  List.filled_by(23, k => row[k + 1] - row[k]).count(change => change.abs() > 12)
}

// The scenery always grows in the same places, and these were picked from a screenshot.
test "a close look shows boulders, tussocks and yareta, with plain turf between them" {
  set_time_limit(8m)
  tab = open_page()
  var world = twin()
  point_at(tab, window / 2)
  for _ in 0..4 { tab.scroll_by(css("canvas"), 0.0, -500.0) }
  draw_after(tab, 200ms)
  world.obey(:slide(Slide { from: vec2(0.5, 0.5), to: vec2(0.5, 0.5), scale: 4 }), :raise)

  for boulder in [vec2(64.6, 28.25), vec2(62, 23.6), vec2(78.7, 32.4)] {
    expect is_stone(color_at(tab, pixel_of(world, boulder)))
  }

  for tussock in [vec2(60.9, 22.1), vec2(68.2, 24.5)] {
    expect edges_around(tab, pixel_of(world, tussock)) >= 8
  }

  yareta = color_at(tab, pixel_of(world, vec2(76.9, 18.1)))
  expect yareta.g > yareta.r + 15 and yareta.g > yareta.b + 40

  turf = pixel_of(world, vec2(67.3, 32.1))
  expect is_grass(color_at(tab, turf)) and edges_around(tab, turf) == 0
}

test "two fingers zoom in on a spring and carry it across the window" {
  set_time_limit(8m)
  (tab, world) = (open_page(), twin())
  spring = on_spring(world, 1)
  (x, y) = (F64(spring.x), F64(spring.y))
  tab.finger_down(css("canvas"), x - 60.0, y)
  tab.finger_down(css("canvas"), x + 60.0, y, finger: 2)
  tab.finger_move(css("canvas"), x + 330.0, y, finger: 2)
  tab.finger_move(css("canvas"), x - 30.0, y)
  tab.finger_up()
  tab.finger_up(finger: 2)
  draw_after(tab, 200ms)

  // The pool reached 24 pixels to each side, and is now three times as wide.
  across = [-100, -45, 0, 45, 100].map(aside => color_at(tab, spring + vec2(150 + F32(aside), 0)))
  expect across.map(is_water) == [false, true, true, true, false]
}

test "a mother who's watched shows her limits, the way that she'll take, and what's too steep" {
  set_time_limit(8m)
  tab = open_page()
  var world = twin()
  mother = world.diary.present.herds[2].members[0]
  pointer = pixel_of(world, mother.gait.at, above: 1.5)
  tab.click("Pause")
  tab.click("Watch")
  drag(tab, pointer, pointer)
  draw_after(tab, 3s)
  world.obey(:tap(pointer / window), :watch)
  for _ in 0..32 { world.step(0.1, pace: :paused) }

  (own, shared) = (mother.family.adult.limit / 10, mother.family.limit() / 10)
  expect tab.texts(css("hgroup p")) == [
    "A mother, on the way to water. She could manage {own}%, but keeps to her calf's {shared}%.",
  ]
  subject = watching.pick(vec2(0.5, 0.5), world.diary.present, world.lens)
    else panic("she isn't in the middle")
  lines = subject.sight_lines(world.diary.present, world.lens)
  (refused, chosen) = (lines[0], lines[lines.size - 1])
  red = color_at(tab, world.lens.to_window(refused.from.mix(refused.to, 0.5)) * window)
  gold = color_at(tab, world.lens.to_window(chosen.from) * window)
  expect red.r > red.g + 40
  expect gold.r > 230 and gold.g > 200 and gold.b < 100

  // Her neck rises at the end that she's walking toward.
  (way, _) = headings.stride(mother.family.adult.heading)
  forward = vec2(F32(way.clamp(-1, 1)) * 0.95 * window.x / world.lens.camera.size.x, 0)
  expect is_coat(color_at(tab, pixel_of(world, mother.gait.at, above: 2.2) + forward))
  expect not is_coat(color_at(tab, pixel_of(world, mother.gait.at, above: 2.6) - forward))
}

test "keys pick a tool, set the pace and open the guide" {
  tab = open_tab("/")
  tab.press("l")
  expect tab.is_visible("Drag to dig a gully or a pass.")
  tab.press("f")
  expect tab.texts(css("[aria-pressed=true]")) == ["Lower", "4×"]
  tab.press("?")
  expect tab.is_visible("Nobody planned these paths")
  tab.click("Back to the mountain")
  expect not tab.is_visible("Nobody planned these paths")
}

test "a ridge can be raised with nothing but the keyboard" {
  set_time_limit(8m)
  tab = open_page()
  tab.press("tab")
  tab.key_down("space")
  wait(2s)
  tab.key_up("space")
  draw_after(tab, 200ms)
  expect is_rock(color_at(tab, window / 2 + vec2(0, 15)))
}

test "the keyboard carries a spring, zooms in on it, and looks around" {
  set_time_limit(8m)
  (tab, world) = (open_page(), twin())
  spring = on_spring(world, 1)
  tab.press("tab")
  steer(tab, window / 2, spring)
  tab.key_down("space")
  steer(tab, spring, window / 2)
  tab.key_up("space")
  for _ in 0..2 { tab.press("+") }

  // The crosshair stops just short of the edge, and the last six presses move the picture.
  steer(tab, window / 2, window * vec2(1.1, 0.5))
  draw_after(tab, 200ms)
  pool = window * vec2(0.38, 0.5)
  across = [-125, -60, 0, 60, 125].map(aside => color_at(tab, pool + vec2(F32(aside), 0)))
  expect across.map(is_water) == [false, true, true, true, false]
}

test "the keyboard picks an animal to watch" {
  set_time_limit(8m)
  (tab, world) = (open_page(), twin())
  bachelor = pixel_of(world, world.diary.present.herds[3].members[0].gait.at, above: 1.5)
  for name in ["p", "w", "tab"] { tab.press(name) }
  steer(tab, window / 2, bachelor)
  tab.press("space")
  wait(200ms)
  expect tab.has_text(css("hgroup p"), "A bachelor")

  mark = tab.bounding_box(css(".crosshair"))
  middle = vec2(F32(mark.x + mark.width / 2.0), F32(mark.y + mark.height / 2.0))
  expect (middle - bachelor).length() < 12
}

test "the keys let go of a spring when the focus leaves, or the mouse takes over" {
  set_time_limit(8m)
  (tab, world) = (open_page(), twin())
  spring = on_spring(world, 1)
  tab.press("tab")
  steer(tab, window / 2, spring)
  tab.key_down("space")
  expect tab.count(css(".crosshair")) == 1
  if each(true, false) { tab.press("tab") } else { point_at(tab, window / 3) }
  expect tab.count(css(".crosshair")) == 0
  point_at(tab, window / 2)
  draw_after(tab, 200ms)
  expect is_water(color_at(tab, spring))
}

test "Undo puts the clock back, and asks only if that would drop a page" {
  set_time_limit(8m)
  tab = open_page()
  hurry(tab, 100ms)
  expect tab.is_disabled("Undo")
  first = field_notes(tab)
  stroke(tab)
  hurry(tab, 7s)
  second = field_notes(tab)
  stroke(tab)
  hurry(tab, 500ms)

  // It does nothing during a drag, even one that only looks around.
  tab.click("Watch")
  point_at(tab, vec2(900, 300))
  tab.pointer_down()
  tab.press("ctrl+z")
  tab.pointer_up()
  wait(200ms)
  expect field_notes(tab) != second

  tab.press("ctrl+z")
  wait(200ms)
  expect field_notes(tab) == second and second[0] == "Day 2, morning"
  for (answer, expected) in [("Cancel", second), ("Go back", first)] {
    tab.click("Undo")
    wait(200ms)
    expect tab.is_visible("Go back to day 1?")
    tab.click(answer)
    wait(200ms)
    expect field_notes(tab) == expected
  }

  expect tab.is_disabled("Undo")
}

fn open_title(tab: BrowserTab) -> Text { tab.texts(css(".diary h2")).join("") }

test "the diary plays through its pages, and then the present resumes as it was" {
  set_time_limit(8m)
  tab = open_page()
  hurry(tab, 15s)
  before = field_notes(tab)
  tab.click("4×")
  click_and_wait(tab, "Diary")
  expect open_title(tab) == "Sunrise of day 3"

  click_and_wait(tab, "Play")
  for title in ["The opening", "Sunrise of day 2", "Sunrise of day 3", "Sunrise of day 3"] {
    expect open_title(tab) == title
    expect tab.count(css(".figures .mothers")) == if title == "The opening" { 0 } else { 1 }
    wait(500ms)
  }

  expect tab.is_visible("Play")
  tab.click("Earlier page")
  first_day = twin(after: 107s).diary.present.yesterday else panic("a day has ended")
  routes = Report(twin(after: 100s).diary.present)
  expect tab.texts(css(".figures p")) == [
    "Day 1",
    "Mothers: {routes.mothers} Spent the energy of walking {first_day.mothers.energy} m on the level 0 thirsty · 0 never got home",
    "Bachelors: {routes.bachelors} Spent the energy of walking {first_day.bachelors.energy} m on the level 0 thirsty · 0 never got home",
  ]

  stroke(tab)
  for name in ["p", "f", "escape"] { tab.press(name) }
  wait(100ms)
  expect tab.texts(css("[aria-pressed=true]")).has("4×")
  expect field_notes(tab)[..4] == before[..4] and tab.is_disabled("Undo")
}

test "the keyboard picks a page of the diary, and carrying on from it asks first" {
  set_time_limit(8m)
  tab = open_page()
  hurry(tab, 15s)
  tab.press("d")
  wait(100ms)
  tab.press("left")
  for (answer, last_page) in [("Cancel", "2"), ("Carry on", "1")] {
    tab.press_in("Carry on from here", "enter")
    expect tab.is_visible("Carry on from day 2?")
    tab.press_in(answer, "enter")
    wait(100ms)
    if answer == "Carry on" {
      expect field_notes(tab)[0] == "Day 2, morning" and tab.is_focused("Diary")
      click_and_wait(tab, "Diary")
    }

    expect tab.attribute("Page", "max") == last_page
  }
}
