// The page when there is no GPU, or the browser takes it away for a while.
import shading { vec2 }
import test_tabs { BrowserTab, css, open_tab, wait }
import ./testing/colors { color_at, is_grass, is_water }
import ./testing/page { draw_after, open_page, point_at, twin }
import ./testing/pixels { on_spring, pixel_of, window }

with test_tabs

test "a browser with no GPU is told so" {
  tab = open_tab("/")
  expect tab.is_visible("This page needs WebGPU.")
}

test "the same day goes on, and is drawn again, after the GPU is lost" {
  set_time_limit(8m)
  tab = open_page()
  tab.click("16×")
  wait(3s)
  tab.click("Pause")
  tab.lose_gpu(missing_for: 1s)
  draw_after(tab, 3s)
  expect tab.is_visible("Day 1, afternoon")
  expect is_grass(color_at(tab, pixel_of(twin(), vec2(64, 68))))
}

fn without_gpu(tab: BrowserTab, act: fn()) {
  wait(200ms)
  tab.lose_gpu(missing_for: 1s)
  wait(200ms)
  act()
  wait(3s)
}

test "a brush that's let go while the GPU is away doesn't go on working" {
  set_time_limit(8m)
  (tab, world) = (open_page(), twin())
  point_at(tab, pixel_of(world, vec2(30, 40)))
  tab.pointer_down()
  without_gpu(tab, () => tab.pointer_up())
  point_at(tab, pixel_of(world, vec2(64, 45)))
  draw_after(tab, 3s)
  expect [45, 47, 49].all(y => is_grass(color_at(tab, pixel_of(world, vec2(64, F32(y))))))
}

test "a drag that can't be seen moves nothing, whenever it begins and ends" {
  set_time_limit(8m)
  (tab, world) = (open_page(), twin())
  (begins_before, ends_after) = (each(true, false), each(true, false))
  spring = on_spring(world, 1)
  point_at(tab, spring)
  if begins_before { tab.pointer_down() }
  without_gpu(tab, () => {
    if not begins_before { tab.pointer_down() }
    point_at(tab, window / 2)
    if not ends_after { tab.pointer_up() }
  })

  point_at(tab, window / 3)
  if ends_after { tab.pointer_up() }
  draw_after(tab, 200ms)
  expect is_water(color_at(tab, spring))
}

test "the toolbar works while the GPU is away" {
  set_time_limit(8m)
  (tab, world) = (open_page(), twin())
  tab.click("Watch")
  point_at(tab, pixel_of(world, world.diary.present.herds[2].members[0].gait.at, above: 1.5))
  tab.pointer_down()
  tab.pointer_up()
  wait(200ms)
  expect tab.has_text(css("hgroup p"), "A mother")

  // Each of these stops watching her.
  labels: List<Text> = each(["Lower"], ["New mountain", "Start over"])
  without_gpu(tab, () => {
    for label in labels { tab.click(label) }
  })

  expect not tab.has_text(css("hgroup p"), "A mother")
}
