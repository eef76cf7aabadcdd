// Watching an animal: what's shown of it, and when the lens lets it go.
import test_tabs { css }
import ./testing/colors { color_at, is_coat }
import ./testing/page { drag, draw_after, open_page, twin }
import ./testing/pixels { pixel_of, window }

test "a mother who's watched shows her limits, the way that she'll take, and what's too steep"
    with test_tabs {
  set_time_limit(8m)
  tab = open_page()
  var world = twin()
  mother = world.diary.present.herds[2].members[0]
  pointer = pixel_of(world, mother.gait.at, above: 1.5)
  tab.click("Pause")
  tab.click("Watch")
  drag(tab, pointer, pointer)
  draw_after(tab, 3s)
  world.obey(:tap(pointer / window), :watch)
  for _ in 0..32 { world.step(0.1, pace: :paused) }

  (own, shared) = (mother.family.adult.limit / 10, mother.family.limit() / 10)
  expect tab.texts(css("hgroup p")) == [
    "A mother, on the way to water. She could manage {own}%, but keeps to her calf's {shared}%.",
  ]
  subject =
    pick(vec2(0.5, 0.5), world.diary.present, world.lens) else panic("she isn't in the middle")
  lines = subject.sight_lines(world.diary.present, world.lens)
  (refused, chosen) = (lines[0], lines[lines.size - 1])
  red = color_at(tab, world.lens.to_window(refused.from.mix(refused.to, 0.5)) * window)
  gold = color_at(tab, world.lens.to_window(chosen.from) * window)
  expect red.r > red.g + 40
  expect gold.r > 230 and gold.g > 200 and gold.b < 100

  // Her neck rises at the end that she's walking toward.
  (way, _) = headings.stride(mother.family.adult.heading)
  forward = vec2(F32(way.clamp(-1, 1)) * 0.95 * window.x / world.lens.camera.size.x, 0)
  expect is_coat(color_at(tab, pixel_of(world, mother.gait.at, above: 2.2) + forward))
  expect not is_coat(color_at(tab, pixel_of(world, mother.gait.at, above: 2.6) - forward))
}
