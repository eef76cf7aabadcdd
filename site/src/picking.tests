// Which animal or spring a press or a tap takes, when there's more than one that it could.
import shading { vec2 }
import test_tabs
import ./diary/diary { Diary }
import ./life/mountain { place_at }
import ./picture/animals { painted_at }
import ./picture/lens { Slide }
import ./rules/grid { Place }
import ./testing/colors { color_at }
import ./testing/page { drag, draw_after, open_page }
import ./testing/pixels { on_place, on_spring, on_the_bachelor, pixel_of, pointer_at, window }
import ./testing/saves { save_of, stored }
import ./testing/scenes { bachelor, first_mountain, near_spot }
import ./testing/viewer { Pointer, Viewer, flick }
import ./world { World }

test "of two springs that are close together, a drag carries the one that it starts on" {
  var diary = Diary.of_new_mountain(1)
  other = diary.present.springs[1]
  beside = in_meters(other) - vec2(0, 3.5)
  diary.move_spring(0, place_at(beside))
  var world = World.of(diary)
  flick(edit world, pointer_at(world, beside), pointer_at(world, vec2(64, 30)), :raise)
  expect (in_meters(world.diary.present.springs[0]) - vec2(64, 30)).length() < 0.2
  expect world.diary.present.springs[1] == other
}

test "a drag from any spring in a cluster carries that one alone" (offsets: [(i8, i8); 4]) {
  set_time_limit(120s)
  var diary = Diary(Pasture(1))
  for k, (x, y) in offsets {
    diary.move_spring(k, place_at(vec2(64, 50) + vec2(F32(x), F32(y)) / 20))
  }

  // They're carried off to the left, one by one.
  var world = World.of(diary)
  for k, spring in copy world.diary.present.springs {
    stacked = world.diary.present.springs.count(other => other == spring)
    flick(edit world, pointer_at(world, in_meters(spring)), pointer_at(world, vec2(10, 50)), :watch)
    expect world.diary.present.springs.count(other => other == spring) == stacked - 1
    expect world.diary.present.springs.count(other => other.x < 20_000) == k + 1
  }
}

test "a click on an animal that's drinking watches it, and leaves its spring where it is" {
  var viewer = Viewer(:watch, Diary.of_new_mountain(1), zoom: 2)
  viewer.world.step(30)
  springs = viewer.world.diary.present.springs
  places = viewer.world.diary.present.herds[1].members.map(member => member.family.adult.place)
  drinker = places.min_by(place => place.meters_to(springs[1])) else panic("the herd is empty")
  pixel = on_place(viewer.world, drinker)
  viewer.press(:left_button, pixel)
  viewer.lift(:left_button, pixel)
  expect viewer.world.caption()?.contains("at the spring") == true
  expect viewer.world.diary.present.springs == springs
}

test "a drag from a pool still carries the spring, with a calf beside it" {
  var viewer = Viewer(:watch, first_mountain(46))
  spring = viewer.world.diary.present.springs[0]
  from = pixel_of(viewer.world, in_meters(spring) + vec2(each(-2.5, 0, 1.5), 0))
  viewer.drag(:left_button, from, on_place(viewer.world, near_spot))
  expect viewer.world.diary.present.springs[0].meters_to(near_spot) < 1.1
  expect viewer.world.diary.present.called_spots().is_empty()
}

test "a drag from the middle of a pool carries the spring, whoever is wading in it" {
  var viewer = Viewer(:watch, first_mountain(46))
  behind = bachelor(viewer.world.diary.present).gait.at - vec2(0.3, 1.5)
  viewer.drag(:left_button, on_spring(viewer.world, 3), pixel_of(viewer.world, behind))
  from = each(pixel_of(viewer.world, behind), on_the_bachelor(viewer.world))
  expect (from - on_the_bachelor(viewer.world)).length() < 7
  viewer.drag(:left_button, from, window / 2)
  expect viewer.world.diary.present.springs[3].x < 70_000
  expect viewer.world.diary.present.called_spots().is_empty()
}

test "a drag from a head beside a pool calls the animal, and one from the pool carries the spring" {
  (from, is_on_him) = each(
    (vec2(799, 469), true),
    (vec2(790, 479), true),
    (vec2(810, 495), false),
    (vec2(830, 495), false),
  )

  var viewer = Viewer(:watch, first_mountain(46))
  viewer.drag(each(Pointer.left_button, Pointer.finger), from, vec2(600, 500))
  (present, spot) = (viewer.world.diary.present, Place { x: 80_000, y: 63_000 })
  if is_on_him {
    expect present.springs[3] == Place { x: 108_000, y: 61_000 }
    expect present.called_spots().size == 1
    expect present.herds[3].members[3].call is some(call) and call.spot.meters_to(spot) < 0.5
  } else {
    expect present.springs[3].meters_to(spot) < 0.5 and present.called_spots().is_empty()
  }
}

test "the head that the page draws beside a pool calls its bachelor" with test_tabs {
  set_time_limit(8m)
  tab = open_page(saved: save_of(first_mountain(46)), keys: ["p", "w"])
  draw_after(tab, 200ms)
  head = color_at(tab, vec2(799, 469))
  expect head.r > head.g + 25 and head.g > head.b + 25
  drag(tab, vec2(799, 469), vec2(600, 500))
  present = stored(tab).present
  expect present.herds[3].members[3].call is not none
  expect present.springs[3] == Place { x: 108_000, y: 61_000 }
}

test "a drag from bare ground still looks around, even four meters from an animal" {
  var viewer = Viewer(:watch, first_mountain(46))
  viewer.frame([:slide(Slide { from: vec2(0.8, 0.9), to: vec2(0.8, 0.9), scale: 2 })])
  from = pixel_of(viewer.world, bachelor(viewer.world.diary.present).gait.at, above: -2.5)
  held = viewer.sees_at(from)
  viewer.drag(:left_button, from, from + vec2(100, 0))
  expect (viewer.sees_at(from + vec2(100, 0)) - held).length() < 0.01 and viewer.has_called_nobody()
}

test "a tap on a calf watches its own mother" {
  var world = World(3)
  world.step(2)
  for rank, mother in copy world.diary.present.herds[2].members {
    calf = mother.calf else panic("she has no calf")
    world.obey(:tap(pointer_at(world, calf.gait.at, above: 1)), :watch)
    expect world.watched == VicunaId { herd: 2, rank }
  }
}

test "a tap on any animal in a crowd watches its family, unless another is painted over it" (
  seed: u16,
  tenths: u8,
) {
  set_time_limit(120s)
  var world = World.of(Diary(Pasture(seed)))
  world.step(F32(tenths) / 10)
  present = copy world.diary.present
  for herd in 0..4 {
    for rank, member in present.herds[herd].members {
      var bodies: List<Vec2> = [pointer_at(world, member.gait.at, above: 1.5)]
      if member.calf is some(calf) { bodies.push(pointer_at(world, calf.gait.at, above: 1)) }
      for body in bodies {
        world.obey(:tap(body), :watch)
        seen = painted_at(world.lens.from_window(body), present, world.lens)
        expect world.watched == (seen else VicunaId { herd, rank })
      }
    }
  }
}
