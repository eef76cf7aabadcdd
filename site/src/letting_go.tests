// Drags that are cut off, or whose end the page never hears of.
import shading { Vec2, vec2 }
import test_tabs { BrowserTab, css, role, wait }
import ./diary/diary { Diary }
import ./testing/colors { color_at, is_water }
import ./testing/page { draw_after, hide_and_show, hold, open_page, point_at, steer, twin }
import ./testing/pixels { in_window, on_place, on_spring, on_the_bachelor, window }
import ./testing/saves { holds, save_of, stored, stored_bytes }
import ./testing/scenes { first_mountain, near_spot }
import ./testing/viewer { Viewer }

test "hiding the tab ends a stroke, which keeps its hill and can be undone at once" with test_tabs {
  set_time_limit(8m)
  tab = open_page(keys: ["p"])
  point_at(tab, vec2(300, 350))
  tab.pointer_down()
  wait(300ms)
  hide_and_show(tab)
  hidden = stored_bytes(tab)
  opening_supply = stored(tab).pages[0].ground.soil.supply
  expect stored(tab).present.ground.soil.supply > opening_supply

  point_at(tab, vec2(800, 350))
  wait(300ms)
  hide_and_show(tab)
  expect holds(tab, hidden)

  if each(true, false) { tab.press("ctrl+z") } else { tab.press_in(role(:button, "Undo"), "enter") }
  wait(200ms)
  expect stored(tab).present.ground.soil.supply == opening_supply
    and tab.is_disabled(role(:button, "Undo"))
}

test "hiding the tab leaves a spring where it was last carried, and calls nobody" with test_tabs {
  set_time_limit(8m)
  diary = first_mountain(46)
  (tab, shown) = (open_page(saved: save_of(diary), keys: ["p", "w"]), in_window(diary))
  for from in [on_the_bachelor(shown), on_spring(shown, 3)] {
    hold(tab, from, on_place(shown, near_spot))
    wait(200ms)
    hide_and_show(tab)
    point_at(tab, vec2(600, 500))
    tab.pointer_up()
    wait(200ms)
  }

  expect stored(tab).present.called_spots().is_empty()
  expect stored(tab).present.springs[3].meters_to(near_spot) < 1.1
}

type Holder = mouse | finger | space

// The last two are what a browser sends when it finds that the button is up, as the mouse next
// moves over the picture or over something else.
type Ending = hidden | hovering | elsewhere

fn Holder.press(self, tab: BrowserTab, pixel: Vec2) {
  match self {
    :mouse => {
      point_at(tab, pixel)
      tab.pointer_down()
    }
    :finger => tab.finger_down(css("canvas"), F64(pixel.x), F64(pixel.y))
    :space => {
      // The mouse takes the crosshair away, so it starts again in the middle.
      point_at(tab, window / 2)
      tab.focus(css("canvas"))
      steer(tab, window / 2, pixel)
      tab.key_down("space")
    }
  }
}

fn Holder.move(self, tab: BrowserTab, from: Vec2, to: Vec2) {
  match self {
    :mouse => point_at(tab, to)
    :finger => tab.finger_move(css("canvas"), F64(to.x), F64(to.y))
    :space => steer(tab, from, to)
  }

  wait(300ms)
}

fn Holder.lift(self, tab: BrowserTab) {
  match self {
    :mouse => tab.pointer_up()
    :finger => tab.finger_up()
    :space => tab.key_up("space")
  }

  wait(200ms)
}

test "any drag that's cut off keeps what it did, does no more, and can be undone at once"
    with test_tabs {
  set_time_limit(16m)
  (holder, ending) = each(
    (Holder.mouse, Ending.hidden),
    (Holder.mouse, Ending.hovering),
    (Holder.mouse, Ending.elsewhere),
    (Holder.finger, Ending.hidden),
    (Holder.space, Ending.hidden),
  )

  diary = first_mountain(46)
  (tab, shown) = (open_page(saved: save_of(diary), keys: ["p", "w"]), in_window(diary))
  hide_and_show(tab)
  untouched = stored_bytes(tab)
  for (tool, from, is_change) in [
    ("r", vec2(700, 400), true),
    ("w", on_spring(shown, 3), true),
    ("w", on_the_bachelor(shown), false),
  ] {
    (middle, end) = (from - vec2(60, 0), from - vec2(120, 0))
    tab.press(tool)
    holder.press(tab, from)
    holder.move(tab, from, middle)
    match ending {
      :hidden => hide_and_show(tab)
      :hovering => tab.fire_event(css("canvas"), "pointermove")
      :elsewhere => tab.fire_event(css("canvas"), "pointerleave")
    }

    wait(200ms)
    kept = stored_bytes(tab)
    has_changed = kept != untouched
    expect has_changed == is_change
    holder.move(tab, middle, end)
    expect holds(tab, kept) and tab.is_disabled("Undo") != is_change

    tab.press("ctrl+z")
    wait(200ms)
    expect holds(tab, untouched)
    holder.lift(tab)
    expect holds(tab, untouched) and tab.is_disabled("Undo")
  }
}

test "the keys let go of a spring when the focus leaves, or the mouse takes over" with test_tabs {
  set_time_limit(8m)
  (tab, world) = (open_page(), twin())
  spring = on_spring(world, 1)
  tab.press("tab")
  steer(tab, window / 2, spring)
  tab.key_down("space")
  expect tab.count(css(".crosshair")) == 1
  if each(true, false) { tab.press("tab") } else { point_at(tab, window / 3) }
  expect tab.count(css(".crosshair")) == 0
  point_at(tab, window / 2)
  draw_after(tab, 200ms)
  expect is_water(color_at(tab, spring))
}

test "a touch that's canceled stops sculpting, and the next one is a first finger again" {
  var viewer = Viewer(:raise, Diary.of_new_mountain(1), zoom: 2)
  viewer.press(:thumb, vec2(400, 300))
  viewer.cancel(:thumb, vec2(400, 300))
  supply = viewer.world.diary.present.ground.soil.supply
  viewer.wait(20)
  expect viewer.world.diary.present.ground.soil.supply == supply
  viewer.press(:finger, vec2(400, 300))
  viewer.wait(20)
  expect viewer.world.diary.present.ground.soil.supply > supply
}

test "a press ends a stroke whose own end was never heard" {
  var viewer = Viewer(:raise, Diary.of_new_mountain(1), zoom: 2)
  viewer.press(:left_button, vec2(400, 300))
  viewer.press(:left_button, vec2(500, 300))
  viewer.lift(:left_button, vec2(500, 300))
  expect viewer.world.diary.undos.size == 2 and not viewer.pointing.is_down()
}

test "the keys wait for a pointer's drag to end, and give way to any other pointer" {
  var viewer = Viewer(:raise, Diary.of_new_mountain(1))
  space = KeyEvent { key: " ", target_is_self: true }
  viewer.press(:left_button, vec2(400, 300))
  expect viewer.pointing.press_key(space) is none and viewer.pointing.crosshair is none
  viewer.lift(:left_button, vec2(400, 300))
  viewer.frame(viewer.pointing.press_key(space) else panic("no pointer is down"))
  expect viewer.world.diary.is_changing and viewer.pointing.is_down()

  if each(true, false) {
    viewer.move_with(:left_button, vec2(400, 300), 0)
  } else {
    viewer.press(:right_button, vec2(400, 300))
  }

  expect not viewer.world.diary.is_changing and viewer.pointing.crosshair is none
}
