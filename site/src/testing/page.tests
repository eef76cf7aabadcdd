// Opening the page in a test's browser, and working it as a viewer would.
import shading { Vec2, vec2 }
import test_tabs { BrowserTab, css, open_blank_tab, role, wait }
import ../diary/diary { Diary }
import ../shelf { file_name }
import ../world { World }
import ./pixels { in_window, window }

const notes_height = 48
const opening = 300ms

// Opens the page, on a save if there is one, and presses `keys` before any time passes. With no GPU
// none ever does, so what that page saves is just what it opened.
pub fn open_page(
  saved: [u8]? = none,
  keys: [Str] = [],
  has_gpu: Bool = true,
  is_drawn: Bool = false,
) -> BrowserTab {
  tab = open_blank_tab()
  if has_gpu { tab.add_gpu() }
  tab.resize(960, 540 + notes_height)
  tab.set_frame_rate(10)
  tab.visit("/")
  if saved is some(contents) {
    tab.store_file(file_name, contents)

    // Otherwise the page that's leaving might save over it.
    tab.set_storage_full(true)
    tab.reload()
    tab.set_storage_full(false)
  }

  if has_gpu { tab.set_gpu_drawing(false) }
  for name in keys { tab.press(name) }
  if is_drawn { draw_after(tab, opening) } else { wait(opening) }
  tab
}

// A world like a fresh page's, to say where things ought to be this long after it has opened.
pub fn twin(after: Duration = 0s) -> World {
  var world = in_window(Diary.of_new_mountain(3))
  for _ in 0..(opening + after).ms() / 100 { world.step(0.1) }
  world
}

pub fn hold(tab: BrowserTab, from: Vec2, to: Vec2) {
  point_at(tab, from)
  tab.pointer_down()
  point_at(tab, to)
}

pub fn drag(tab: BrowserTab, from: Vec2, to: Vec2) {
  hold(tab, from, to)
  tab.pointer_up()
  wait(200ms)
}

// A drag across the middle of the face.
pub fn stroke(tab: BrowserTab) { drag(tab, vec2(300, 300), vec2(600, 300)) }

pub fn point_at(tab: BrowserTab, pixel: Vec2) {
  tab.point_at(css("canvas"), F64(pixel.x), F64(pixel.y))
}

// Takes the crosshair from one pixel to another. Each press moves it by a fiftieth of the window.
pub fn steer(tab: BrowserTab, from: Vec2, to: Vec2) {
  presses = (to - from) / window * 50
  (right, down) = (presses.x.round().to_int_clamped(), presses.y.round().to_int_clamped())
  for _ in 0..right.abs() {
    tab.press(if right > 0 { "right" } else { "left" })
  }

  for _ in 0..down.abs() {
    tab.press(if down > 0 { "down" } else { "up" })
  }
}

pub fn click_and_wait(tab: BrowserTab, target: Str) {
  tab.click(target)
  wait(100ms)
}

pub fn hurry(tab: BrowserTab, time: Duration) {
  tab.click("16×")
  wait(time)
  tab.click("Pause")
  wait(100ms)
}

pub fn start_over(tab: BrowserTab) {
  tab.click("New mountain")
  expect tab.has_text(role(:dialog), "its diary too")
  click_and_wait(tab, "Start over")
}

pub fn hide_and_show(tab: BrowserTab) {
  tab.hide()
  wait(200ms)
  tab.show()
}

pub fn reload(tab: BrowserTab) {
  tab.reload()
  wait(300ms)
}

// Drawing is slow in a test, so the page only draws the frames that are looked at.
pub fn draw_after(tab: BrowserTab, time: Duration) {
  wait(time - 100ms)
  tab.set_gpu_drawing(true)
  wait(100ms)
  tab.set_gpu_drawing(false)
}

pub fn field_notes(tab: BrowserTab) -> List<Text> { tab.texts(css(".notebook p")) }

pub fn draw_at(tab: BrowserTab, width: Int, height: Int) {
  tab.set_gpu_drawing(false)
  tab.resize(width, height)
  wait(100ms)
  tab.set_gpu_drawing(true)
  wait(100ms)
}

pub fn canvas_size(tab: BrowserTab) -> Vec2 {
  canvas = tab.bounding_box(css("canvas"))
  vec2(F32(canvas.width), F32(canvas.height))
}
