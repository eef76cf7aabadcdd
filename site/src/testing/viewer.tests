// A viewer who gives made-up events to a world, with no browser. That's quick, and a test's browser
// can't drag with the right button.
import shading { Vec2, vec2 }
import ../diary/diary { Diary }
import ../picture/lens { Slide }
import ../pointing { Pointing }
import ../world { Request, Tool, World }
import ./pixels { in_window, window }

pub type Pointer = left_button | right_button | thumb | finger

pub fn event_of(pointer: Pointer, pixel: Vec2) -> PointerEvent {
  PointerEvent {
    x: F64(pixel.x),
    y: F64(pixel.y),
    width: F64(window.x),
    height: F64(window.y),
    button: if pointer == :right_button { 2 } else { 0 },
    touch: pointer is :thumb | :finger,
    id: Int(pointer),
  }
}

// The world is paused, so nothing but the viewer changes it. A frame passes after each event.
pub data Viewer { world: World, tool: Tool, pointing: Pointing = Pointing() }

pub fn Viewer.new(tool: Tool, take diary: Diary, zoom: F32 = 1) -> Viewer {
  var world = in_window(diary)
  world.obey(:slide(Slide { from: vec2(0.5, 0.5), to: vec2(0.5, 0.5), scale: zoom }), tool)
  Viewer { world, tool }
}

pub fn Viewer.frame(edit self, requests: [Request]) {
  for request in requests { @world.obey(request, @tool) }
  @world.step(1.0 / 60, pace: :paused)
}

pub fn Viewer.wait(edit self, frames: Int) {
  for _ in 0..frames { @frame([]) }
}

pub fn Viewer.press(edit self, pointer: Pointer, pixel: Vec2) {
  requests = @pointing.press(event_of(pointer, pixel))
  @frame(requests)
}

pub fn Viewer.move(edit self, pointer: Pointer, pixel: Vec2) {
  @move_with(pointer, pixel, if pointer == :right_button { 2 } else { 1 })
}

pub fn Viewer.move_with(edit self, pointer: Pointer, pixel: Vec2, buttons: Int) {
  requests = @pointing.move(event_of(pointer, pixel), buttons)
  @frame(requests)
}

pub fn Viewer.lift(edit self, pointer: Pointer, pixel: Vec2) {
  requests = @pointing.lift(event_of(pointer, pixel))
  @frame(requests)
}

pub fn Viewer.cancel(edit self, pointer: Pointer, pixel: Vec2) {
  requests = @pointing.cut_off(:lost(event_of(pointer, pixel)))
  @frame(requests)
}

pub fn Viewer.drag(edit self, pointer: Pointer, from: Vec2, to: Vec2) {
  @press(pointer, from)
  for k in 1..=4 { @move(pointer, from.mix(to, F32(k) / 4)) }
  @lift(pointer, to)
}

// Two fingers that start 100 pixels apart each travel this far to the right. A browser reports
// their moves one at a time.
pub fn Viewer.sweep(edit self, thumb: F32, finger: F32) {
  @press(:thumb, vec2(400, 300))
  @press(:finger, vec2(500, 300))
  for k in 1..=20 {
    @move(:finger, vec2(500 + finger * F32(k) / 20, 300))
    @move(:thumb, vec2(400 + thumb * F32(k) / 20, 300))
  }

  @lift(:finger, vec2(500 + finger, 300))
  @lift(:thumb, vec2(400 + thumb, 300))
}

pub fn Viewer.undo(edit self) { @frame([:undo(may_drop_pages: false)]) }

// The point of the picture that a pixel shows.
pub fn Viewer.sees_at(self, pixel: Vec2) -> Vec2 { @world.lens.from_window(pixel / window) }

pub fn Viewer.has_left_no_mark(self) -> Bool {
  opening = @world.diary.pages[0]
  @world.diary.present.ground == opening.ground and @world.diary.present.springs == opening.springs
}

pub fn Viewer.has_called_nobody(self) -> Bool {
  @world.diary.present.called_spots().is_empty()
    and @world.diary.undos.is_empty()
    and @world.diary.present.changed_on is none
}

// A whole drag between two frames. Its ends are shares of the picture, as a request's are.
pub fn flick(edit world: World, from: Vec2, to: Vec2, tool: Tool) {
  for request in [Request.press(from), :point(to), :release] { world.obey(request, tool) }
}
