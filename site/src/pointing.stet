// What the mouse, the fingers, the wheel and the crosshair ask of the world. One pointer uses the
// tool. A second finger, another button or the wheel moves the lens instead.
import shading { Vec2, vec2 }
import extra/gestures
import ./crosshair { Crosshair }
import ./picture/lens { Slide }
import ./world { Request }

const drag_pixels = 40.0

// A browser gives the buttons that are held as bits: 1 for the left, 2 for the right, and so on.
const no_buttons = 0
const only_the_left_button = 1

// `is_pinch` is whether the latest press joined another, and `has_chord` whether two buttons have
// been held together since. There's only one hand, so there's no `crosshair` while any of the
// `pointers` is down.
pub type Pointing {
  pub readonly crosshair: Crosshair? = none,
  pointers: gestures.Pointers,
  sweep: Sweep = Sweep {},
  is_pinch: Bool = false,
  has_chord: Bool = false,
}

// All the motion since a finger last landed or lifted. Two fingers move by turns, so each of their
// motions changes the scale, and only the total can tell a drag from a pinch.
data Sweep { fingers: Int = 0, dx: F64 = 0.0, dy: F64 = 0.0, scale: F64 = 1.0 }

fn Sweep.add(edit self, motion: gestures.Motion) {
  if motion.pointer_count != @fingers { self = Sweep { fingers: motion.pointer_count } }
  (@dx, @dy, @scale) = (@dx + motion.dx, @dy + motion.dy, @scale * motion.scale)
}

fn Sweep.is_drag(self) -> Bool {
  @dx * @dx + @dy * @dy >= drag_pixels * drag_pixels and 0.8 < @scale < 1.25
}

pub fn Pointing.new() -> Pointing { Pointing { pointers: gestures.Pointers() } }

pub fn Pointing.is_down(self) -> Bool { @pointers.count() > 0 or @crosshair?.is_down() == true }

// Why a drag ends with no release. A pointer that's `joined` by another finger or button can still
// move the picture. One that's `lost` is forgotten, and so is everything once the viewer has turned
// `away` from the tab, the window or the crosshair.
pub type Cutoff = joined | lost(PointerEvent) | away

// A stroke keeps what it has done, a spring stays where it is, and nobody is called.
pub fn Pointing.cut_off(edit self, cause: Cutoff) -> List<Request> {
  match cause {
    :joined => {}
    :lost(event) => @pointers.cancel(event)
    :away => self = Pointing()
  }

  [:leave]
}

pub fn Pointing.press(edit self, event: PointerEvent) -> List<Request> {
  stopped = @stop_steering()
  @pointers.press(event)
  (@sweep, @is_pinch, @has_chord) = (Sweep {}, @pointers.count() > 1, false)
  if event.button != 0 or @pointers.count() != 1 { return stopped + @cut_off(:joined) }
  pointer = in_window(event.x, event.y, event)
  stopped + [if event.touch { Request.touch(pointer) } else { Request.press(pointer) }]
}

pub fn Pointing.move(edit self, event: PointerEvent, buttons: Int) -> List<Request> {
  point = Request.point(in_window(event.x, event.y, event))
  count = @pointers.count()
  if count == 0 { return @stop_steering() + [point] }
  if event.touch or buttons == only_the_left_button { return @drag(event, point) }

  // If it was down, it has been let go where the page couldn't hear. If not, it's only hovering
  // while a finger drags.
  if buttons == no_buttons {
    ending = @cut_off(:lost(event))
    return if @pointers.count() < count { ending + [point] } else { [] }
  }

  // A second button comes as a move, and not as a press.
  if buttons.count_ones() > 1 { @has_chord = true }
  @cut_off(:joined) + @drag(event, point)
}

fn Pointing.drag(edit self, event: PointerEvent, point: Request) -> List<Request> {
  // A press that may still be a tap doesn't count as having moved.
  motion = @pointers.move(event) else return []
  @sweep.add(motion)
  moved = slide(motion, event)
  request: Request = if @is_pinch and not @sweep.is_drag() { :slide(moved) } else { :pan(moved) }
  if motion.pointer_count == 1 { [point, request] } else { [request] }
}

pub fn Pointing.lift(edit self, event: PointerEvent) -> List<Request> {
  is_tap = @pointers.lift(event) and not @has_chord
  if is_tap { [:release, :tap(in_window(event.x, event.y, event))] } else { [:release] }
}

// This is none for a key that isn't the crosshair's, and for any key until a pointer's drag ends.
pub fn Pointing.press_key(edit self, event: KeyEvent) -> List<Request>? {
  if @pointers.count() > 0 { return none }
  var steered = @crosshair else Crosshair()
  asked = try steered.press(event)
  @crosshair = steered
  asked
}

pub fn Pointing.lift_key(edit self, event: KeyEvent) -> List<Request> {
  if edit @crosshair is some(steered) { steered.lift(event) } else { [] }
}

// The crosshair goes when the picture loses the focus, and gives way to any other pointer.
pub fn Pointing.stop_steering(edit self) -> List<Request> {
  if @crosshair is none { [] } else { @cut_off(:away) }
}

pub fn wheel(event: PointerEvent) -> Request {
  :slide(slide(gestures.wheel(event, always_zooms: true), event))
}

fn slide(motion: gestures.Motion, event: PointerEvent) -> Slide {
  Slide {
    from: in_window(motion.x - motion.dx, motion.y - motion.dy, event),
    to: in_window(motion.x, motion.y, event),
    scale: F32(motion.scale),
  }
}

fn in_window(x: F64, y: F64, event: PointerEvent) -> Vec2 {
  vec2(F32(x / max(event.width, 1.0)), F32(y / max(event.height, 1.0)))
}
