// What the mouse, the fingers and the wheel ask of the world. One pointer uses the tool. A second
// finger, another button or the wheel moves the lens instead.
import shading { Vec2, vec2 }
import extra/gestures
import ./picture/lens { Slide }
import ./world { Request }

const drag_pixels = 40.0
const left_alone = 1

// `is_pinch` is whether the latest press joined another, and `has_chord` whether two buttons have
// been held together since.
pub type Pointing {
  pointers: gestures.Pointers,
  sweep: Sweep = Sweep {},
  is_pinch: Bool = false,
  has_chord: Bool = false,
}

// All the motion since a finger last landed or lifted. Two fingers move by turns, so each of their
// motions changes the scale, and only the total can tell a drag from a pinch.
data Sweep { fingers: Int = 0, dx: F64 = 0.0, dy: F64 = 0.0, scale: F64 = 1.0 }

fn Sweep.add(edit self, motion: gestures.Motion) {
  if motion.pointer_count != @fingers { self = Sweep { fingers: motion.pointer_count } }
  (@dx, @dy, @scale) = (@dx + motion.dx, @dy + motion.dy, @scale * motion.scale)
}

fn Sweep.is_drag(self) -> Bool {
  @dx * @dx + @dy * @dy >= drag_pixels * drag_pixels and 0.8 < @scale < 1.25
}

pub fn Pointing.new() -> Pointing { Pointing { pointers: gestures.Pointers() } }

pub fn Pointing.is_down(self) -> Bool { @pointers.count() > 0 }

pub fn Pointing.press(edit self, event: PointerEvent) -> Request {
  @pointers.press(event)
  (@sweep, @is_pinch, @has_chord) = (Sweep {}, @pointers.count() > 1, false)
  if event.button != 0 or @pointers.count() != 1 { return :leave }
  pointer = in_window(event.x, event.y, event)
  if event.touch { :touch(pointer) } else { :press(pointer) }
}

// `buttons` has a bit for each of the pointer's buttons that's held, as the browser gives them.
pub fn Pointing.move(edit self, event: PointerEvent, buttons: Int) -> List<Request> {
  point = Request.point(in_window(event.x, event.y, event))
  count = @pointers.count()
  if count == 0 { return [point] }
  if event.touch or buttons == left_alone { return @drag(event, point) }

  // If it was down, it has been let go where the page couldn't hear.
  if buttons == 0 {
    @pointers.cancel(event)
    return if @pointers.count() < count { [:leave, point] } else { [] }
  }

  // A second button comes as a move, and not as a press.
  if buttons.count_ones() > 1 { @has_chord = true }
  [Request.leave] + @drag(event, point)
}

fn Pointing.drag(edit self, event: PointerEvent, point: Request) -> List<Request> {
  // A press that may still be a tap doesn't count as having moved.
  motion = @pointers.move(event) else return []
  @sweep.add(motion)
  moved = slide(motion, event)
  request: Request = if @is_pinch and not @sweep.is_drag() { :slide(moved) } else { :pan(moved) }
  if motion.pointer_count == 1 { [point, request] } else { [request] }
}

pub fn Pointing.lift(edit self, event: PointerEvent) -> List<Request> {
  is_tap = @pointers.lift(event) and not @has_chord
  if is_tap { [:release, :tap(in_window(event.x, event.y, event))] } else { [:release] }
}

pub fn Pointing.cancel(edit self, event: PointerEvent) -> Request {
  @pointers.cancel(event)
  :leave
}

pub fn wheel(event: PointerEvent) -> Request {
  :slide(slide(gestures.wheel(event, always_zooms: true), event))
}

fn slide(motion: gestures.Motion, event: PointerEvent) -> Slide {
  Slide {
    from: in_window(motion.x - motion.dx, motion.y - motion.dy, event),
    to: in_window(motion.x, motion.y, event),
    scale: F32(motion.scale),
  }
}

fn in_window(x: F64, y: F64, event: PointerEvent) -> Vec2 {
  vec2(F32(x / max(event.width, 1.0)), F32(y / max(event.height, 1.0)))
}
