// What the mouse, the fingers and the wheel ask of the world. One pointer uses the tool. A second
// finger, another button or the wheel moves the lens instead.
import shading { Vec2, vec2 }
import extra/gestures
import ./picture/lens { Slide }
import ./world { Request }

pub type Pointing { pointers: gestures.Pointers }

pub fn Pointing.new() -> Pointing { Pointing { pointers: gestures.Pointers() } }

pub fn Pointing.press(edit self, event: PointerEvent) -> Request {
  @pointers.press(event)
  if event.button != 0 or @pointers.count() != 1 { return :leave }
  pointer = in_window(event.x, event.y, event)
  if event.touch { :touch(pointer) } else { :press(pointer) }
}

pub fn Pointing.move(edit self, event: PointerEvent) -> List<Request> {
  var requests = List<Request>()
  if @pointers.count() < 2 { requests.push(:point(in_window(event.x, event.y, event))) }
  if @pointers.move(event) is some(motion) { requests.push(slide(motion, event)) }
  requests
}

pub fn Pointing.lift(edit self, event: PointerEvent) -> List<Request> {
  is_tap = @pointers.lift(event)
  if is_tap { [:release, :tap(in_window(event.x, event.y, event))] } else { [:release] }
}

pub fn Pointing.cancel(edit self, event: PointerEvent) -> Request {
  @pointers.cancel(event)
  :leave
}

pub fn wheel(event: PointerEvent) -> Request {
  slide(gestures.wheel(event, always_zooms: true), event)
}

fn slide(motion: gestures.Motion, event: PointerEvent) -> Request {
  :slide(Slide {
    from: in_window(motion.x - motion.dx, motion.y - motion.dy, event),
    to: in_window(motion.x, motion.y, event),
    scale: F32(motion.scale),
  })
}

fn in_window(x: F64, y: F64, event: PointerEvent) -> Vec2 {
  vec2(F32(x / max(event.width, 1.0)), F32(y / max(event.height, 1.0)))
}
