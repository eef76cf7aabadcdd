// The keyboard's pointer. The arrows move it, Space is its button, and + and - zoom in on it.
import shading { Vec2, vec2 }
import extra/gestures
import ./picture/lens { Slide }
import ./world { Request }

// It moves by this share of the window at a time, and stays as far from the edges.
const notch: F32 = 0.02

type Button = up | down | dragging

// `at` is a share of the window's width and height.
pub type Crosshair { pub readonly at: Vec2 = vec2(0.5, 0.5), button: Button = :up }

pub fn Crosshair.new() -> Crosshair { Crosshair {} }

pub fn Crosshair.is_down(self) -> Bool { @button != :up }

// This is none for a key that isn't the crosshair's.
pub fn Crosshair.press(edit self, event: KeyEvent) -> List<Request>? {
  if event.key == " " {
    if event.repeat { return [] }
    @button = :down
    return [:press(@at)]
  }

  motion = try gestures.key(event, 1.0, 1.0)
  if motion.scale != 1.0 {
    return [:slide(Slide { from: @at, to: @at, scale: F32(motion.scale) })]
  }

  // A motion says where the picture would go, which is away from the arrow.
  @move(vec2(F32(-motion.dx), F32(-motion.dy)).normalize_or_zero())
}

// At the window's edge, the picture moves instead.
fn Crosshair.move(edit self, way: Vec2) -> List<Request> {
  wanted = @at + way * notch
  if @button == :down { @button = :dragging }
  if max((wanted.x - 0.5).abs(), (wanted.y - 0.5).abs()) > 0.5 - notch / 2 {
    return [:pan(Slide { from: wanted, to: @at, scale: 1 })]
  }

  @at = wanted
  [:point(@at)]
}

pub fn Crosshair.lift(edit self, event: KeyEvent) -> List<Request> {
  if event.key != " " { return [] }
  match replace(edit @button, :up) {
    :up => []
    :down => [:release, :tap(@at)]
    :dragging => [:release]
  }
}
