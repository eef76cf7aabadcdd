// The mountain, and the way that the viewer sees it.
import browser
import shading { Vec2 }
import ./hand { Hand }
import ./life/pasture { Pasture }
import ./life/sculpting { Brush }
import ./picture/lens { Lens, Slide }
import ./picture/scene

// The page opens this far into the first morning, when the herds are already on their way.
const opening_time: F32 = 14

pub table Tool | label: Str | brush: Brush? | hint: Str {
  raise        | "Raise"    | :raise        | "Drag to raise a ridge, or drag a spring somewhere new."
  lower        | "Lower"    | :lower        | "Drag to dig a gully or a pass."
  smooth       | "Smooth"   | :smooth       | "Rub the ground to ease a ridge or a cliff."
}

pub table Pace | label: Str | speed: F32 {
  paused       | "Pause"    | 0
  walking      | "1×"       | 1
  fast         | "4×"       | 4
  fastest      | "16×"      | 16
}

// Each Vec2 is a share of the window's width and height.
pub type Request = point(Vec2) | press(Vec2) | release | leave | slide(Slide) | new_mountain(seed: u16)

// `clock` is the seconds that the viewer has been watching.
pub type World {
  pub readonly pasture: Pasture,
  pub readonly lens: Lens = Lens(1.6),
  hand: Hand = Hand(),
  clock: F32 = 0,
}

pub fn World.new(seed: u16) -> World {
  var pasture = Pasture(seed)
  pasture.advance(opening_time)
  World { pasture }
}

pub fn World.resize(edit self, aspect: F32) { @lens = Lens(aspect, @lens.zoom, @lens.center()) }

pub fn World.obey(edit self, request: Request, tool: Tool) {
  match request {
    :point(pointer) => @hand.point(pointer)
    :press(pointer) => {
      @hand.point(pointer)
      @hand.press(tool.brush, @pasture, @lens)
    }
    :release => {
      @hand.work(edit @pasture, @lens, 0)
      @hand.release()
    }
    :leave => @hand = Hand()
    :slide(slide) => if @hand.is_empty() { @lens = @lens.slid(slide) }
    :new_mountain(seed) => self = World { ..World(seed), lens: @lens }
  }
}

// The hand works in the viewer's own time, so the mountain can be sculpted while it's paused.
pub fn World.step(edit self, seconds: F32, pace: Pace = :walking) {
  @hand.work(edit @pasture, @lens, seconds)
  @clock += seconds
  @pasture.advance(seconds * pace.speed)
}

pub fn World.draw(self, canvas: HTMLCanvasElement, tool: Tool) {
  scene.draw(canvas, @pasture, @lens, @hand.ring(tool.brush, @pasture, @lens), @clock)
}
