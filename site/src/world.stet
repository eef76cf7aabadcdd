// The mountain, and the way that the viewer sees it.
import browser
import ./life/pasture { Pasture }
import ./picture/lens { Lens }
import ./picture/scene

// The page opens this far into the first morning, when the herds are already on their way.
const opening_time: F32 = 14

// `clock` is the seconds that the viewer has been watching.
pub type World {
  pub readonly pasture: Pasture,
  pub readonly lens: Lens = Lens(1.6),
  clock: F32 = 0,
}

pub fn World.new(seed: u16) -> World {
  var pasture = Pasture(seed)
  pasture.advance(opening_time)
  World { pasture }
}

pub fn World.resize(edit self, aspect: F32) { @lens = Lens(aspect) }

pub fn World.step(edit self, seconds: F32) {
  @clock += seconds
  @pasture.advance(seconds)
}

pub fn World.draw(self, canvas: HTMLCanvasElement) { scene.draw(canvas, @pasture, @lens, @clock) }
