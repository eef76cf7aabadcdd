// The canvas, which hears the mouse, the fingers, the wheel and the crosshair's keys.
import browser
import icons { Icon }
import ./crosshair { Crosshair }
import ./pointing { Pointing }
import ./requests { ask, ask_all }

var pointers = Pointing()
var crosshair: Crosshair? = none

pub fn is_dragging() -> Bool { @pointers.is_down() or @crosshair?.is_down() == true }

// A button or a key that's let go in another tab or window is never reported.
task let_go_when_away {
  loop {
    await Window.wait_for(["visibilitychange", "blur"])
    (@pointers, @crosshair) = (Pointing(), none)
    ask(:leave)
  }
}

fn buttons_of(event: PointerEvent) -> Int {
  browser.event_of(event.handle)?.as<MouseEvent>()?.buttons else panic("it's a pointer's handler")
}

pub view Stage(on.ready: HTMLCanvasElement) {
  // There's only one hand, so the keys wait for a drag to end, and give way to any other pointer.
  fn steer(event: KeyEvent) {
    if @pointers.is_down() { return }
    var steered = @crosshair else Crosshair()
    asked = steered.press(event) else return
    event.prevent_default()
    @crosshair = steered
    ask_all(asked)
  }

  fn stop_steering() {
    if @crosshair is none { return }
    @crosshair = none
    ask(:leave)
  }

  <canvas
    role="application"
    tabindex="0"
    aria-label="A mountainside in the Andes, where herds of vicuñas wear zigzag trails between their beds and their springs. The arrow keys move a crosshair, and Space uses the tool."
    on.mount={on.ready(element)}
    on.pointerdown={
      stop_steering()
      ask(@pointers.press(event))
    }
    on.pointermove={
      stop_steering()
      ask_all(@pointers.move(event, buttons_of(event)))
    }
    on.pointerup={ask_all(@pointers.lift(event))}
    on.pointercancel={ask(@pointers.cancel(event))}
    on.pointerleave={ask(@pointers.cancel(event))}
    on.wheel.prevent={ask(pointing.wheel(event))}
    on.contextmenu={event.prevent_default()}
    on.keydown={steer(event)}
    on.keyup={if edit @crosshair is some(steered) { ask_all(steered.lift(event)) }}
    on.blur={stop_steering()}
  ></canvas>
  if @crosshair?.at is some(at) {
    <div class="crosshair" style.left="{at.x * 100}%" style.top="{at.y * 100}%">
      <Icon name={icons.crosshair}/>
    </div>
  }
}
