// The canvas, which hears the mouse, the fingers, the wheel and the crosshair's keys.
import browser
import icons { Icon }
import ./pointing { Pointing }
import ./requests { ask, ask_all }

var input = Pointing()
live crosshair_at = @input.crosshair?.at

pub fn is_dragging() -> Bool { @input.is_down() }

// A button or a key that's let go in another tab or window is never reported.
task let_go_when_away {
  loop {
    await Window.wait_for(["visibilitychange", "blur"])
    ask_all(@input.cut_off(:away))
  }
}

fn buttons_of(event: PointerEvent) -> Int {
  browser.event_of(event.handle)?.as<MouseEvent>()?.buttons else panic("it's a pointer's handler")
}

pub view Stage(on.ready: HTMLCanvasElement) {
  fn steer(event: KeyEvent) {
    asked = @input.press_key(event) else return
    event.prevent_default()
    ask_all(asked)
  }

  <canvas
    role="application"
    tabindex="0"
    aria-label="A mountainside in the Andes, where herds of vicuñas wear zigzag trails between their beds and their springs. The arrow keys move a crosshair, and Space uses the tool."
    on.mount={on.ready(element)}
    on.pointerdown={ask_all(@input.press(event))}
    on.pointermove={ask_all(@input.move(event, buttons_of(event)))}
    on.pointerup={ask_all(@input.lift(event))}
    on.pointercancel={ask_all(@input.cut_off(:lost(event)))}
    on.pointerleave={ask_all(@input.cut_off(:lost(event)))}
    on.wheel.prevent={ask(pointing.wheel(event))}
    on.contextmenu={event.prevent_default()}
    on.keydown={steer(event)}
    on.keyup={ask_all(@input.lift_key(event))}
    on.blur={ask_all(@input.stop_steering())}
  ></canvas>
  if @crosshair_at is some(at) {
    <div class="crosshair" style.left="{at.x * 100}%" style.top="{at.y * 100}%">
      <Icon name={icons.crosshair}/>
    </div>
  }
}
