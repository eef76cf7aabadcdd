// The toolbar, and what the viewer has asked for since the last frame.
import icons { Icon }
import shading { Vec2, vec2 }
import ./world { Request, Tool }

pub var tool = Tool.raise
var requests: List<Request> = []

pub fn take_requests() -> List<Request> { replace(edit @requests, []) }

fn in_window(event: PointerEvent) -> Vec2 {
  vec2(F32(event.x / max(event.width, 1.0)), F32(event.y / max(event.height, 1.0)))
}

pub fn press(event: PointerEvent) {
  if event.button == 0 { @requests.push(:press(in_window(event))) }
}

pub fn move(event: PointerEvent) { @requests.push(:point(in_window(event))) }

pub fn lift() { @requests.push(:release) }

pub fn leave() { @requests.push(:leave) }

pub view Toolbar() {
  <div class="toolbar">
    <div class="glass" role="group" aria-label="Tools">
      for choice in Tool.all {
        <button
          class="ghost"
          aria-pressed={@tool == choice}
          aria-label={choice.label}
          on.click={@tool = choice}
        >
          <ToolIcon shown={choice}/>
          <span>{choice.label}</span>
        </button>
      }
    </div>
  </div>
}

view ToolIcon(shown: Tool) {
  match shown {
    :raise => <Icon name={icons.mountain}/>
    :lower => <Icon name={icons.shovel}/>
    :smooth => <Icon name={icons.wind}/>
  }
}
