// The toolbar, and what the viewer has asked for since the last frame.
import icons { Icon }
import shading { Vec2, vec2 }
import widgets/dialog
import ./world { Pace, Request, Tool }

pub var tool = Tool.raise
pub var pace = Pace.walking
var requests: List<Request> = []

pub fn take_requests() -> List<Request> { replace(edit @requests, []) }

fn in_window(event: PointerEvent) -> Vec2 {
  vec2(F32(event.x / max(event.width, 1.0)), F32(event.y / max(event.height, 1.0)))
}

pub fn press(event: PointerEvent) {
  if event.button == 0 { @requests.push(:press(in_window(event))) }
}

pub fn move(event: PointerEvent) { @requests.push(:point(in_window(event))) }

pub fn lift() { @requests.push(:release) }

pub fn leave() { @requests.push(:leave) }

action ask_for_new_mountain() {
  skip if running

  detail = "This one will be gone, with its ridges and trails."
  if await dialog.confirm("Start on a new mountain?", detail: detail, accept: "Start over") {
    @requests.push(:new_mountain(u16(Random.below(1000))))
  }
}

pub view Toolbar() {
  <div class="toolbar">
    <div class="glass" role="group" aria-label="Tools">
      for choice in Tool.all {
        <button
          class="ghost"
          aria-pressed={@tool == choice}
          aria-label={choice.label}
          on.click={@tool = choice}
        >
          <ToolIcon shown={choice}/>
          <span>{choice.label}</span>
        </button>
      }
    </div>
    <div class="glass" role="group" aria-label="Pace">
      for choice in Pace.all {
        <button
          class="ghost"
          aria-pressed={@pace == choice}
          aria-label={choice.label}
          on.click={@pace = choice}
        >
          if choice == :paused { <Icon name={icons.pause}/> } else { {choice.label} }
        </button>
      }
    </div>
    <div class="glass">
      <button
        class="ghost"
        aria-label="New mountain"
        data-tip="New mountain"
        on.click={ask_for_new_mountain()}
      >
        <Icon name={icons.dices}/>
      </button>
    </div>
  </div>
}

view ToolIcon(shown: Tool) {
  match shown {
    :raise => <Icon name={icons.mountain}/>
    :lower => <Icon name={icons.shovel}/>
    :smooth => <Icon name={icons.wind}/>
  }
}
