// The canvas and the toolbar, and what the viewer has asked for since the last frame.
import browser
import icons { Icon }
import widgets/dialog
import widgets/shortcuts { Command }
import ./crosshair { Crosshair }
import ./guide { Guide }
import ./pointing { Pointing }
import ./world { Pace, Request, Tool }

type Shortcut = pick(Tool) | pause | next_pace | undo | diary | guide

const commands: List<Command<Shortcut>> = [
  Command { id: :pick(:raise), label: "Raise the ground", keys: "r" },
  Command { id: :pick(:lower), label: "Lower it", keys: "l" },
  Command { id: :pick(:smooth), label: "Smooth it", keys: "s" },
  Command { id: :pick(:watch), label: "Watch or call an animal", keys: "w" },
  Command { id: :pause, label: "Pause, or go on", keys: "p" },
  Command { id: :next_pace, label: "Change the pace", keys: "f" },
  Command { id: :undo, label: "Undo a stroke, a spring's drag or a call", keys: "mod+z" },
  Command { id: :diary, label: "Open the diary, or close it", keys: "d" },
  Command { id: :guide, label: "Open this guide", keys: "?" },
]

pub var tool = Tool.raise
pub var pace = Pace.walking
var requests: List<Request> = []
var listener = shortcuts.Listener()
var shows_guide = false
var pointers = Pointing()
var crosshair: Crosshair? = none

pub fn take_requests() -> List<Request> { replace(edit @requests, []) }

pub fn ask(request: Request) {
  @requests.push(request)

  // The diary is about to go, and the focus may be in it.
  if request is :close_diary | :carry_on { Window.focus("diary-button") }
}

// A button or a key that's let go in another tab or window is never reported.
task let_go_when_away {
  loop {
    await Window.wait_for(["visibilitychange", "blur"])
    (@pointers, @crosshair) = (Pointing(), none)
    @requests.push(:leave)
  }
}

fn buttons_of(event: PointerEvent) -> Int {
  browser.event_of(event.handle)?.as<MouseEvent>()?.buttons else panic("it's a pointer's handler")
}

pub view Stage(on.ready: HTMLCanvasElement) {
  // There's only one hand, so the keys wait for a drag to end, and give way to any other pointer.
  fn steer(event: KeyEvent) {
    if @pointers.is_down() { return }
    var steered = @crosshair else Crosshair()
    asked = steered.press(event) else return
    event.prevent_default()
    @crosshair = steered
    @requests.append(asked)
  }

  fn stop_steering() {
    if @crosshair is none { return }
    @crosshair = none
    @requests.push(:leave)
  }

  <canvas
    role="application"
    tabindex="0"
    aria-label="A mountainside in the Andes, where herds of vicuñas wear zigzag trails between their beds and their springs. The arrow keys move a crosshair, and Space uses the tool."
    on.mount={on.ready(element)}
    on.pointerdown={
      stop_steering()
      @requests.push(@pointers.press(event))
    }
    on.pointermove={
      stop_steering()
      @requests.append(@pointers.move(event, buttons_of(event)))
    }
    on.pointerup={@requests.append(@pointers.lift(event))}
    on.pointercancel={@requests.push(@pointers.cancel(event))}
    on.pointerleave={@requests.push(@pointers.cancel(event))}
    on.wheel.prevent={@requests.push(pointing.wheel(event))}
    on.contextmenu={event.prevent_default()}
    on.keydown={steer(event)}
    on.keyup={if edit @crosshair is some(steered) { @requests.append(steered.lift(event)) }}
    on.blur={stop_steering()}
  ></canvas>
  if @crosshair?.at is some(at) {
    <div class="crosshair" style.left="{at.x * 100}%" style.top="{at.y * 100}%">
      <Icon name={icons.crosshair}/>
    </div>
  }
}

pub fn press_key(event: KeyEvent, is_reading: Bool) {
  if is_reading and event.key == "Escape" { ask(:close_diary) }
  shortcut = @listener.press(event, commands) else return
  match shortcut {
    :pick(_) | :pause | :next_pace if is_reading => {}
    :pick(chosen) => choose(chosen)
    :pause => @pace = if @pace == :paused { :walking } else { :paused }
    :next_pace => @pace = Pace.all.get(Int(@pace) + 1) else :walking
    :undo => undo()
    :diary => ask(if is_reading { :close_diary } else { :open_diary })
    :guide => @shows_guide = true
  }
}

// The lens lets go of any animal, since the ground would slide about under a brush.
fn choose(chosen: Tool) {
  @tool = chosen
  @requests.push(:look_away)
}

// The world knows of a drag that holds something, but not of one that only looks around.
fn undo() {
  if @pointers.is_down() or @crosshair?.is_down() == true { return }
  @requests.push(:undo(may_drop_pages: false))
}

pub action ask_to_undo(day: Int) {
  skip if running

  detail = "That change was made on day {day}. The diary will lose every page since."
  if await dialog.confirm("Go back to day {day}?", detail: detail, accept: "Go back") {
    @requests.push(:undo(may_drop_pages: true))
  }
}

action ask_for_new_mountain() {
  skip if running

  detail = "This one will be gone, with its ridges and trails, and its diary too."
  if await dialog.confirm("Start on a new mountain?", detail: detail, accept: "Start over") {
    @requests.push(:new_mountain(u16(Random.below(1000))))
  }
}

pub view Toolbar(can_undo: Bool, is_reading: Bool) {
  <div class="toolbar">
    <div class="glass" role="group" aria-label="Tools">
      for choice in Tool.all {
        <button
          class="ghost"
          aria-pressed={@tool == choice}
          aria-label={choice.label}
          disabled={is_reading}
          on.click={choose(choice)}
        >
          <ToolIcon shown={choice}/>
          <span>{choice.label}</span>
        </button>
      }
    </div>
    <div class="glass" role="group" aria-label="Pace">
      for choice in Pace.all {
        <button
          class="ghost"
          aria-pressed={@pace == choice}
          aria-label={choice.label}
          disabled={is_reading}
          on.click={@pace = choice}
        >
          if choice == :paused { <Icon name={icons.pause}/> } else { {choice.label} }
        </button>
      }
    </div>
    <div class="glass">
      <button
        class="ghost"
        aria-label="Undo"
        data-tip="Undo"
        aria-disabled={not can_undo}
        on.click={undo()}
      >
        <Icon name={icons.undo_2}/>
      </button>
      <button
        id="diary-button"
        class="ghost"
        aria-label="Diary"
        aria-pressed={is_reading}
        on.click={ask(if is_reading { :close_diary } else { :open_diary })}
      >
        <Icon name={icons.calendar_days}/>
        <span>"Diary"</span>
      </button>
      <button
        class="ghost"
        aria-label="New mountain"
        data-tip="New mountain"
        on.click={ask_for_new_mountain()}
      >
        <Icon name={icons.dices}/>
      </button>
      <button
        class="ghost"
        aria-label="Field guide"
        data-tip="Field guide"
        on.click={@shows_guide = true}
      >
        <Icon name={icons.book_open}/>
      </button>
    </div>
  </div>
  if @shows_guide {
    <Guide on.close={@shows_guide = false}><shortcuts.Sheet commands={commands}/></Guide>
  }
}

view ToolIcon(shown: Tool) {
  match shown {
    :raise => <Icon name={icons.mountain}/>
    :lower => <Icon name={icons.shovel}/>
    :smooth => <Icon name={icons.wind}/>
    :watch => <Icon name={icons.binoculars}/>
  }
}
