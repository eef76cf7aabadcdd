// The tool and the pace that are chosen, and the commands that the toolbar and the shortcuts share.
import widgets/shortcuts { Command }
import ./requests { ask }
import ./stage
import ./world { Pace, Tool }

pub type Shortcut = pick(Tool) | pause | next_pace | undo | diary | guide

pub const commands: List<Command<Shortcut>> = [
  Command { id: :pick(:raise), label: "Raise the ground", keys: "r" },
  Command { id: :pick(:lower), label: "Lower it", keys: "l" },
  Command { id: :pick(:smooth), label: "Smooth it", keys: "s" },
  Command { id: :pick(:watch), label: "Watch or call an animal", keys: "w" },
  Command { id: :pause, label: "Pause, or go on", keys: "p" },
  Command { id: :next_pace, label: "Change the pace", keys: "f" },
  Command { id: :undo, label: "Undo a stroke, a spring's drag or a call", keys: "mod+z" },
  Command { id: :diary, label: "Open the diary, or close it", keys: "d" },
  Command { id: :guide, label: "Open this guide", keys: "?" },
]

pub var tool = Tool.raise
pub var pace = Pace.walking
pub var shows_guide = false
var listener = shortcuts.Listener()

pub fn press_key(event: KeyEvent, is_reading: Bool) {
  if is_reading and event.key == "Escape" { ask(:close_diary) }
  shortcut = @listener.press(event, commands) else return
  match shortcut {
    :pick(_) | :pause | :next_pace if is_reading => {}
    :pick(chosen) => choose(chosen)
    :pause => @pace = if @pace == :paused { :walking } else { :paused }
    :next_pace => @pace = Pace.all.get(Int(@pace) + 1) else :walking
    :undo => undo()
    :diary => toggle_diary(is_reading)
    :guide => show_guide(true)
  }
}

// The lens lets go of any animal, since the ground would slide about under a brush.
pub fn choose(chosen: Tool) {
  @tool = chosen
  ask(:look_away)
}

pub fn set_pace(chosen: Pace) { @pace = chosen }

// The world knows of a drag that holds something, but not of one that only looks around.
pub fn undo() {
  if stage.is_dragging() { return }
  ask(:undo(may_drop_pages: false))
}

pub fn toggle_diary(is_reading: Bool) {
  ask(if is_reading { :close_diary } else { :open_diary })
}

pub fn show_guide(is_shown: Bool) { @shows_guide = is_shown }
