// The buttons over the picture, and the guide that one of them opens.
import icons { Icon }
import widgets/shortcuts
import ./controls
import ./guide { Guide }
import ./questions
import ./world { Pace, Tool }

pub view Toolbar(can_undo: Bool, is_reading: Bool) {
  <div class="toolbar">
    <div class="glass" role="group" aria-label="Tools">
      for choice in Tool.all {
        <button
          class="ghost"
          aria-pressed={controls.tool == choice}
          aria-label={choice.label}
          disabled={is_reading}
          on.click={controls.choose(choice)}
        >
          <ToolIcon shown={choice}/>
          <span>{choice.label}</span>
        </button>
      }
    </div>
    <div class="glass" role="group" aria-label="Pace">
      for choice in Pace.all {
        <button
          class="ghost"
          aria-pressed={controls.pace == choice}
          aria-label={choice.label}
          disabled={is_reading}
          on.click={controls.set_pace(choice)}
        >
          if choice == :paused { <Icon name={icons.pause}/> } else { {choice.label} }
        </button>
      }
    </div>
    <div class="glass">
      <button
        class="ghost"
        aria-label="Undo"
        data-tip="Undo"
        aria-disabled={not can_undo}
        on.click={controls.undo()}
      >
        <Icon name={icons.undo_2}/>
      </button>
      <button
        id="diary-button"
        class="ghost"
        aria-label="Diary"
        aria-pressed={is_reading}
        on.click={controls.toggle_diary(is_reading)}
      >
        <Icon name={icons.calendar_days}/>
        <span>"Diary"</span>
      </button>
      <button
        class="ghost"
        aria-label="New mountain"
        data-tip="New mountain"
        on.click={questions.ask_for_new_mountain()}
      >
        <Icon name={icons.dices}/>
      </button>
      <button
        class="ghost"
        aria-label="Field guide"
        data-tip="Field guide"
        on.click={controls.show_guide(true)}
      >
        <Icon name={icons.book_open}/>
      </button>
    </div>
  </div>
  if controls.shows_guide {
    <Guide on.close={controls.show_guide(false)}>
      <shortcuts.Sheet commands={controls.commands}/>
    </Guide>
  }
}

view ToolIcon(shown: Tool) {
  match shown {
    :raise => <Icon name={icons.mountain}/>
    :lower => <Icon name={icons.shovel}/>
    :smooth => <Icon name={icons.wind}/>
    :watch => <Icon name={icons.binoculars}/>
  }
}
