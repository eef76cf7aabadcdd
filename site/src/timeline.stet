// The open diary: a timeline of its pages, with the figures of the one that's shown.
import icons { Icon }
import widgets/dialog
import ./chart { Chart }
import ./diary/diary { Diary }
import ./life/figures { Figures, Toll }
import ./report { describe_route }
import ./world { Request }

const time_a_page = 500ms

// What's written on a page. The figures are for the day before `day`, so the opening has none.
pub data Entry { key day: Int, figures: Figures? }

pub fn entries_of(diary: Diary) -> List<Entry> {
  diary.pages.map(page => Entry { day: page.days, figures: page.yesterday })
}

fn Entry.title(self) -> Text {
  if @figures is none { "The opening" } else { "Sunrise of day {@day}" }
}

pub view Timeline(entries: List<Entry>, on.request: Request) {
  live last = entries.size - 1
  var page = entries.size - 1
  var is_playing = false

  fn turn_to(wanted: Int) {
    @page = wanted
    on.request(:turn_to(wanted))
  }

  fn pick(wanted: Int) {
    @is_playing = false
    if 0 <= wanted <= @last { turn_to(wanted) }
  }

  task play {
    run while @is_playing

    if @page == @last { turn_to(0) }
    while @page < @last {
      await sleep(time_a_page)
      turn_to(@page + 1)
    }

    @is_playing = false
  }

  action ask_to_carry_on() {
    skip if running

    @is_playing = false
    detail = "This page will become the present, and all that came after it will be gone."
    if await dialog.confirm(
      "Carry on from day {entries[@page].day}?",
      detail: detail,
      accept: "Carry on",
    ) {
      await on.request(:carry_on)
    }
  }

  <section class="diary" aria-label="The mountain's diary">
    <div class="timeline">
      <h2>{entries[@page].title()}</h2>
      <Chart entries={entries} page={@page}/>
      <input
        type="range"
        aria-label="Page"
        aria-valuetext={entries[@page].title()}
        autofocus
        min="0"
        max={@last}
        value={@page}
        on.input={pick(value)}
      />
      <div class="buttons">
        <button
          class="icon"
          aria-label="Earlier page"
          aria-disabled={@page == 0}
          on.click={pick(@page - 1)}
        >
          <Icon name={icons.chevron_left}/>
        </button>
        <button
          class="icon"
          aria-label={if @is_playing { "Stop" } else { "Play" }}
          on.click={@is_playing = not @is_playing}
        >
          if @is_playing { <Icon name={icons.square}/> } else { <Icon name={icons.play}/> }
        </button>
        <button
          class="icon"
          aria-label="Later page"
          aria-disabled={@page == @last}
          on.click={pick(@page + 1)}
        >
          <Icon name={icons.chevron_right}/>
        </button>
        <button on.click={ask_to_carry_on()}>"Carry on from here"</button>
      </div>
    </div>
    <div class="figures">
      if entries[@page].figures is some(figures) {
        <p>
          "Day {entries[@page].day - 1}"
          if figures.is_changed { ", when you changed the mountain" }
        </p>
        <p class="mothers"><b>"Mothers: "</b><Costs toll={figures.mothers}/></p>
        <p class="bachelors"><b>"Bachelors: "</b><Costs toll={figures.bachelors}/></p>
      } else {
        <p>"The mountain as you found it. Each sunrise adds a page, with the day's figures."</p>
      }
    </div>
    <button
      class="ghost icon close"
      aria-label="Close the diary"
      on.click={on.request(:close_diary)}
    >
      <Icon name={icons.x}/>
    </button>
  </section>
}

view Costs(toll: Toll) {
  "{toll.route.map(describe_route) else "none reached water"} "
  <span>"Spent the energy of walking {toll.energy.with_commas()} m on the level "</span>
  <span>"{toll.thirsty} thirsty · {toll.benighted} never got home"</span>
}
