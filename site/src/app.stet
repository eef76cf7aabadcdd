// The page: it passes on the viewer's requests, moves the world, and draws it on each frame.
import browser
import gpu
import graphics
import widgets/dialog
import widgets/toasts
import widgets/tooltips
import ./controls
import ./diary/save_file { Writer }
import ./keeping
import ./questions
import ./report { Report }
import ./requests
import ./shelf { BrowserShelf, Shelf }
import ./stage { Stage }
import ./timeline { Entry, Timeline }
import ./toolbar { Toolbar }
import ./world { Request, World }

with Shelf = BrowserShelf {}

const first_seed = 3

var screen: HTMLCanvasElement? = none
var has_gpu: Bool? = none
var caption: Text? = none
var figures: Report? = none
var entries: List<Entry>? = none
var can_undo = false

// A browser may take its GPU away, as after a long sleep, and then have none for a while.
task find_gpu {
  loop {
    @has_gpu = await gpu.start()
    if @has_gpu == true {
      await gpu.lost()
      @has_gpu = none
    }

    await sleep(2s)
  }
}

// The world keeps nothing on the GPU, so its trails outlast the loss of one.
task play {
  run while @screen is some(canvas)

  var world = if await keeping.load() is some(diary) { World.of(diary) } else { World(first_seed) }
  var writer = Writer(world.diary)
  for request in requests.take_all() { obey(edit world, request.unseen()) }

  var last_frame = await Window.next_frame()
  loop {
    now = await race(() => some(await Window.next_frame()), () => await until_hidden())
    if now is some(frame) and @has_gpu == true {
      // A hidden tab gets no frames, so the gap is limited.
      show_frame(edit world, canvas, F32(min(frame - last_frame, 100.0) / 1000.0))
    } else {
      for request in requests.take_all() { obey(edit world, request.unseen()) }
    }

    last_frame = now else last_frame
    @can_undo = world.can_undo()
    @entries = world.open_page.map(_ => timeline.entries_of(world.diary))
    keeping.keep_up(edit writer, world.diary, now is none)
  }
}

// It stands in for the next frame, which has no time since it isn't coming.
fn until_hidden() -> F64? {
  loop {
    await Window.wait_for(["visibilitychange"])
    if not Window.is_visible() { return none }
  }
}

fn show_frame(edit world: World, canvas: HTMLCanvasElement, seconds: F32) {
  graphics.resize_to_display(canvas)
  world.resize(F32(max(canvas.width, 1)) / F32(max(canvas.height, 1)))
  for request in requests.take_all() { obey(edit world, request) }
  world.step(seconds, controls.pace)
  @figures = Report(world.diary.present)
  @caption = world.caption()
  world.draw(canvas, controls.tool)
}

fn obey(edit world: World, request: Request) {
  if request is :undo(false) and world.day_to_ask_about() is some(day) {
    questions.ask_to_undo(day)
  }

  world.obey(request, controls.tool)
}

view Page() {
  live is_reading = @entries is not none

  <main
    class="dark"
    class.reading={@is_reading}
    on.keydown={controls.press_key(event, @is_reading)}
  >
    <div class="stage">
      <Stage on.ready={@screen = value}/>
      <div class="overlay">
        <hgroup>
          <h1>"Switchbacks Without a Surveyor"</h1>
          <p class="glass">{@caption else controls.tool.hint}</p>
          if keeping.has_failed {
            <p class="glass unsaved" role="alert">
              "This mountain isn't saved. Storage is full or refused."
            </p>
          }
          if keeping.is_behind {
            <p class="glass behind" role="alert">
              "Another tab has saved the mountain. Reload to open that one. "
              "A change here will replace it."
            </p>
          }
        </hgroup>
        <Toolbar can_undo={@can_undo} is_reading={@is_reading}/>
      </div>
    </div>
    if @entries is some(entries) {
      <Timeline entries={entries} on.request={requests.ask(value)}/>
    } else if @figures is some(shown) {
      <Notebook shown={shown}/>
    }
    if @has_gpu == false { <p class="notice">"This page needs WebGPU."</p> }
    <dialog.ConfirmDialog/>
    <toasts.ToastList/>
    <tooltips.Tooltips/>
  </main>
}

view Notebook(shown: Report) {
  <section class="notebook" aria-label="Field notes">
    <p>{shown.clock}</p>
    <p class="mothers"><b>"Mothers: "</b>{shown.mothers}</p>
    <p class="bachelors"><b>"Bachelors: "</b>{shown.bachelors}</p>
    <p class="detail">{shown.drinkers}</p>
    <p class="detail">{shown.soil}</p>
  </section>
}
