// The mountain, and the way that the viewer sees it.
import browser
import shading { Vec2, mix, vec2 }
import ./diary/diary { Diary }
import ./hand { Hand }
import ./life/mountain { in_meters }
import ./life/pasture { VicunaId }
import ./life/sculpting { Brush }
import ./picking
import ./picture/animals
import ./picture/chalk
import ./picture/daylight { Daylight }
import ./picture/lens { Lens, Slide }
import ./picture/scene
import ./watching

const watching_zoom: F32 = 2.8

// A window that's too narrow for the whole mountain opens on a herd of mothers.
const opening_lens = Lens(0.5, center: vec2(81, 2))

pub table Tool | label: Str | brush: Brush? | hint: Str {
  raise        | "Raise"    | :raise        | "Drag to raise a ridge, or drag a spring somewhere new."
  lower        | "Lower"    | :lower        | "Drag to dig a gully or a pass."
  smooth       | "Smooth"   | :smooth       | "Rub the ground to ease a ridge or a cliff."
  watch        | "Watch"    | none          | "Pick a vicuña to follow it, or drag from one to call it."
}

pub table Pace | label: Str | speed: F32 {
  paused       | "Pause"    | 0
  walking      | "1×"       | 1
  fast         | "4×"       | 4
  fastest      | "16×"      | 16
}

// Each Vec2 is a share of the window's width and height. A touch is a press by a finger. A slide
// keeps hold of the animal that's being watched, and a pan lets it go.
pub type Request =
  | point(Vec2)
  | press(Vec2)
  | touch(Vec2)
  | release
  | tap(Vec2)
  | look_away
  | leave
  | slide(Slide)
  | pan(Slide)
  | new_mountain(seed: u16)
  | undo(may_drop_pages: Bool)
  | open_diary
  | turn_to(page: Int)
  | carry_on
  | close_diary

fn Request.uses_the_tool(self) -> Bool {
  self is :point(_) | :press(_) | :touch(_) | :release | :tap(_)
}

// What a request comes to while there's no picture. The toolbar still works, but the hand lets go.
pub fn Request.unseen(self) -> Request {
  if @uses_the_tool() or self is :slide(_) | :pan(_) { :leave } else { self }
}

// `clock` is the seconds that the page has shown it. The lens glides to `wanted_zoom`, if there is
// one. While the diary is open at a page, the present waits.
pub type World {
  pub readonly diary: Diary,
  pub readonly lens: Lens = opening_lens,
  pub readonly open_page: Int? = none,
  pub readonly watched: VicunaId? = none,
  hand: Hand = Hand(),
  wanted_zoom: F32? = none,
  clock: F64 = 0.0,
}
  claim every method except [obey] { @diary.present.continues(old @diary.present) }
  claim every method except [obey] {
    if old @open_page is not none { identical(@diary, old @diary) }
  }
  claim if @open_page is not none { @hand.is_empty() and not @diary.is_changing }

pub fn World.new(seed: u16) -> World { World { diary: Diary.of_new_mountain(seed) } }

pub fn World.of(take diary: Diary) -> World { World { diary } }

pub fn World.resize(edit self, aspect: F32) { @lens = Lens(aspect, @lens.zoom, @lens.center()) }

pub fn World.obey(edit self, request: Request, tool: Tool) {
  // Animals move only by their own steps, unless the whole world is replaced.
  claim request is :new_mountain(_) | :undo(_) | :carry_on
    or @diary.present.continues(old @diary.present)

  // Going back replaces it only with the open page, or the world from before the latest change.
  claim if request is :carry_on and old @open_page is some(page) {
    identical(@diary.present, (old @diary.pages)[page].value)
  }

  claim if request is :undo(_) and not identical(@diary, old @diary) {
    (old @diary.undos).last() is some(before) and identical(@diary.present, before.value)
  }

  // Looking through the diary changes neither the present nor any page.
  claim if old @open_page is not none {
    request is :new_mountain(_) | :carry_on or identical(@diary, old @diary)
  }

  // Undo never drops a page without leave.
  claim if request is :undo(false) { @diary.pages.size == old @diary.pages.size }

  if @open_page is not none and request.uses_the_tool() { return }
  match request {
    :point(pointer) => @hand.point(pointer)
    :press(pointer) | :touch(pointer) => {
      // The end of the last drag may never have been heard.
      @let_go()
      @hand.point(pointer)
      @hand.press(tool.brush, @diary.present, @lens)
      if request is :touch(_) { @hand.hold_back() }
    }
    :release => @hand.release(edit @diary, @lens)
    :leave => @let_go()
    :slide(slide) | :pan(slide) => if @hand.is_empty() {
      (@lens, @wanted_zoom) = (@lens.slid(slide), none)
      if request is :pan(_) { @watched = none }
    }
    :tap(pointer) => if tool == :watch { @watch(picking.tapped(pointer, @diary.present, @lens)) }
    :look_away => if @watched is not none { @watch(none) }
    :new_mountain(seed) => {
      @diary.start_over(seed)
      self = World { diary: @diary, lens: @lens, wanted_zoom: 1 }
    }
    :undo(may_drop_pages) => {
      if @can_undo() and (may_drop_pages or @day_to_ask_about() is none) { @diary.undo() }
    }
    :open_diary => {
      @let_go()
      @open_page = @open_page else @diary.pages.size - 1
    }
    :turn_to(page) => if @open_page is not none { @open_page = page }
    :carry_on => if @open_page.take() is some(page) { @diary.carry_on(page) }
    :close_diary => @open_page = none
  }
}

pub fn World.can_undo(self) -> Bool {
  @open_page is none and @hand.is_empty() and not @diary.undos.is_empty()
}

// Undo has to ask first if it would drop a page. This is then the day that it would go back to.
pub fn World.day_to_ask_about(self) -> Int? {
  if @can_undo() and @diary.undo_drops_a_page() { @diary.undos.last()?.days } else { none }
}

fn World.let_go(edit self) {
  @hand = Hand()
  @diary.end_change()
}

fn World.watch(edit self, id: VicunaId?) {
  @watched = id
  @wanted_zoom = if id is none { 1 } else { watching_zoom }
}

// The hand works in the viewer's own time, so the mountain can be sculpted while it's paused.
pub fn World.step(edit self, seconds: F32, pace: Pace = :walking) {
  if @open_page is not none { return }
  @hand.work(edit @diary, @lens, seconds)
  @clock += F64(seconds)
  @diary.pass(seconds * pace.speed)
  @glide(min(seconds * 3, 1))
}

fn World.glide(edit self, share: F32) {
  center = if @watched is some(id) {
    animals.middle_of(@diary.present.vicuna(id), @diary.present, @lens)
  } else {
    @lens.center()
  }

  @lens = @lens.aimed(
    mix(@lens.zoom, @wanted_zoom else @lens.zoom, share),
    @lens.center().mix(center, share),
  )
}

pub fn World.caption(self) -> Text? {
  if @open_page is not none { return "The present waits while you look around." }

  @watched.map(id => watching.caption(id, @diary.present))
}

pub fn World.draw(self, canvas: HTMLCanvasElement, tool: Tool) {
  if @open_page is some(page) {
    scene.draw(canvas, @diary.pages[page].value, @lens, [], Daylight.clear())
    return
  }

  present = @diary.present
  var lines = @hand.lines(tool.brush, present, @lens)
  if @watched is some(id) { lines.append(watching.sight_lines(id, present, @lens)) }
  for spot in present.called_spots() {
    lines.append(chalk.flag(@lens.standing(present.ground.soil, in_meters(spot)), @lens))
  }

  scene.draw(canvas, present, @lens, lines, Daylight(present.time, F32(@clock)))
}
