// Which buttons and fingers may change the mountain, in whatever order they come and go.
import shading { Vec2, vec2 }
import ./diary/diary { Diary }
import ./life/mountain { center_of }
import ./testing/pixels { on_spring, on_the_bachelor, window }
import ./testing/scenes { first_mountain }
import ./testing/viewer { Pointer, Viewer, event_of }

// `number` is the browser's for a button that changes, and `bit` for one that's held.
table Button | number: Int | bit: Int {
  left       | 0           | 1
  right      | 2           | 2
  middle     | 1           | 4
}

// A toggle presses what's up, or lets go of what's down. `unheard` does so to a button in the
// middle of a drag, and the page learns of it only by the next move.
type Step = toggle(Button) | unheard(Button) | toggle_finger(is_thumb: Bool) | move

// `worker` is the left button or the one finger, if it has been down alone ever since it landed.
type Desk {
  viewer: Viewer,
  at: Vec2,
  buttons: Int = 0,
  fingers: List<Pointer> = [],
  worker: Pointer? = none,
}

fn Desk.is_clear(self) -> Bool { @buttons == 0 and @fingers.is_empty() }

// Returns whether the step may change the mountain.
fn Desk.take_step(edit self, step: Step) -> Bool {
  match step {
    :toggle(button) => {
      event = PointerEvent { ..event_of(:left_button, @at), button: button.number }
      (was_clear, before) = (@is_clear(), @buttons)
      @buttons ^= button.bit
      if before == 0 {
        @worker = if was_clear and button == :left { :left_button } else { none }
        @viewer.frame(@viewer.pointing.press(event))
      } else if @buttons == 0 {
        @viewer.frame(@viewer.pointing.lift(event))
        return @worker.take() is not none
      } else {
        @worker = none
        @viewer.frame(@viewer.pointing.move(event, @buttons))
      }
    }
    :unheard(button) => if @buttons != 0 {
      (@buttons, @worker) = (@buttons ^ button.bit, none)
      @move()
    }
    :toggle_finger(is_thumb) => {
      finger = if is_thumb { Pointer.thumb } else { Pointer.finger }
      if @fingers.has(finger) {
        @fingers.retain(other => other != finger)
        @viewer.lift(finger, @at)
        return @worker.take() is not none
      }

      @worker = if @is_clear() { finger } else { none }
      @fingers.push(finger)
      @viewer.press(finger, @at)
    }
    :move => @move()
  }

  @worker is not none
}

fn Desk.move(edit self) {
  @at -= vec2(20, 0)
  @viewer.move_with(:left_button, @at, @buttons)
  for finger in @fingers { @viewer.move(finger, @at) }
}

type Target = ground | spring | animal

test "only the left button or one finger changes the mountain, and only while it's down alone" (
  target: Target,
  starts_with_finger: Bool,
  steps: [Step; 8],
) {
  set_time_limit(5m)
  viewer = Viewer(if target == :ground { :raise } else { :watch }, first_mountain(46))
  at = match target {
    :ground => vec2(700, 350)
    :spring => on_spring(viewer.world, 3)
    :animal => on_the_bachelor(viewer.world)
  }

  var desk = Desk { viewer, at }
  first = if starts_with_finger { Step.toggle_finger(true) } else { Step.toggle(:left) }
  for step in [first, :move] + steps.list() {
    edits = desk.viewer.world.diary.edits
    may_change = desk.take_step(step)
    expect may_change or desk.viewer.world.diary.edits == edits
    expect desk.viewer.pointing.is_down() != desk.is_clear()

    // And the brush does work whenever it may.
    if target == :ground and desk.worker is not none {
      desk.viewer.wait(10)
      expect desk.viewer.world.diary.edits > edits
    }
  }
}

test "the right button ends a stroke, and doesn't sculpt once the left is let go" {
  var viewer = Viewer(:raise, Diary.of_new_mountain(3))
  before = copy viewer.world.diary.present.ground.soil
  start = viewer.world.lens.ground_under(before, vec2(300, 350) / window)

  // A browser reports a mouse's second press, and its first release, as moves.
  viewer.press(:left_button, vec2(300, 350))
  for buttons in [3, 2] { viewer.move_with(:left_button, vec2(300, 350), buttons) }
  viewer.move_with(:left_button, vec2(700, 350), 2)
  viewer.lift(:left_button, vec2(700, 350))
  soil = viewer.world.diary.present.ground.soil
  expect soil.supply > before.supply
  for cell, height in soil.heights {
    expect height == before.heights[cell] or (center_of(cell) - start).length() <= 10
  }

  viewer.undo()
  expect viewer.world.diary.present.ground.soil == before and not viewer.world.can_undo()
  viewer.drag(:left_button, vec2(300, 350), vec2(700, 350))
  expect viewer.world.diary.present.ground.soil.supply > before.supply + 100_000
}

test "a click that a second button joins is no click" {
  var viewer = Viewer(:watch, first_mountain(46))
  (from, is_joined) = (on_the_bachelor(viewer.world), each(true, false))
  viewer.press(:left_button, from)
  for buttons in [if is_joined { 3 } else { 1 }, 1] {
    viewer.move_with(:left_button, from, buttons)
  }

  viewer.lift(:left_button, from)
  expect (viewer.world.caption() is none) == is_joined and viewer.has_called_nobody()
}

test "a mouse that hovers doesn't end a finger's stroke" {
  var viewer = Viewer(:raise, Diary.of_new_mountain(1), zoom: 2)
  viewer.press(:finger, vec2(400, 300))
  viewer.move_with(:left_button, vec2(100, 100), 0)
  viewer.wait(20)
  expect viewer.world.diary.is_changing
}
