// What the viewer's pointer does to the mountain.
import shading { Vec2 }
import ./diary/diary { Diary }
import ./life/mountain { place_at }
import ./life/pasture { Pasture }
import ./life/sculpting { Brush }
import ./picking { Target }
import ./picture/animals
import ./picture/chalk { Line }
import ./picture/lens { Lens, map_size }
import ./rules/soil { Soil }

// The brush works while it's held still, and also as it travels, so a quick stroke leaves a ridge.
const meters_a_second: F32 = 3.5
const meters_a_meter: F32 = 0.28

// A spring is never carried nearer than this to the map's edge, so its pool stays in sight.
const spring_margin: F32 = 4

// The fingers of a pinch land within this many seconds of each other.
const pinch_gap: F32 = 0.15

// A spring that's pressed isn't carried until the pointer moves, and nor is an animal called.
type Grip = nothing | pressed(Target) | dragged(Target) | stroke(Stroke)

// A stroke is aimed at the ground as it was at the start. Otherwise a hill would creep toward the
// viewer as it grew under the pointer.
type Stroke { brush: Brush, before: Soil, at: Vec2 }

// `pointer` is a share of the window's width and height. While a finger may yet turn out to be half
// of a pinch, `held_back` is the seconds of work that it has put off.
pub type Hand { pointer: Vec2? = none, grip: Grip = :nothing, held_back: F32? = none }

pub fn Hand.new() -> Hand { Hand {} }

pub fn Hand.point(edit self, pointer: Vec2?) {
  @pointer = pointer
  if @grip is :pressed(target) { @grip = :dragged(target) }
}

// Takes hold of the animal or spring that's under the pointer, or else starts a stroke.
pub fn Hand.press(edit self, brush: Brush?, pasture: Pasture, lens: Lens) {
  pointer = @pointer else return
  soil = pasture.ground.soil
  @grip = grip_at(pointer, brush, pasture, lens)
  if @is_empty() and brush is some(chosen) and not lens.is_sky(soil, pointer) {
    @grip = :stroke(Stroke { brush: chosen, before: soil, at: lens.ground_under(soil, pointer) })
  }
}

pub fn Hand.hold_back(edit self) { @held_back = 0 }

pub fn Hand.release(edit self, edit diary: Diary, lens: Lens) {
  @apply(edit diary, lens, @held_back else 0)
  if @grip is :dragged(:animal(id)) and @spot(diary.present.ground.soil, lens) is some(spot) {
    diary.call(id, place_at(spot))
  }

  @grip = :nothing
  diary.end_change()
}

// The ground that it's over, unless it's in the sky or has been dragged out of the picture.
fn Hand.spot(self, soil: Soil, lens: Lens) -> Vec2? {
  pointer = try @pointer
  if not (0 <= pointer.x <= 1 and 0 <= pointer.y <= 1) or lens.is_sky(soil, pointer) { return none }
  lens.ground_under(soil, pointer)
}

pub fn Hand.is_empty(self) -> Bool { @grip is :nothing }

pub fn Hand.work(edit self, edit diary: Diary, lens: Lens, seconds: F32) {
  owed = seconds + (@held_back else 0)
  if @held_back is not none and owed < pinch_gap {
    @held_back = owed
  } else {
    @apply(edit diary, lens, owed)
  }
}

fn Hand.apply(edit self, edit diary: Diary, lens: Lens, seconds: F32) {
  @held_back = none
  pointer = @pointer else return
  if @grip is :dragged(:spring(index)) {
    at = lens.ground_under(diary.present.ground.soil, pointer)
    diary.move_spring(
      index,
      place_at(at.max(Vec2.zero() + spring_margin).min(map_size - spring_margin)),
    )
  } else if edit @grip is :stroke(stroke) {
    stroke.extend(lens.ground_under(stroke.before, pointer), edit diary, seconds)
  }
}

fn Stroke.extend(edit self, to: Vec2, edit diary: Diary, seconds: F32) {
  distance = (to - @at).length()
  dabs = distance.ceil().to_int_clamped(1, 200)
  amount = (seconds * meters_a_second + distance * meters_a_meter) / F32(dabs)
  for k in 1..=dabs {
    diary.sculpt(@brush, @at.mix(to, F32(k) / F32(dabs)), amount)
  }

  @at = to
}

// Only Watch, which has no brush, calls an animal.
fn grip_at(pointer: Vec2, brush: Brush?, pasture: Pasture, lens: Lens) -> Grip {
  :pressed(picking.pressed(pointer, brush is none, pasture, lens) else return :nothing)
}

// A ring on the ground, around whatever the hand holds or a press would take hold of. A call has
// a line, and a ring wherever it could be let go.
pub fn Hand.lines(self, brush: Brush?, pasture: Pasture, lens: Lens) -> List<Line> {
  pointer = @pointer else return []
  soil = pasture.ground.soil
  match if @is_empty() { grip_at(pointer, brush, pasture, lens) } else { @grip } {
    :stroke(stroke) => chalk.ring(stroke.at, sculpting.radius, soil, lens)
    :dragged(:animal(id)) => {
      ends = [animals.middle_of(pasture.vicuna(id), pasture, lens), lens.from_window(pointer)]
      ring = @spot(soil, lens).map(spot => chalk.ring(spot, 1, soil, lens))
      chalk.through(ends, chalk.call_color, 1.8) + (ring else [])
    }
    :pressed(target) | :dragged(target) => target.ring(pasture, lens)
    :nothing if brush is none or lens.is_sky(soil, pointer) => []
    :nothing => chalk.ring(lens.ground_under(soil, pointer), sculpting.radius, soil, lens)
  }
}
