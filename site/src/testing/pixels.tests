// Where a place on the map is drawn.
import shading { Vec2, vec2 }
import ../diary/diary { Diary }
import ../life/mountain { in_meters }
import ../rules/grid { Place }
import ../world { World }
import ./scenes { bachelor }

// The picture's size, unless a test says otherwise.
pub const window = vec2(960, 540)

// A world that's seen as the page would show it.
pub fn in_window(take diary: Diary) -> World {
  var world = World.of(diary)
  world.resize(window.x / window.y)
  world
}

// As a share of the picture's width and height, which is what a request takes. `above` is in the
// picture's meters.
pub fn pointer_at(world: World, at: Vec2, above: F32 = 0) -> Vec2 {
  world.lens.to_window(world.lens.standing(world.diary.present.ground.soil, at) - vec2(0, above))
}

pub fn pixel_of(world: World, at: Vec2, above: F32 = 0) -> Vec2 {
  pointer_at(world, at, above: above) * window
}

pub fn on_place(world: World, place: Place) -> Vec2 { pixel_of(world, in_meters(place)) }

pub fn on_spring(world: World, index: Int) -> Vec2 {
  on_place(world, world.diary.present.springs[index])
}

pub fn on_the_bachelor(world: World) -> Vec2 {
  pixel_of(world, bachelor(world.diary.present).gait.at, above: 1.5)
}
