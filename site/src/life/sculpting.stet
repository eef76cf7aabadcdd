// The viewer's brush. Lengths here are in meters.
import shading { Vec2, noise, saturate, smoothstep, vec2 }
import ../rules/grid { Cell, cell_size, columns, meter, rows }
import ../rules/ground { Ground }
import ../rules/soil { Soil }
import ./mountain { center_of, place_at }

pub const radius: F32 = 9
const highest = 46 * meter

// A stroke is laid on in thin coats, since a thick one would overshoot and leave the ground rough.
const thickest_coat: F32 = 0.25

pub type Brush = raise | lower | smooth

// Moves the ground at the brush's center by up to `amount`, and less toward its rim.
pub fn dab(edit ground: Ground, brush: Brush, center: Vec2, amount: F32) {
  (cells, coats) = (cells_under(center), (amount / thickest_coat).ceil().to_int_clamped())
  for _ in 0..coats {
    changes = cells.map(cell => change_at(ground.soil, center_of(cell), brush, center))
    for k, cell in cells {
      change = (changes[k] * amount / F32(coats) * meter).round().to_int_clamped()
      ground.reshape(cell, (ground.soil.heights[cell] + change).clamp(0, highest))
    }
  }
}

fn cells_under(center: Vec2) -> List<Cell> {
  (first, last) = ((center - radius) * meter / cell_size, (center + radius) * meter / cell_size)
  var cells = List<Cell>()
  for row in first.y.to_int_clamped(0, rows - 1)..=last.y.to_int_clamped(0, rows - 1) {
    for column in first.x.to_int_clamped(0, columns - 1)..=last.x.to_int_clamped(0, columns - 1) {
      cells.push(row * columns + column)
    }
  }

  cells
}

// Every brush smooths a little.
fn change_at(soil: Soil, at: Vec2, brush: Brush, center: Vec2) -> F32 {
  (bump, around) = (drops(soil, at, 0.75).mean(), drops(soil, at, 1.5))
  change = match brush {
    :raise => room(around) - bump
    :lower => -room(around.upside_down()) - bump
    :smooth => -bump * 1.5 - drops(soil, at, 3).mean() * 3.5
  }

  // The brush's rim is uneven, so that its hills have buttresses.
  reach = radius * (1 - noise(at / vec2(3, 6)) * 0.2)
  change * saturate(1 - (at - center).length_squared() / (reach * reach)).powi(2)
}

// How steeply the ground falls away on each side of a place.
data Drops { left: F32, right: F32, back: F32, front: F32 }

fn drops(soil: Soil, at: Vec2, reach: F32) -> Drops {
  Drops {
    left: drop_toward(soil, at, vec2(-reach, 0)),
    right: drop_toward(soil, at, vec2(reach, 0)),
    back: drop_toward(soil, at, vec2(0, -reach)),
    front: drop_toward(soil, at, vec2(0, reach)),
  }
}

fn drop_toward(soil: Soil, at: Vec2, offset: Vec2) -> F32 {
  F32(soil.height_at(place_at(at)) - soil.height_at(place_at(at + offset))) / meter
    / offset.length()
}

fn Drops.mean(self) -> F32 { (@left + @right + @back + @front) / 4 }

// Digging a hollow steepens the slopes that raising a hill would ease.
fn Drops.upside_down(self) -> Drops {
  Drops { left: -@right, right: -@left, back: -@front, front: -@back }
}

// This goes from 1 to 0 as the ground gets as steep as it can stand. Slopes that face away from
// the viewer are kept gentler, so that a ridge seldom hides a trail. A summit also stops growing
// before it's too pointed for a calf to step off.
fn room(around: Drops) -> F32 {
  steepness =
    vec2(max(around.left, around.right) / 1.2, max(around.back / 0.75, around.front / 1.7))
  smoothstep(1, 0.5, steepness.max(Vec2.zero()).length()) * smoothstep(0.32, 0, around.mean())
}
