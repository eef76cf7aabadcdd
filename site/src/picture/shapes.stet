// Small formulas that several shaders share.
import shading { Vec2, mix, noise, saturate, vec2 }

// Noise at three scales, each turned so that their grids don't line up.
pub fn mottle(at: Vec2) -> F32 {
  noise(at) * 0.55
    + noise(at.rotate(vec2(1.9, 1.3))) * 0.3
    + noise(at.rotate(vec2(2.7, -4.6))) * 0.15
}

// The distance to a stroke whose radius changes evenly from one end to the other.
pub fn limb(at: Vec2, start: Vec2, end: Vec2, start_radius: F32, end_radius: F32) -> F32 {
  along = saturate((at - start).dot(end - start) / max((end - start).length_squared(), 0.0001))
  (at - start.mix(end, along)).length() - mix(start_radius, end_radius, along)
}
