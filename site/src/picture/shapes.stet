// Small formulas that several shaders share.
import shading { Vec2, noise, vec2 }

// Noise at three scales, each turned so that their grids don't line up.
pub fn mottle(at: Vec2) -> F32 {
  noise(at) * 0.55
    + noise(at.rotate(vec2(1.9, 1.3))) * 0.3
    + noise(at.rotate(vec2(2.7, -4.6))) * 0.15
}
