import math { tau }

test "the headings are evenly spaced around a circle" {
  for heading in 0..heading_count {
    (across, down) = stride(heading)
    angle = F64(heading) / 48.0 * tau
    expect (F64(across) - angle.cos() * 1000.0).abs() < 1.0
    expect (F64(down) - angle.sin() * 1000.0).abs() < 1.0
  }
}
