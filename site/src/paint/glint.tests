import shading { Camera2d, vec2 }

// How much of a pixel a glint covers, by the shader's own formula.
pub fn cover_at(glint: Glint, at: Vec2, pixel: F32) -> F32 {
  view = Camera2d { top_left: Vec2.zero(), size: vec2(80, 50) }
  color_at(glint, at, Light(0, view, pixel, view.size)).a
}

// How far from a snapped stitch each covered point is, at some age.
fn spread(age: F32) -> List<F32> {
  snap = Glint { at: Vec2.zero(), is_snap: true, age }
  List
    .filled_by(10_000, k => vec2(F32(k % 100 - 50), F32(k / 100 - 50)) / 10)
    .filter(at => cover_at(snap, at, 0.1) > 0.3)
    .map(at => at.length())
}

test "a snapped stitch's ends fly outward, and fade away" {
  (early, late) = (spread(0.01), spread(0.5))
  expect early.size > 20 and early.all(distance => distance < 1.1)
  expect late.size > 20 and late.all(distance => distance > 1.1)
  expect spread(glint_seconds).is_empty()
}
