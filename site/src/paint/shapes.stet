// Small formulas that several shaders share.
import shading { Vec2, fract, random, saturate }

// How far along a segment it comes nearest to a point, from 0 to 1.
pub fn along_segment(at: Vec2, from: Vec2, to: Vec2) -> F32 {
  saturate((at - from).dot(to - from) / max((to - from).length_squared(), 1e-6))
}

pub fn distance_to_segment(at: Vec2, from: Vec2, to: Vec2) -> F32 {
  (at - from.mix(to, along_segment(at, from, to))).length()
}

pub fn distance_to_whole_number(x: F32) -> F32 { 0.5 - (fract(x) - 0.5).abs() }

// A random number from 0 to 1 that's the same all over each square of a grid.
pub fn random_in_cell(at: Vec2, seed: Int) -> F32 {
  column = at.x.floor().to_int_clamped(-9999, 9999)
  row = at.y.floor().to_int_clamped(-9999, 9999)
  random(column * 7919 + row * 104_729 +% seed)
}
