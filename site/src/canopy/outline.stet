// The shape that every leaf has at rest. It runs from x = -1 at its base to x = 1 at its tip, and
// from about y = -1 to y = 1 at its widest.
import math { tau }
import shading { Vec2, cos, sqrt, vec2 }

// A leaf's edge is a ring of pegs, which ants take hold of and stitches go through. Peg 0 is at the
// tip, and they count clockwise.
pub const peg_count = 32
pub type Peg = Int where 0 <= it < peg_count

// The stalk joins the leaf here, across from its tip.
pub const base_peg: Peg = peg_count / 2

pub const pegs: List<Vec2> = List.filled_by(peg_count, k => place_peg(k))

// The edge that's drawn is a curve, which swells out between the pegs. Dots trace it, counting from
// peg 0. Each is `swell` times as far from the center as the straight line between its pegs is.
pub const dots_per_peg = 4
pub const dot_count = peg_count * dots_per_peg
pub const swell: List<F32> = List.filled_by(dot_count, dot => find_swell(dot))

// Discs along the midrib that nearly fill the leaf, as (x, radius). They keep leaves apart.
pub const discs: [(F32, F32); 5] = [
  (-0.62, 0.6), (-0.3, 0.92), (0.05, 0.93), (0.42, 0.63), (0.74, 0.27),
]

// The peg that's so many steps clockwise from another.
pub fn step_from(peg: Peg, steps: Int) -> Peg { (peg + steps).floor_mod(peg_count) }

// The steps clockwise from one peg to another. From a peg to itself, it's all the way round.
pub fn pegs_between(from: Peg, to: Peg) -> Int { (to - from - 1).floor_mod(peg_count) + 1 }

// A leaf is broad toward its base, and narrows to a point.
pub fn half_width(x: F32) -> F32 {
  oval = max(1 - x * x, 0)
  (oval * 0.72 + sqrt(oval) * 0.28 * (1 - x)) * (1 - x * 0.05)
}

// Blending even steps along the midrib with even angles spaces the pegs about equally.
fn place_peg(k: Int) -> Vec2 {
  turn = F32(k) / F32(peg_count)
  x = ((turn * 4 - 2).abs() - 1) * 0.6 + cos(turn * tau) * 0.4
  vec2(x, if turn < 0.5 { half_width(x) } else { -half_width(x) })
}

// The point on the straight line between two pegs that a dot stands out from.
pub fn under_dot(rim: [Vec2], dot: Int) -> Vec2 {
  peg = step_from(0, dot / dots_per_peg)
  rim[peg].mix(rim[step_from(peg, 1)], F32(dot % dots_per_peg) / F32(dots_per_peg))
}

fn find_swell(dot: Int) -> F32 {
  var inside: F32 = 0.9, outside: F32 = 1.1
  for _ in 0..20 {
    middle = (inside + outside) / 2
    at = under_dot(pegs, dot) * middle
    if at.y.abs() < half_width(at.x) { inside = middle } else { outside = middle }
  }

  inside
}
