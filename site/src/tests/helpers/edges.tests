// The leaves' whole edges as they're drawn, found slowly and apart from the code that ants go by.
import math
import shading { Vec2, cos, mix, vec2 }
import ../../canopy/leaf { Leaf }
import ../../canopy/outline { half_width, peg_count, step_from }
import ../../paint/shapes { along_segment }

const pieces = 8

// The shader cuts a leaf's curve out of a fan of triangles, each from its center to two pegs. These
// are points on that curve in each triangle, as shares of its two sides.
const curve: List<List<Vec2>> = List.filled_by(peg_count, peg => curve_after(peg))

fn curve_after(peg: outline.Peg) -> List<Vec2> {
  (from, to) = (outline.pegs[peg], outline.pegs[step_from(peg, 1)])
  List.filled_by(pieces + 1, k => {
    x = cos(mix(from.x.acos(), to.x.acos(), F32(k) / pieces))
    at = vec2(x, half_width(x) * (from.y + to.y).sign())
    vec2(at.cross(to), from.cross(at)) / from.cross(to)
  })
}

// The drawn edge from a peg to the next.
fn edge_after(leaf: Leaf, peg: outline.Peg) -> List<Vec2> {
  (from, to) = (leaf.rim[peg] - leaf.center, leaf.rim[step_from(peg, 1)] - leaf.center)
  curve[peg].map(share => leaf.center + from * share.x + to * share.y)
}

// Pairs of points, one on each leaf, that are no more than `air` apart. Where one leaf's edge lies
// over the other, the two points are the same.
pub fn meetings(a: Leaf, b: Leaf, air: F32) -> List<(Vec2, Vec2)> {
  edge_meetings(a, b, air) + edge_meetings(b, a, air).map(((on_b, on_a)) => (on_a, on_b))
}

fn edge_meetings(a: Leaf, b: Leaf, air: F32) -> List<(Vec2, Vec2)> {
  var found = List<(Vec2, Vec2)>()
  for peg in 0..peg_count {
    start = a.rim[peg]
    if (start - b.center).length() > b.size.x + air + 8 { continue }

    // No two pegs in a row are as much as three units apart.
    var near = List<List<Vec2>>()
    for other, at in b.rim {
      if (at.mix(b.rim[step_from(other, 1)], 0.5) - start).length() < air + 4.5 {
        near.push(edge_after(b, other))
      }
    }

    if near.is_empty() and b.spot_at(start) is none { continue }
    for at in edge_after(a, peg)[..pieces] {
      if b.spot_at(at) is not none { found.push((at, at)) }
      if nearest(near, at) is some(on) and (on - at).length() <= air { found.push((at, on)) }
    }
  }

  found
}

// The nearest point on the ring of a leaf's pegs, which is as far out as an ant walks.
pub fn nearest_on_rim(leaf: Leaf, to: Vec2) -> Vec2 {
  nearest([leaf.rim + [leaf.rim[0]]], to) else panic("a leaf has a rim")
}

fn nearest(lines: [List<Vec2>], to: Vec2) -> Vec2? {
  var best: Vec2? = none, least = F32.infinity()
  for line in lines {
    for k in 0..line.size - 1 {
      on = line[k].mix(line[k + 1], along_segment(to, line[k], line[k + 1]))
      if (on - to).length_squared() < least { (best, least) = (on, (on - to).length_squared()) }
    }
  }

  best
}

test "two leaves meet where their curves do, between their pegs" {
  // The upper leaf's tip is 0.3 units from the lower one's side.
  lower = Leaf(Vec2.zero(), 0, vec2(12, 5))
  upper = Leaf(vec2(-0.9, -5 * half_width(-0.075) - 12.3), math.pi / 2, vec2(12, 5))
  expect meetings(lower, upper, 0.28).is_empty() and not meetings(lower, upper, 0.31).is_empty()
}
