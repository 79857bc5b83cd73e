// Whether ants' bodies bridge a gap, found slowly and apart from the code that ants go by.
import shading { Vec2 }
import ../../ants/body { Body }
import ../../canopy/leaf { Leaf }
import ../../paint/shapes { distance_to_segment }
import ../helpers/edges { nearest_on_rim }

// Points a tenth of a unit apart, from an ant's tail to its jaws, as it's drawn.
pub fn points_of(body: Body) -> List<Vec2> {
  List.filled_by(21, k => body.at + body.facing * (F32(k - 10) / 10))
}

pub fn come_within(air: F32, these: [Vec2], those: [Vec2]) -> Bool {
  (these[0] - those[0]).length() <= air + 4
    and these.any(here => those.any(there => (here - there).length() <= air))
}

fn come_to(leaf: Leaf, air: F32, points: [Vec2]) -> Bool {
  for peg, from in leaf.rim {
    to = leaf.rim[(peg + 1) % leaf.rim.size]
    if points.any(at => distance_to_segment(at, from, to) <= air) { return true }
  }

  leaf.spot_at(points[0]) is not none
}

// Whether these bodies lead from one leaf to another, with no more than so much air at a time.
pub fn is_bridged(from: Leaf, to: Leaf, bodies: [Body], air: F32) -> Bool {
  leads(bodies, air, points => come_to(from, air, points), points => come_to(to, air, points))
}

// The same, from one point to another.
pub fn is_bridged_at(from: Vec2, to: Vec2, bodies: [Body], air: F32) -> Bool {
  leads(
    bodies,
    air,
    points => come_within(air, [from], points),
    points => come_within(air, [to], points),
  )
}

fn leads(
  bodies: [Body],
  air: F32,
  is_first: fn([Vec2]) -> Bool,
  is_last: fn([Vec2]) -> Bool,
) -> Bool {
  var left = bodies.map(points_of), reached = left.filter(points => is_first(points))
  while reached.pop() is some(last) {
    if is_last(last) { return true }
    left.retain(points => points != last and not reached.has(points))
    reached.append(left.filter(points => come_within(air, last, points)))
  }

  false
}

// The places on a leaf's edge where chains from another leaf end.
pub fn chain_ends(on: Leaf, from: Leaf, bodies: [Body], air: F32) -> List<Vec2> {
  var ends = List<Vec2>()
  for body in bodies {
    last = points_of(body)
    is_end = come_to(on, air, last)
      and leads(bodies, air, points => come_to(from, air, points), points => points == last)
    if is_end { ends.push(nearest_on_rim(on, body.at)) }
  }

  ends
}
