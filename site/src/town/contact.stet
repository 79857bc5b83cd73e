// Where two leaves touch, anywhere along their edges as they're drawn.
import shading { Vec2 }
import ../canopy/leaf { Leaf, Spot, spot_of_dot }
import ../canopy/outline { dots_per_peg, step_from }
import ../rules/gap { touching_width }
import ../units { hundredths }
import ./chain { Span }

// Pegs that are farther apart than this have no contact between them. It allows for two drawn
// edges, each of which may stand out a quarter of a unit from the line between its pegs.
const margin: F32 = F32(touching_width) / 100 + 0.5

// A spot on a leaf, and where that is in the canopy just now.
pub data Foothold { spot: Spot, at: Vec2 }

// Where an ant steps off one leaf, and where it comes down on the other.
pub data Crossing { off: Foothold, on: Foothold }

pub fn Crossing.width(self) -> F32 { (@on.at - @off.at).length() }

// A walk from a point on one leaf to a point on another.
pub data Trip { start: Vec2, end: Vec2 }

pub fn Trip.by(self, crossing: Crossing) -> F32 {
  (crossing.off.at - @start).length() + crossing.width() + (@end - crossing.on.at).length()
}

fn Trip.through(self, at: Vec2) -> F32 { (at - @start).length() + (@end - at).length() }

// The contact that makes a trip shortest, if any makes it shorter than `to_beat`. `across` is a
// direction from the first leaf to the second. Any will do, but a good one leaves less to search.
pub fn best(from: Leaf, to: Leaf, across: Vec2, trip: Trip, to_beat: F32) -> Crossing? {
  if (trip.end - trip.start).length() >= to_beat { return none }
  (near, far) = (Front(from, across), Front(to, -across))
  if near.reach + far.reach < -margin { return none }

  (near_edge, far_edge) = (far.edge_facing(from), near.edge_facing(to))
  var found: Crossing? = none, least = to_beat
  for piece in near_edge {
    at = piece.span.from
    if trip.through(at) >= least { continue }
    on = far.foothold_under(to, at) else foothold_beside(far_edge, at) else continue
    crossing = Crossing { off: piece.foothold(0), on }
    if trip.by(crossing) < least { (found, least) = (crossing, trip.by(crossing)) }
  }

  for piece in far_edge {
    at = piece.span.from
    if trip.through(at) >= least { continue }
    off = near.foothold_under(from, at) else foothold_beside(near_edge, at) else continue
    crossing = Crossing { off, on: piece.foothold(0) }
    if trip.by(crossing) < least { (found, least) = (crossing, trip.by(crossing)) }
  }

  found
}

// The spot on the ring of a leaf's pegs that's nearest to a point.
pub fn nearest_on_rim(leaf: Leaf, to: Vec2) -> Spot {
  var pegs: F32 = 0, least = F32.infinity()
  for peg, from in leaf.rim {
    span = Span { from, to: leaf.rim[step_from(peg, 1)] }
    if span.air_to(to) < least {
      (pegs, least) = (F32(peg) + span.nearest_to(to), span.air_to(to))
    }
  }

  spot_of_dot(pegs * F32(dots_per_peg))
}

// A straight line that all of a leaf's pegs are behind. It's as far along a `course` as they
// `reach`.
data Front { course: Vec2, reach: F32 }

fn Front.new(leaf: Leaf, course: Vec2) -> Front {
  var reach = -F32.infinity()
  for at in leaf.rim { reach = max(reach, at.dot(course)) }
  Front { course, reach }
}

fn Front.lead_of(self, at: Vec2) -> F32 { at.dot(@course) - @reach }

// The parts of another leaf's edge that come near enough to the line to be touching.
fn Front.edge_facing(self, other: Leaf) -> List<Piece> {
  var pieces = List<Piece>()
  for peg, at in other.rim {
    if min(@lead_of(at), @lead_of(other.rim[step_from(peg, 1)])) > margin { continue }
    for dot in peg * dots_per_peg..(peg + 1) * dots_per_peg {
      pieces.push(Piece { dot, span: Span { from: other.dot(dot), to: other.dot(dot + 1) } })
    }
  }

  pieces
}

// The place on its own leaf that a point lies over.
fn Front.foothold_under(self, leaf: Leaf, at: Vec2) -> Foothold? {
  if @lead_of(at) > 0 { return none }
  Foothold { spot: try leaf.spot_at(at), at }
}

// The drawn edge from one dot to the next.
data Piece { dot: Int, span: Span }

fn Piece.foothold(self, along: F32) -> Foothold {
  Foothold { spot: spot_of_dot(F32(@dot) + along), at: @span.from.mix(@span.to, along) }
}

// The place on an edge that's nearest to a point, if it's touching.
fn foothold_beside(edge: [Piece], at: Vec2) -> Foothold? {
  var nearest: Piece? = none, least = F32.infinity()
  for piece in edge {
    air = piece.span.air_to(at)
    if air < least { (nearest, least) = (piece, air) }
  }

  if hundredths(least) > touching_width { return none }
  nearest.map(piece => piece.foothold(piece.span.nearest_to(at)))
}
