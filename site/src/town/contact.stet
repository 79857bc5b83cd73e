// Where two leaves touch, anywhere along their edges as they're drawn.
import shading { Vec2 }
import ../canopy/leaf { Leaf, Spot, spot_of_dot }
import ../canopy/outline { dots_per_peg, peg_count, step_from }
import ../rules/gap { touching_width }
import ../units { hundredths }
import ./chain { Span }

// Pegs that are farther apart than this have no contact between them. It allows for two drawn
// edges, each of which may stand out a quarter of a unit from the line between its pegs.
const margin: F32 = F32(touching_width) / 100 + 0.5

// A spot on a leaf, and where that is in the canopy just now.
pub data Foothold { spot: Spot, at: Vec2 }

// Where an ant steps off one leaf, and where it comes down on the other.
pub data Crossing { off: Foothold, on: Foothold }

pub fn Crossing.width(self) -> F32 { (@on.at - @off.at).length() }

pub fn Crossing.walk(self, start: Vec2, end: Vec2) -> F32 {
  (@off.at - start).length() + @width() + (end - @on.at).length()
}

// The places where one leaf touches another. `across` is a direction from the first to the second.
// Any gives the same contacts, but the better it is, the less of the edges there is to search.
pub fn find(from: Leaf, to: Leaf, across: Vec2) -> List<Crossing> {
  (reach, reach_back) = (farthest(from, across), farthest(to, -across))
  if reach + reach_back < -margin { return [] }

  near = edge_beyond(from, across, -reach_back - margin)
  far = edge_beyond(to, -across, -reach - margin)
  var found = List<Crossing>()
  for piece in near {
    on = foothold_by(to, far, piece.span.from) else continue
    found.push(Crossing { off: piece.foothold(0), on })
  }

  for piece in far {
    off = foothold_by(from, near, piece.span.from) else continue
    found.push(Crossing { off, on: piece.foothold(0) })
  }

  found
}

fn farthest(leaf: Leaf, course: Vec2) -> F32 {
  var most = -F32.infinity()
  for at in leaf.rim { most = max(most, at.dot(course)) }
  most
}

// The drawn edge from one dot to the next.
data Piece { dot: Int, span: Span }

fn Piece.foothold(self, along: F32) -> Foothold {
  Foothold { spot: spot_of_dot(F32(@dot) + along), at: @span.from.mix(@span.to, along) }
}

// The parts of a leaf's edge that reach at least so far along a course.
fn edge_beyond(leaf: Leaf, course: Vec2, least: F32) -> List<Piece> {
  var pieces = List<Piece>()
  for peg in 0..peg_count {
    if max(leaf.rim[peg].dot(course), leaf.rim[step_from(peg, 1)].dot(course)) < least { continue }
    for dot in peg * dots_per_peg..(peg + 1) * dots_per_peg {
      pieces.push(Piece { dot, span: Span { from: leaf.dot(dot), to: leaf.dot(dot + 1) } })
    }
  }

  pieces
}

// The place on a leaf that's under a point, or else the nearest on its edge if that's touching.
fn foothold_by(leaf: Leaf, edge: [Piece], at: Vec2) -> Foothold? {
  if leaf.spot_at(at) is some(spot) { return Foothold { spot, at } }
  var nearest: Piece? = none, least = F32.infinity()
  for piece in edge {
    air = piece.span.air_to(at)
    if air < least { (nearest, least) = (piece, air) }
  }

  if hundredths(least) > touching_width { return none }
  nearest.map(piece => piece.foothold(piece.span.nearest_to(at)))
}
