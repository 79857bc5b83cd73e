// How nearly a team's bodies reach across their gap.
import shading { Vec2, saturate }
import ../canopy/leaf { Leaf }
import ../canopy/outline { step_from }
import ../rules/gap { ant_reach }

pub const ant_length: F32 = F32(ant_reach) / 100

// An ant's body, or a piece of a leaf's edge.
pub data Span { from: Vec2, to: Vec2 }

// The body of an ant that's drawn with its middle at a point.
pub fn Span.of_ant(at: Vec2, facing: Vec2) -> Span {
  Span { from: at - facing * (ant_length / 2), to: at + facing * (ant_length / 2) }
}

// A way along some bodies, from the `first` to the `last`. `air` is its longest open stretch.
pub data Chain { first: Span, last: Span, air: F32 }

// The chain with the least air, or none if there are no bodies. The two functions give the air
// between a body and each side of the gap.
pub fn best_chain(bodies: [Span], to_start: fn(Span) -> F32, to_end: fn(Span) -> F32) -> Chain? {
  // This is Dijkstra's algorithm, in which a way costs as much as its longest stretch.
  var left = bodies.map(body => Chain { first: body, last: body, air: to_start(body) })
  var best: Chain? = none
  loop {
    left.sort_with((a, b) => a.air > b.air)
    least = best?.air else F32.infinity()
    here = left.pop() else return best
    if here.air >= least { return best }

    whole = max(here.air, to_end(here.last))
    if whole < least { best = Chain { ..here, air: whole } }
    for edit other in left {
      air = max(here.air, air_between(here.last, other.last))
      if air < other.air { (other.first, other.air) = (here.first, air) }
    }
  }
}

pub fn Span.middle(self) -> Vec2 { @from.mix(@to, 0.5) }

// How far along it comes nearest to a point, from 0 to 1.
pub fn Span.nearest_to(self, point: Vec2) -> F32 {
  saturate((point - @from).dot(@to - @from) / max((@to - @from).length_squared(), 1e-6))
}

pub fn Span.air_to(self, point: Vec2) -> F32 {
  (point - @from.mix(@to, @nearest_to(point))).length()
}

pub fn Span.air_to_leaf(self, leaf: Leaf) -> F32 {
  if leaf.spot_at(@from) is not none { return 0 }
  var least = F32.infinity()
  for peg, from in leaf.rim {
    least = min(least, air_between(self, Span { from, to: leaf.rim[step_from(peg, 1)] }))
  }

  least
}

fn air_between(a: Span, b: Span) -> F32 {
  if a.straddles(b) and b.straddles(a) { return 0 }
  min(min(a.air_to(b.from), a.air_to(b.to)), min(b.air_to(a.from), b.air_to(a.to)))
}

// Whether its ends are on opposite sides of the line that another lies along.
fn Span.straddles(self, other: Span) -> Bool {
  line = other.to - other.from
  line.cross(@from - other.from) * line.cross(@to - other.from) < 0
}
