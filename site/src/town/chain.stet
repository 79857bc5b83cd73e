// How nearly a team's bodies reach across their gap.
import shading { Vec2, clamp }
import ../rules/gap { ant_reach }

pub const ant_length: F32 = F32(ant_reach) / 100

// An ant's body as it's drawn, which runs half its length each way from `at`.
pub data Span { at: Vec2, facing: Vec2 }

// The longest stretch of air on the best way from one edge to the other along these bodies, or
// none if there are no bodies.
pub fn longest_air(from: Vec2, to: Vec2, bodies: [Span]) -> F32? {
  if bodies.is_empty() { return none }

  // This is Dijkstra's algorithm, in which a way costs as much as its longest stretch.
  var left = bodies.map(body => (body, body.air_to(from))), least = F32.infinity()
  loop {
    left.sort_with((a, b) => a.1 > b.1)
    (body, air) = left.pop() else return least
    if air >= least { return least }
    least = min(least, max(air, body.air_to(to)))
    for edit other in left { other.1 = min(other.1, max(air, air_between(body, other.0))) }
  }
}

fn air_between(a: Span, b: Span) -> F32 {
  if a.straddles(b) and b.straddles(a) { return 0 }
  min(min(a.air_to(b.jaws()), a.air_to(b.tail())), min(b.air_to(a.jaws()), b.air_to(a.tail())))
}

fn Span.jaws(self) -> Vec2 { @at + @facing * (ant_length / 2) }

fn Span.tail(self) -> Vec2 { @at - @facing * (ant_length / 2) }

fn Span.air_to(self, point: Vec2) -> F32 {
  along = clamp((point - @at).dot(@facing), -ant_length / 2, ant_length / 2)
  (point - @at - @facing * along).length()
}

// Whether its jaws and its tail are on opposite sides of the line that another lies along.
fn Span.straddles(self, other: Span) -> Bool {
  other.facing.cross(@jaws() - other.at) * other.facing.cross(@tail() - other.at) < 0
}
