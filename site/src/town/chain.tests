import shading { vec2 }

fn lying_at(x: F32, y: F32 = 0) -> Span { Span.of_ant(vec2(x, y), vec2(1, 0)) }

fn sideways_at(x: F32) -> Span { Span.of_ant(vec2(x, 0), vec2(0, 1)) }

// The gap runs along the x axis, from 0 to 6.
fn air(bodies: [Span]) -> F32? {
  best_chain(bodies, body => body.air_to(vec2(0, 0)), body => body.air_to(vec2(6, 0)))?.air
}

test "air is found at either end of a chain, and between two of its ants" {
  expect air([lying_at(1), lying_at(3), lying_at(5)]) == 0
  expect air([lying_at(2.5), lying_at(4), lying_at(5)]) == 1.5
  expect air([lying_at(1), lying_at(2), lying_at(3.5)]) == 1.5
  expect air([lying_at(5), lying_at(1), lying_at(1.5)]) == 1.5
}

test "short stretches of air don't add up" { expect air([lying_at(1.5), lying_at(4.25)]) == 0.75 }

test "an ant that's off to one side, or turned sideways, doesn't fill its place" {
  expect air([lying_at(1), lying_at(3, y: 1.5), lying_at(5)]) == 1.5
  expect air([lying_at(1), lying_at(3), sideways_at(4.25)]) == 1.75
}

test "there's no air between ants that lie across each other" {
  expect air_between(lying_at(3), sideways_at(3)) == 0
}

test "a chain's ends are the ants at the two edges, and not those behind them" {
  (left, right) = (Leaf(vec2(-10, 0), 0, vec2(10, 5)), Leaf(vec2(15, 0), 0, vec2(10, 5)))
  bodies = [-3.5, -1.5, 0.5, 2.5, 4.5, 6.5, 8.5].map(x => lying_at(F32(x)))
  chain = best_chain(
    each(bodies, bodies.reversed()),
    body => body.air_to_leaf(left),
    body => body.air_to_leaf(right),
  )
  expect chain == Chain { first: lying_at(0.5), last: lying_at(4.5), air: 0 }
}

expect air([]) is none
