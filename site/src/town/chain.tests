import shading { vec2 }

fn lying_at(x: F32, y: F32 = 0) -> Span { Span { at: vec2(x, y), facing: vec2(1, 0) } }

fn sideways_at(x: F32) -> Span { Span { at: vec2(x, 0), facing: vec2(0, 1) } }

// The gap runs along the x axis, from 0 to 6.
fn air(bodies: [Span]) -> F32? { longest_air(vec2(0, 0), vec2(6, 0), bodies) }

test "air is found at either end of a chain, and between two of its ants" {
  expect air([lying_at(1), lying_at(3), lying_at(5)]) == 0
  expect air([lying_at(2.5), lying_at(4), lying_at(5)]) == 1.5
  expect air([lying_at(1), lying_at(2), lying_at(3.5)]) == 1.5
  expect air([lying_at(5), lying_at(1), lying_at(1.5)]) == 1.5
}

test "short stretches of air don't add up" { expect air([lying_at(1.5), lying_at(4.25)]) == 0.75 }

test "an ant that's off to one side, or turned sideways, doesn't fill its place" {
  expect air([lying_at(1), lying_at(3, y: 1.5), lying_at(5)]) == 1.5
  expect air([lying_at(1), lying_at(3), sideways_at(4.25)]) == 1.75
}

test "there's no air between ants that lie across each other" {
  slanting = Span { at: vec2(3, 0), facing: vec2(0.6, 0.8) }
  expect (longest_air(vec2(2, 0), slanting.jaws(), [lying_at(3), slanting]) else 9) < 0.001
}

expect air([]) is none
