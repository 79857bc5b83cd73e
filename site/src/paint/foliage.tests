import ../canopy/leaf { Leaf }

test "a stripped leaf has the colors that it had, while it waits for its ants and as it flies" {
  turning = Life { phase: :turning, elapsed: each(0, 300, 810, 1650, 1799) }
  waiting = turning.stripped().next(false)
  leaf = Leaf(vec2(5, -40), 0.7, vec2(10, 6))
  green = Blade { id: 3, center: leaf.center, size: leaf.size, glaze: 0.5 }
  before = look_of(green, turning)
  expect look_of(green, waiting) == before

  for seconds in [F32(0), 0.1, 2] {
    flying = blade_in_flight(Windfall { id: 3, leaf, life: waiting, glaze: 0.5, seconds })
    expect Blade { ..flying, center: before.center, freedom: 0 } == before
  }
}
