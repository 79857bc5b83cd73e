import ../units { tick }

test "a leaf leaves its stalk smoothly, sinks all the way, and ends below any picture" {
  leaf = Leaf(vec2(5, -40), 0.7, vec2(10, 6))
  var falling = Windfall { id: each(0..60), leaf, glaze: 0 }
  for peg in leaf.rim { expect (falling.carry(peg) - peg).length() < 0.001 }

  while falling.seconds < flight_seconds {
    was = copy falling
    falling.seconds += tick
    expect falling.carry(leaf.center).y >= was.carry(leaf.center).y
    for peg in leaf.rim { expect (falling.carry(peg) - was.carry(peg)).length() < 0.8 }
  }

  // The widest canopy in a phone's window reaches 250 units down.
  expect leaf.rim.all(peg => falling.carry(peg).y > 270)
}

test "after a second, it's lower down and turned, and still near" {
  leaf = Leaf(Vec2.zero(), 0, vec2(10, 6))
  falling = Windfall { id: each(0..60), leaf, glaze: 0, seconds: 1 }
  (base, middle, tip) =
    (falling.carry(leaf.midrib(-1)), falling.carry(leaf.center), falling.carry(leaf.midrib(1)))
  expect 4 < middle.y < 7 and middle.length() < 10
  expect (tip - base).normalize_or_zero().dot(leaf.facing) < cos(0.5)
}

test "a stripped leaf leaves smoothly, only goes right and down, and is 20 units off in two seconds" {
  leaf = Leaf(vec2(5, -40), 0.7, vec2(10, 6))
  life = Life { phase: :turning }.stripped()
  var flying = Windfall { id: each(0..75), leaf, life, glaze: 0 }
  for peg in leaf.rim { expect (flying.carry(peg) - peg).length() < 0.001 }

  while flying.seconds < flight_seconds {
    was = copy flying
    flying.seconds += tick
    (from, to) = (was.carry(leaf.center), flying.carry(leaf.center))
    expect to.x > from.x and to.y >= from.y
    expect flying.seconds < 2 or to.x >= leaf.center.x + 20
    for peg in leaf.rim { expect (flying.carry(peg) - was.carry(peg)).length() < 1.5 }
  }

  expect leaf.rim.all(peg => flying.carry(peg).y > 270)
}
