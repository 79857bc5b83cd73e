fn plain_leaf(center: Vec2 = vec2(30, 20)) -> Leaf { Leaf(center, 0, vec2(10, 5)) }

test "a place on a stretched leaf gives back its spot" {
  (x, y) = (each(-3..=3), each(-3..=3))
  var leaf = Leaf(vec2(30, 20), 2, vec2(10, 5))
  leaf.tug(7, vec2(-0.6, 0.2))
  spot = vec2(F32(x), F32(y)) * 0.22 + vec2(0.01, 0.02)
  found = leaf.spot_at(leaf.place(spot)) else panic("the place is off the leaf")
  expect (found - spot).length() < 0.001
}

test "there's no spot beyond the tip, or beside the leaf" {
  expect plain_leaf().spot_at(vec2(39.5, 20)) is not none
  expect plain_leaf().spot_at(vec2(40.5, 20)) is none
  expect plain_leaf().spot_at(vec2(30, 26)) is none
}

test "a tug near the tip turns the leaf, and the edge then springs back" {
  var leaf = plain_leaf()
  leaf.tug(3, vec2(0, 2))
  for _ in 0..180 { leaf.step() }
  expect leaf.center.y > 20.1 and leaf.angle > 0.01
  expect leaf.give.all(give => give.length() < 0.001)
}

test "leaves side by side press on each other only if they overlap" {
  expect plain_leaf().press_on(plain_leaf(vec2(30, 31)), 0) is none
  press = plain_leaf().press_on(plain_leaf(vec2(30, 28)), 0) else panic("they overlap")
  expect press.clear_by.y < -1
}
