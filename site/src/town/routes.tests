fn link(gap: GapId, first: LeafId, second: LeafId, cost: F32) -> Link {
  Link { gap, shores: Shores { first, second }, cost }
}

// Leaves 0 to 3 stand in a row, and leaf 4 is out on its own.
const row = [
  link(10, 0, 1, 5),
  link(11, 2, 1, 6),
  link(12, 2, 3, 7),
]

test "a route goes leaf by leaf, in either direction" {
  routes = Routes(5, row)
  expect routes.cost(0, 3) == 18 and routes.first_gap(0, 3) == 10
  expect routes.cost(3, 0) == 18 and routes.first_gap(3, 0) == 12
  expect routes.joins(4, 4) and not routes.joins(0, 4) and routes.first_gap(0, 4) is none
}

test "a shortcut takes the routes that it shortens, and no others" {
  routes = Routes(5, row[..] + [link(13, 0, 3, 8)])
  expect routes.first_gap(0, 3) == 13 and routes.cost(0, 3) == 8
  expect routes.first_gap(0, 2) == 10
}

test "routes lead off a closed leaf, and go round it" {
  routes = Routes(5, row[..] + [link(13, 0, 3, 30)], closed: [1])
  expect routes.first_gap(1, 3) == 11 and routes.first_gap(1, 0) == 10
  expect not routes.joins(0, 1) and not routes.joins(2, 1) and routes.cost(0, 2) == 37
}
