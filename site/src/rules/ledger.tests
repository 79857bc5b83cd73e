// Leaves 0 and 1 have a gap of this width between them, and four ants stand on leaf 0.
fn two_leaves(width: Size) -> Ledger {
  var ledger = Ledger()
  ledger.add_gap((0, 1), width)
  for _ in 0..4 { _ = ledger.hatch(0) }
  ledger
}

test "an ant crosses where two leaves touch, and not where they nearly do" {
  var ledger = two_leaves(51)
  expect not ledger.cross(0, 0)
  ledger.measure(0, 50)
  expect ledger.cross(0, 0)
  expect ledger.ants.map(ant => ant.leaf) == [1, 0, 0, 0]
}

test "a chain is a bridge only while it's long enough" {
  var ledger = two_leaves(401)
  expect ledger.take_hold(0, 0) and ledger.take_hold(1, 0)
  expect not ledger.cross(3, 0)
  expect ledger.take_hold(2, 0)
  expect ledger.cross(3, 0)

  ledger.let_go(1)
  expect not ledger.cross(3, 0)
}

test "an ant can't cross the chain that it's a part of" {
  var ledger = two_leaves(100)
  expect ledger.take_hold(0, 0)
  expect not ledger.cross(0, 0)
}

test "an ant can't use a gap between two other leaves" {
  var ledger = two_leaves(0)
  stranger = ledger.hatch(2)
  expect not ledger.cross(stranger, 0) and not ledger.take_hold(stranger, 0)
}
