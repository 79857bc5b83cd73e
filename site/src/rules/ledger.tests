// Leaves 0 and 1 have a gap of this width between them, and four ants stand on leaf 0.
fn two_leaves(width: Size) -> Ledger {
  var ledger = Ledger(1)
  ledger.add_gap((0, 1), width)
  for _ in 0..4 { _ = ledger.hatch(0) }
  ledger
}

test "an ant crosses where two leaves touch, and not where they nearly do" {
  var ledger = two_leaves(51)
  expect not ledger.cross(0, 0, 51)
  ledger.measure(0, 50, 50)
  expect ledger.cross(0, 0, 50)
  expect ledger.ants.map(ant => ant.leaf) == [1, 0, 0, 0]
}

test "a contact away from the gate is a way across there, and nowhere else" {
  var ledger = two_leaves(500)
  ledger.measure(0, 500, 30)
  expect ledger.way_between(0, 1) == 0 and ledger.gaps[0].way_at_gate() is none
  expect not ledger.cross(0, 0, 500) and ledger.cross(0, 0, 30)
}

test "a chain is a bridge only while its bodies reach, however many ants have hold" {
  var ledger = two_leaves(401)
  expect ledger.take_hold(0, 0) and ledger.take_hold(1, 0) and ledger.take_hold(2, 0)
  expect not ledger.cross(3, 0, 401)
  ledger.measure_chain(0, 101)
  expect not ledger.cross(3, 0, 401)
  ledger.measure_chain(0, 100)
  expect ledger.cross(3, 0, 401)

  ledger.let_go(1)
  expect not ledger.cross(3, 0, 401)
}

test "an ant can't cross the chain that it's a part of" {
  var ledger = two_leaves(100)
  expect ledger.take_hold(0, 0)
  ledger.measure_chain(0, 0)
  expect not ledger.cross(0, 0, 100)
}

test "an ant can't use a gap between two other leaves" {
  var ledger = two_leaves(0)
  stranger = ledger.hatch(2)
  expect not ledger.cross(stranger, 0, 0) and not ledger.take_hold(stranger, 0)
}

fn feed_sips(edit ledger: Ledger, sips: Size) {
  for _ in 0..sips { ledger.store_sip() }
  ledger.feed(0)
}

test "a stitch needs touching edges, and takes one unit of the larva's silk" {
  var ledger = two_leaves(0)
  feed_sips(edit ledger, 2)
  expect not ledger.stitch(0, 0, 51)
  expect ledger.stitch(0, 0, 50) and ledger.silk.larvae == [1]
  expect ledger.stitch(0, 0, 0) and ledger.silk.larvae == [0]
  expect not ledger.stitch(0, 0, 0)
  expect ledger.gaps[0].stitches == 2
}

test "a seam is a way over until its last stitch snaps" {
  var ledger = two_leaves(0)
  feed_sips(edit ledger, 1)
  expect ledger.stitch(0, 0, 0)
  ledger.measure(0, 80, 80)
  expect ledger.cross(0, 0, 80)

  ledger.snap(0)
  expect not ledger.cross(0, 0, 80)
  expect ledger.silk.lost == 1
}

test "neither a larva nor the larder takes more than it has room for" {
  var ledger = two_leaves(0)
  feed_sips(edit ledger, 200)
  expect ledger.silk.larvae == [10] and ledger.silk.larder == 80
}
