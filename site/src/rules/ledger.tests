// Leaves 0 and 1 have a gap of this width between them, and four ants stand on leaf 0.
// Leaf 2 is the nest.
fn two_leaves(width: Size) -> Ledger {
  var ledger = Ledger(1, Lives(3, 2))
  ledger.add_gap((0, 1), width)
  for _ in 0..4 { _ = ledger.hatch(0) }
  ledger
}

test "an ant crosses where two leaves touch, and not where they nearly do" {
  var ledger = two_leaves(51)
  expect not ledger.cross(0, 0, 51)
  ledger.measure(0, 50, 50)
  expect ledger.cross(0, 0, 50)
  expect ledger.ants.map(ant => ant.leaf) == [1, 0, 0, 0]
}

test "a contact away from the gate is a way across there, and nowhere else" {
  var ledger = two_leaves(500)
  ledger.measure(0, 500, 30)
  expect ledger.way_between(0, 1) == 0 and ledger.gaps[0].way_at_gate() is none
  expect not ledger.cross(0, 0, 500) and ledger.cross(0, 0, 30)
}

test "a chain is a bridge only while its bodies reach, however many ants have hold" {
  var ledger = two_leaves(401)
  expect ledger.take_hold(0, 0) and ledger.take_hold(1, 0) and ledger.take_hold(2, 0)
  expect not ledger.cross(3, 0, 401)
  ledger.measure_chain(0, 101)
  expect not ledger.cross(3, 0, 401)
  ledger.measure_chain(0, 100)
  expect ledger.cross(3, 0, 401)

  ledger.let_go(1)
  expect not ledger.cross(3, 0, 401)
}

test "an ant can't cross the chain that it's a part of" {
  var ledger = two_leaves(100)
  expect ledger.take_hold(0, 0)
  ledger.measure_chain(0, 0)
  expect not ledger.cross(0, 0, 100)
}

test "an ant can't use a gap between two other leaves" {
  var ledger = two_leaves(0)
  stranger = ledger.hatch(2)
  expect not ledger.cross(stranger, 0, 0) and not ledger.take_hold(stranger, 0)
}

fn feed_sips(edit ledger: Ledger, sips: Size) {
  for _ in 0..sips { ledger.store_sip() }
  ledger.feed(0)
}

test "a stitch needs touching edges, and takes one unit of the larva's silk" {
  var ledger = two_leaves(0)
  feed_sips(edit ledger, 2)
  expect not ledger.stitch(0, 0, 51)
  expect ledger.stitch(0, 0, 50) and ledger.silk.larvae == [1]
  expect ledger.stitch(0, 0, 0) and ledger.silk.larvae == [0]
  expect not ledger.stitch(0, 0, 0)
  expect ledger.gaps[0].stitches == 2
}

test "a seam is a way over until its last stitch snaps" {
  var ledger = two_leaves(0)
  feed_sips(edit ledger, 1)
  expect ledger.stitch(0, 0, 0)
  ledger.measure(0, 80, 80)
  expect ledger.cross(0, 0, 80)

  ledger.snap(0)
  expect not ledger.cross(0, 0, 80)
  expect ledger.silk.lost == 1
}

test "neither a larva nor the larder takes more than it has room for" {
  var ledger = two_leaves(0)
  feed_sips(edit ledger, 200)
  expect ledger.silk.larvae == [10] and ledger.silk.larder == 80
}

fn age_by(edit ledger: Ledger, leaf: LeafId, seconds: Int) {
  for _ in 0..seconds * 60 { ledger.age(leaf) }
}

fn wither(edit ledger: Ledger, leaf: LeafId) {
  expect ledger.turn(leaf) is none
  age_by(edit ledger, leaf, 30)
  expect ledger.lives.phase(leaf) == :withered
}

test "ants can step off a withered leaf, but not onto it, and can't work at its gaps" {
  var ledger = two_leaves(0)
  feed_sips(edit ledger, 2)
  wither(edit ledger, 0)
  expect ledger.way_between(0, 1) == 0 and ledger.way_between(1, 0) is none
  expect ledger.cross(0, 0, 0) and not ledger.cross(0, 0, 0)
  expect not ledger.take_hold(0, 0) and not ledger.take_hold(1, 0) and not ledger.stitch(0, 0, 0)
}

test "a withered leaf waits for an ant that's partway off it, or that hung from it" {
  var ledger = two_leaves(0)
  if each(true, false) {
    expect ledger.take_hold(0, 0)
    wither(edit ledger, 1)
    ledger.land(0)
    ledger.let_go(0)
  } else {
    expect ledger.cross(0, 0, 0)
    wither(edit ledger, 1)
    expect ledger.cross(0, 0, 0)
  }

  age_by(edit ledger, 1, 1)
  expect ledger.lives.phase(1) == :withered
  ledger.land(0)
  ledger.age(1)
  expect ledger.lives.phase(1) == :fallen
}

test "a fall loses that leaf's stitches, and no others" {
  var ledger = two_leaves(0)
  ledger.add_gap((0, 2), 0)
  ledger.add_gap((1, 2), 0)
  feed_sips(edit ledger, 6)
  for gap in [0, 0, 1, 2, 2, 2] { expect ledger.stitch(0, gap, 0) }
  wither(edit ledger, 1)
  ledger.age(1)
  expect ledger.gaps.map(gap => gap.stitches) == [0, 1, 0] and ledger.silk.lost == 5
}

test "a stripped leaf keeps its stitches until its last ant has come down on another" {
  var ledger = two_leaves(0)
  feed_sips(edit ledger, 1)
  expect ledger.stitch(0, 0, 0) and ledger.turn(0) is none and ledger.strip(0)
  for ant in 0..4 {
    expect ledger.cross(ant, 0, 0)
    ledger.age(0)
    expect ledger.lives.phase(0) == :withered and ledger.silk.lost == 0
    ledger.land(ant)
  }

  ledger.age(0)
  expect ledger.lives.phase(0) == :fallen and ledger.silk.lost == 1
}
