// Rule 2: when a chain is a way across. The team's home is on the right, and its chain reaches to
// the left.
import shading { Vec2, vec2 }
import ../../canopy/canopy { Place }
import ../../canopy/leaf { Leaf }
import ../../rules/gap { LeafId }
import ../../town/works
import ../helpers/diorama { Diorama, leaf_size, left_leaf, team_at_gap }

const home = 0
const far = 1

// How far from its own leaf the team's bodies reach.
fn reach(scene: Diorama) -> F32 {
  var farthest: F32 = 0
  for worker in scene.workers {
    if worker.job is :hauling(_) { farthest = max(farthest, 1 - worker.body.at.x) }
  }

  farthest
}

test "nobody steps off when a gap is flung open beyond its chain, however large the team is" {
  var scene = team_at_gap(5.8, 9)
  scene.play(90)
  expect 5.5 < reach(scene) < 6.5

  scene.pins[far] = left_leaf(17.5)
  from = each(LeafId(home), far)
  forager = scene.add_forager(scene.edge(0, from))
  scene.play(30)
  expect scene.leaf_of(forager) == from
}

test "nobody steps off while a chain is still climbing out" {
  var scene = team_at_gap(5, 3)
  while reach(scene) < 2.8 { scene.play(1) }

  from = each(LeafId(home), far)
  forager = scene.add_forager(scene.edge(0, from))
  scene.play(1)
  expect reach(scene) < 3.1 and scene.leaf_of(forager) == from
}

test "a chain that lies from edge to edge is crossed in either direction" {
  var scene = team_at_gap(5, 3)
  scene.play(60)
  from = each(LeafId(home), far)
  forager = scene.add_forager(scene.edge(0, from))
  scene.play(1)
  expect scene.leaf_of(forager) == 1 - from
}

test "an ant that's halfway along a chain when the team lets go still gets over" {
  var scene = team_at_gap(5, 3)
  scene.play(60)
  forager = scene.add_forager(scene.edge(0, home))
  while scene.at(forager).x > -2.5 { scene.play(1) }

  works.disband(edit scene.town, 0, 30)
  scene.play(30)
  expect scene.town.ledger.gaps[0].way() is none
  expect scene.leaf_of(forager) == far and scene.pins[far].spot_at(scene.at(forager)) is not none
}

test "a chain that's an ant short is a way only if it leaves no more than a unit of air" {
  (width, ends_on) = each((F32(5.1), LeafId(far)), (F32(5.4), LeafId(home)))
  var scene = team_at_gap(width, 2)
  scene.play(60)
  expect 4.1 < reach(scene) < 4.3

  forager = scene.add_forager(scene.edge(0, home))
  scene.play(1)
  expect scene.leaf_of(forager) == ends_on
}

test "a chain that meets the far leaf at another place than it set out for is crossed there" {
  var scene = team_at_gap(4, 2)
  scene.play(60)

  // The far leaf swings right round, so that its tip is where its base was.
  scene.pins[far] = Leaf(vec2(-4 - leaf_size.x, 0), 0, leaf_size)
  from = each(LeafId(home), far)
  forager = scene.add_forager(Place { leaf: from, spot: Vec2.zero() })
  for _ in 0..180 {
    if scene.leaf_of(forager) == from { scene.play(1) }
  }

  expect scene.leaf_of(forager) == 1 - from and -4.5 < scene.at(forager).x < 0.5
}
