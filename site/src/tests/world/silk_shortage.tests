// A colony that runs out of silk has to go for more, wherever the viewer puts honeydew.
import shading { Vec2 }
import ../../stage/stage { head_start_seconds }
import ../../world { World, spoil_silk }
import ../helpers/worlds { dab_leaf, run_for }

fn dab_farthest_leaf(edit world: World, times: Int) {
  leaf = world.town.canopy.leaves_around(Vec2.zero()).last() else panic("there are leaves")
  for _ in 0..times { expect dab_leaf(edit world, leaf) }
}

test "five taps on a far leaf don't leave the colony without silk" {
  set_time_limit(120s)
  var world = World(64, 1.6)
  run_for(edit world, head_start_seconds)
  dab_farthest_leaf(edit world, 5)
  run_for(edit world, 100)
  before = copy world.town.ledger.silk
  run_for(edit world, 30)
  after = world.town.ledger.silk
  expect after.sewn + after.lost >= before.sewn + before.lost + 10
}

test "a colony that has lost all its silk gathers two dozen units in 45 seconds" {
  set_time_limit(120s)
  seed = each(0..8)
  var world = World(seed, [F32(1.6), 0.5, 2.2, 1][seed % 4])
  run_for(edit world, 40)
  (far_taps, stray_taps) = each((0, 0), (5, 0), (0, 8))
  dab_farthest_leaf(edit world, far_taps)
  for _ in 0..stray_taps { world.dab_somewhere() }

  spoil_silk(edit world)
  gathered = copy world.town.ledger.silk.gathered
  run_for(edit world, 45)
  expect world.town.ledger.silk.gathered >= gathered + 24
}
