// The town reaches every leaf, however far out it lies.
import ./units { ticks_in }
import ./world { World, run_for, town_leaves }

test "honeydew on a leaf that the town has drawn away from gets it sewn" {
  set_time_limit(4m)
  var world = World(44, 1.6)
  run_for(edit world, 300)
  outlier = 29
  for _ in 0..4 {
    expect world.dab(world.town.canopy.leaves[outlier].center)
    run_for(edit world, 30)
  }

  expect town_leaves(world).has(outlier)
}
