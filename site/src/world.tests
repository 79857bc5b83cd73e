import ./units { ticks_in }

fn run_for(edit world: World, seconds: Int) {
  for _ in 0..ticks_in(seconds) { world.step() }
}

test "ants wander about their leaves" {
  var world = World(1, 1.6)
  before = world.workers.map(worker => worker.body.at)
  run_for(edit world, 1)
  for id, worker in world.workers {
    leaf = world.town.canopy.leaves[worker.body.leaf(world.town)]
    expect worker.body.at != before[id] and leaf.spot_at(worker.body.at) is not none
  }
}
