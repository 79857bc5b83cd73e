import ./units { ticks_in }

fn run_for(edit world: World, seconds: Int) {
  for _ in 0..ticks_in(seconds) { world.step() }
}

test "ants wander about their leaves" {
  var world = World(1, 1.6)
  before = world.workers.map(worker => worker.body.at)
  for _ in 0..20 { world.step() }
  for id, worker in world.workers {
    leaf = world.town.canopy.leaves[worker.body.leaf(world.town)]
    expect worker.body.at != before[id] and leaf.spot_at(worker.body.at) is not none
  }
}

test "left to themselves, ants gather into teams and cross by the chains" {
  var world = World(1, 1.6)
  before = world.town.ledger.ants.map(ant => ant.leaf)
  run_for(edit world, 30)
  expect world.town.ledger.gaps.any(gap => gap.haulers >= 6)
  expect world.town.ledger.ants.map(ant => ant.leaf) != before
}

test "nurses sew what the teams hold, and the colony spreads along the seams" {
  var world = World(1, 1.6)
  run_for(edit world, 60)
  expect world.town.sites.count(site => site.seam.is_finished()) >= 5
  expect Set.of(world.town.ledger.ants.map(ant => ant.leaf)).size > first_leaves
}
