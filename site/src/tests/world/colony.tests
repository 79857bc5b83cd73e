// What the colony does as a whole: how it spreads, forages and grows, and what tears its town.
import shading { vec2 }
import ../../tally { Tally }
import ../../units { day_seconds }
import ../../world { World }
import ../helpers/worlds { dab_leaf, run_for, run_until }

test "ants wander about their leaves" {
  var world = World(1, 1.6)
  before = world.workers.map(worker => worker.body.at)
  for _ in 0..20 { world.step() }
  for id, worker in world.workers {
    leaf = world.town.canopy.leaves[worker.body.leaf(world.town)]
    expect worker.body.at != before[id] and leaf.spot_at(worker.body.at) is not none
  }
}

test "left to themselves, ants gather into teams and cross by the chains" {
  var world = World(1, 1.6)
  before = world.town.ledger.ants.map(ant => ant.leaf)
  run_for(edit world, 30)
  expect world.town.ledger.gaps.any(gap => gap.haulers >= 6)
  expect world.town.ledger.ants.map(ant => ant.leaf) != before
}

fn leaves_with_ants(world: World) -> Int {
  Set.of(world.town.ledger.ants.map(ant => ant.leaf)).size
}

test "nurses sew what the teams hold, and the colony spreads along the seams" {
  var world = World(1, 1.6)
  first_leaves = leaves_with_ants(world)
  run_for(edit world, 60)
  expect world.town.sites.count(site => site.seam.is_finished()) >= 5
  expect leaves_with_ants(world) > first_leaves
}

test "the ants build out to honeydew, on whichever side it's dabbed" {
  var west = World(1, 1.6), east = World(1, 1.6)
  (left, right) = (leaf_at(west, -50), leaf_at(east, 50))
  for _ in 0..4 {
    expect dab_leaf(edit west, left)
    expect dab_leaf(edit east, right)
    run_for(edit west, 20)
    run_for(edit east, 20)
  }

  expect reaches(west, left) and not reaches(west, right)
  expect reaches(east, right) and not reaches(east, left)
}

fn leaf_at(world: World, x: F32) -> Size { world.town.canopy.leaves_around(vec2(x, 15))[0] }

fn reaches(world: World, leaf: Size) -> Bool { world.town.routes.joins(world.town.nest(), leaf) }

test "the colony builds rooms, and grows to fill them" {
  var world = World(1, 1.6)
  first_workers = copy world.workers.size
  run_for(edit world, 120)
  expect world.town.rooms.all.size >= 3
  expect first_workers + 10 <= world.workers.size <= first_workers + world.town.rooms.all.size * 5
}

test "the colony stops growing at 272 ants, however many more rooms it builds" {
  set_time_limit(4m)
  var world = World(1, 1.6)
  run_until(edit world, 300.0)
  expect Tally.of(world).ants == 271
  for (seconds, rooms) in [(360.0, 47), (1140.0, 60)] {
    run_until(edit world, seconds)
    expect Tally.of(world).ants == 272 and Tally.of(world).rooms == rooms
  }
}

// A twig hardly moves near its root, so this waits for the town to reach the outer leaves.
test "bending a twig hard tears the seams that hold it, and the ants then sew more" {
  var world = World(1, 1.6)
  run_for(edit world, 240)
  before = copy world.town.ledger.silk

  tip = world.town.canopy.twigs[2].point(1)
  world.bend(2, tip, tip + vec2(40, 0))
  run_for(edit world, 3)
  torn = copy world.town.ledger.silk
  expect torn.lost >= before.lost + 5

  world.release(2)
  run_for(edit world, 40)
  expect world.town.ledger.silk.sewn > torn.sewn + 10
}

test "no team draws a mob" {
  var world = World(1, 1.6)
  for _ in 0..240 {
    run_for(edit world, 1)
    expect world.town.ledger.gaps.all(gap => gap.haulers < 45)
  }
}

test "the gust at dawn tears a part of the town, and leaves most of it standing" {
  var world = World(1, 1.6)
  run_for(edit world, day_seconds - 20)
  before = copy world.town.ledger.silk
  run_for(edit world, 8)
  expect 10 <= world.town.ledger.silk.lost - before.lost <= before.sewn / 3
}

test "a new seam draws traffic away from the long way round" {
  var world = World(1, 1.6)
  var shortcuts_taken = 0
  for _ in 0..30 {
    before = copy world.town
    run_for(edit world, 8)
    for id, site in world.town.sites {
      (a, b) = (site.shores.first, site.shores.second)
      was_a_detour = before.routes.joins(a, b) and before.ledger.gaps[id].way() is none
      if was_a_detour and world.town.routes.first_gap(a, b) == id and site.traffic > 3 {
        shortcuts_taken += 1
      }
    }
  }

  expect shortcuts_taken >= 5
}

test "bending a twig gently brings leaves into contact" {
  var world = World(1, 1.6)
  tip = world.town.canopy.twigs[2].point(1)
  expect world.town.ledger.gaps.all(gap => gap.way() is none)
  world.bend(2, tip, tip + vec2(9, 0))
  run_for(edit world, 2)
  expect world.town.ledger.gaps.any(gap => gap.haulers == 0 and gap.way() == :contact)
}

// Almost any change to how the world plays will change these figures.
test "a town that's pruned, bent, blown and dabbed plays out as it always has" {
  set_time_limit(4m)
  var world = World(2, 0.5)
  run_until(edit world, 200.0)
  for leaf in [30, 31] { expect world.prune(leaf) is none }
  tip = world.town.canopy.twigs[2].point(1)
  world.bend(2, tip, tip + vec2(40, 0))

  run_until(edit world, 210.0)
  world.release(2)
  world.start_gust()
  world.dab_somewhere()

  run_until(edit world, 900.0)
  (tally, silk) = (Tally.of(world), world.town.ledger.silk)
  expect (tally.ants, tally.streets, tally.rooms) == (272, 86, 33)
  expect (silk.gathered, silk.sewn, silk.lost) == (869, 334, 358)
}
