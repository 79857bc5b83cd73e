// A pruned leaf's life, from turning to a new leaf. Times are from the world's first step.
import shading { Vec2 }
import ../../canopy/canopy { Place }
import ../../town/seasons
import ../../units { ticks_in }
import ../../world { World }
import ../helpers/diorama { Diorama, left_leaf, right_leaf }
import ../helpers/worlds {
  ants_on, dab_at, dab_leaf, drops_on, is_glazed_at, phase_of, pruned_at_150, rooms_on, run_until,
  streets_on,
}

test "a wild leaf with no ants falls as it withers, and takes no honeydew until it has grown back" {
  set_time_limit(2m)
  var world = pruned_at_150(54)
  expect ants_on(world, 54).is_empty() and streets_on(world, 54) == 0
  run_until(edit world, 179.9)
  (before, lost) = (copy world.town.canopy.leaves[54], copy world.town.ledger.silk.lost)
  expect phase_of(world, 54) == :turning
  run_until(edit world, 180.1)
  expect phase_of(world, 54) == :fallen and world.town.ledger.silk.lost == lost

  run_until(edit world, 185.0)
  drops = copy world.town.honeydew.drops
  expect not dab_at(edit world, before.center) and world.town.honeydew.drops == drops
  run_until(edit world, 189.9)
  expect phase_of(world, 54) == :fallen
  run_until(edit world, 190.1)
  expect phase_of(world, 54) == :bud
  run_until(edit world, 210.0)
  expect not dab_leaf(edit world, 54) and drops_on(world, 54) == 0

  run_until(edit world, 221.0)
  expect dab_at(edit world, before.center) and drops_on(world, 54) == 1
  expect phase_of(world, 54) == :green and world.town.canopy.leaves[54].size == before.size
}

test "a busy leaf falls once its last ant is across, costs just its own stitches, and is sewn again" {
  set_time_limit(2m)
  var world = pruned_at_150(43)
  expect (streets_on(world, 43), rooms_on(world, 43), ants_on(world, 43).size) == (5, 4, 24)
  run_until(edit world, 180.0)
  expect phase_of(world, 43) == :withered and not ants_on(world, 43).is_empty()
  hole = world.town.canopy.leaves[43].center
  while phase_of(world, 43) == :withered {
    (ledger, on_leaf) = (copy world.town.ledger, ants_on(world, 43))
    world.step()
    expect ants_on(world, 43).all(ant => on_leaf.has(ant))
    expect world.town.ledger.ants.size >= ledger.ants.size
    if phase_of(world, 43) != :fallen { continue }

    stitches = ledger.gaps.filter(gap => gap.borders(43)).sum(gap => gap.stitches)
    expect on_leaf.is_empty() and stitches >= 15
    expect world.town.ledger.silk.lost == ledger.silk.lost + stitches
  }

  expect phase_of(world, 43) == :fallen and world.town.ticks < ticks_in(240)
  expect streets_on(world, 43) == 0 and rooms_on(world, 43) == 0

  grown_at = world.town.ticks + ticks_in(40)
  while streets_on(world, 43) == 0 {
    expect world.town.ticks < grown_at + ticks_in(180) and not is_glazed_at(world, hole)
    expect world.town.rooms.glaze[43] == 0
    world.step()
  }

  while rooms_on(world, 43) == 0 {
    expect world.town.ticks < grown_at + ticks_in(180)
    world.step()
  }
}

test "the viewer's honeydew revives a turning leaf" {
  set_time_limit(2m)
  var world = pruned_at_150(43)
  run_until(edit world, 170.0)
  expect dab_leaf(edit world, 43) and phase_of(world, 43) == :green
  expect world.town.honeydew.drops.any(drop => drop.is_dabbed and drop.place.leaf == 43)
  run_until(edit world, 240.0)
  expect phase_of(world, 43) == :green
    and streets_on(world, 43) >= 5
    and ants_on(world, 43).size > 0
}

test "a dab that comes after the leaf has withered leaves no drop, and revives nothing" {
  set_time_limit(2m)
  var world = pruned_at_150(43)
  run_until(edit world, 180.6)
  expect not dab_leaf(edit world, 43)
  expect phase_of(world, 43) == :withered and drops_on(world, 43) == 0
}

test "honeydew that's wild, or was there already, revives nothing, and dries as the leaf withers" {
  var world = World(1, 1.6)
  far = world.town.canopy.leaves_around(Vec2.zero()).last() else panic("there are leaves")
  expect dab_leaf(edit world, far) and world.prune(far) is none
  run_until(edit world, 29.9)
  expect phase_of(world, far) == :turning and drops_on(world, far) == 1
  run_until(edit world, 30.0)
  expect phase_of(world, far) == :withered and drops_on(world, far) == 0

  // With only two leaves, all the wild honeydew drips on the one that isn't the nest.
  var pair = Diorama([right_leaf(), left_leaf(3)], [(0, 1)])
  expect pair.town.ledger.turn(1) is none
  pair.play(ticks_in(29))
  expect pair.town.honeydew.drops.size == 3 and pair.town.ledger.lives.phase(1) == :turning
}

// Leaf 1 is about to wither. The nest is so far from it.
fn about_to_wither(apart: F32) -> Diorama {
  var pair = Diorama([right_leaf(), left_leaf(apart)], [(0, 1)])
  expect pair.town.ledger.turn(1) is none
  pair.play(ticks_in(30) - 1)
  pair
}

test "an ant with no way off stays on its leaf and starts no team, until the leaf revives" {
  var pair = about_to_wither(3)
  ant = pair.hatch(pair.edge(0, 1), each(:resting(0), :scouting(0)))
  for _ in 0..ticks_in(60) {
    pair.play(1)
    expect pair.town.ledger.lives.phase(1) == :withered and pair.town.honeydew.drops.is_empty()
    expect pair.leaf_of(ant) == 1 and not pair.workers[ant].is_free()
    expect pair.town.sites[0].team is none
  }

  pair.play(1)
  expect pair.town.ledger.lives.phase(1) == :green and pair.workers[ant].is_free()
}

test "a laden ant leaves by a contact, a stitch or a street, and the leaf falls as it comes down" {
  (apart, sewn): (F32, List<Int>) = each((0.3, []), (1, [0]), (1, [-1, 0, 1]))
  var pair = about_to_wither(apart)
  if not sewn.is_empty() { pair.add_seam(0, sewn) }
  ant = pair.hatch(Place { leaf: 1, spot: Vec2.zero() }, :drinking(9))
  pair.workers[ant].is_laden = true
  while pair.town.ledger.lives.phase(1) != :fallen {
    expect pair.town.ticks < ticks_in(33)
    pair.play(1)
  }

  nest = pair.town.canopy.leaves[0]
  expect (pair.at(ant) - nest.rim[nest.nearest_peg(pair.at(ant))]).length() < 1
  expect pair.leaf_of(ant) == 0 and pair.workers[ant].is_laden
}

test "a team that hangs from a leaf as it withers disbands, and climbs back before the fall" {
  var pair = Diorama([right_leaf(), left_leaf(5)], [(0, 1)])
  expect pair.town.ledger.turn(1) is none
  pair.play(ticks_in(28))
  pair.add_team(0, 0, 3)
  pair.play(ticks_in(2) - 1)
  expect pair.town.ledger.gaps[0].way() == :chain
  pair.play(10)
  expect pair.town.sites[0].team is none and pair.town.ledger.lives.phase(1) == :withered
  while pair.town.ledger.lives.phase(1) != :fallen { pair.play(1) }
  expect pair.town.ticks < ticks_in(31) and pair.workers.all(ant => ant.body.at.x > -0.5)
}

// By then, streets run all the way round the leaf.
test "a ring of streets round a fallen leaf is no room until the new leaf has a street" {
  set_time_limit(2m)
  var world = World(1, 1.6)
  run_until(edit world, 330.0)
  expect world.prune(43) is none
  hole = world.town.canopy.leaves[43].center
  while phase_of(world, 43) != :fallen { world.step() }

  var unmindful = copy world.town.rooms
  unmindful.survey(world.town.canopy, world.town.sites, [])
  expect unmindful.all.size == world.town.rooms.all.size + 1
  while streets_on(world, 43) == 0 {
    expect not is_glazed_at(world, hole) and world.town.ticks < ticks_in(600)
    world.step()
  }

  expect seasons.holes(world.town).is_empty()
}
