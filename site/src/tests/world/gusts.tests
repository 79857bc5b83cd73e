// A gust strips the turning leaves. Times are from the world's first step.
import shading { Vec2 }
import ../../canopy/canopy { Place }
import ../../rules/gap { LeafId }
import ../../town/seasons
import ../../units { ticks_in }
import ../../world { World }
import ../helpers/diorama { Diorama, left_leaf, right_leaf }
import ../helpers/worlds {
  ants_on, dab_leaf, drops_on, phase_of, pruned_at_150, rooms_on, run_until, streets_on,
}

fn blow_at(edit world: World, seconds: F64) {
  run_until(edit world, seconds)
  world.start_gust()
}

// Plays up to the step before this time.
fn run_to_eve_of(edit world: World, seconds: F64) { run_until(edit world, seconds - 0.02) }

fn ever_fallen(world: World) -> List<LeafId> {
  world.town.all_leaves().filter(leaf => world.town.ledger.lives.all[leaf].has_fallen)
}

fn stitches_on(world: World, leaf: LeafId) -> Int {
  world.town.ledger.gaps.filter(gap => gap.borders(leaf)).sum(gap => gap.stitches)
}

test "a wild leaf falls at the gust's height and grows back, and a second gust leaves its bud alone" {
  set_time_limit(2m)
  var world = pruned_at_150(54)
  blow_at(edit world, 160.0)
  run_until(edit world, 162.5)
  expect phase_of(world, 54) == :turning
  run_to_eve_of(edit world, 163.5)
  lost = copy world.town.ledger.silk.lost
  expect phase_of(world, 54) == :turning
  world.step()
  expect phase_of(world, 54) == :fallen and world.town.ledger.silk.lost == lost

  run_to_eve_of(edit world, 173.5)
  expect phase_of(world, 54) == :fallen
  for _ in 0..ticks_in(30) {
    if world.town.ticks == ticks_in(180) { world.start_gust() }
    world.step()
    expect phase_of(world, 54) == :bud
  }

  world.step()
  expect phase_of(world, 54) == :green and world.town.canopy.leaves[54].growth() == 1
}

test "a stripped leaf takes its streets, stitches, room and honeydew with it" {
  set_time_limit(2m)
  var world = pruned_at_150(33)
  blow_at(edit world, 160.0)
  run_to_eve_of(edit world, 163.5)
  expect (streets_on(world, 33), stitches_on(world, 33), rooms_on(world, 33)) == (2, 7, 1)
  expect world.town.honeydew.drops.any(drop => drop.place.leaf == 33 and not drop.is_dabbed)
  lost = copy world.town.ledger.silk.lost

  world.step()
  expect phase_of(world, 33) == :fallen and drops_on(world, 33) == 0
  expect (streets_on(world, 33), stitches_on(world, 33), rooms_on(world, 33)) == (0, 0, 0)
  expect world.town.ledger.silk.lost == lost + 7
}

test "six leaves fall in one step, and no seventh can be pruned until they've grown back" {
  set_time_limit(2m)
  var world = pruned_at_150(0)
  for leaf in [8, 24, 29, 45, 54] { expect world.prune(leaf) is none }
  blow_at(edit world, 160.0)
  run_to_eve_of(edit world, 163.5)
  expect ever_fallen(world).is_empty()
  world.step()
  expect ever_fallen(world) == [0, 8, 24, 29, 45, 54]

  run_until(edit world, 170.0)
  expect world.prune(52) == :too_many
  run_until(edit world, 205.0)
  expect world.prune(52) is none and ever_fallen(world) == [0, 8, 24, 29, 45, 54]
}

test "a leaf that's revived before the gust's height stays" {
  set_time_limit(2m)
  var world = pruned_at_150(54)
  blow_at(edit world, 160.0)
  run_until(edit world, 162.0)
  expect dab_leaf(edit world, 54)
  run_until(edit world, 170.0)
  expect phase_of(world, 54) == :green and ever_fallen(world).is_empty()
}

test "a leaf that turns after the height takes its usual time, though another gust is asked for" {
  set_time_limit(2m)
  var world = World(1, 1.6)
  blow_at(edit world, 160.0)
  run_until(edit world, 164.5)
  expect world.prune(54) is none
  blow_at(edit world, 165.0)
  run_until(edit world, 190.0)
  expect phase_of(world, 54) == :turning
  run_to_eve_of(edit world, 194.5)
  expect phase_of(world, 54) == :turning
  world.step()
  expect phase_of(world, 54) == :withered
}

// town/seasons.tests has the step at which that town is first whole.
test "the dawn's gust strips a pruned leaf, and nothing in a town that's left alone" {
  set_time_limit(3m)
  var alone = World(1, 1.6)
  run_until(edit alone, 270.0)
  var world = copy alone
  expect world.prune(54) is none
  run_to_eve_of(edit world, 283.5)
  expect phase_of(world, 54) == :turning
  world.step()
  expect ever_fallen(world) == [54]

  run_until(edit alone, 290.0)
  expect alone.town.ledger.lives.all.all(life => life.phase == :green)
}

test "a gust strips a leaf that has turned by itself" {
  set_time_limit(2m)
  var row = Diorama([right_leaf(), left_leaf(1)], [(0, 1)])
  row.finish_seam(0)
  seasons.note_street(edit row.town, 0)
  row.play(ticks_in(30))
  row.town.canopy.start_gust()
  row.play(209)
  expect row.town.ledger.lives.phase(1) == :turning
  row.play(1)
  expect row.town.ledger.lives.phase(1) == :fallen and row.town.ledger.silk.lost == 3
}

// ## Leaves that have ants

test "a busy leaf hangs on just until its last ant is across, and takes no honeydew meanwhile" {
  set_time_limit(2m)
  var world = pruned_at_150(43)
  blow_at(edit world, 160.0)
  run_until(edit world, 163.5)
  expect ants_on(world, 43).size > 20 and not dab_leaf(edit world, 43)
  while world.town.ledger.ants.any(ant => ant.leaf == 43 or ant.clings_to == 43) {
    expect phase_of(world, 43) == :withered and world.town.ticks < ticks_in(167)
    on_leaf = ants_on(world, 43)
    world.step()
    expect ants_on(world, 43).all(ant => on_leaf.has(ant))
  }

  world.step()
  expect ever_fallen(world) == [43]
  expect world.town.windfalls.map(its => its.life.stripped_after) == [some(809)]
}

// Leaf 1 has only just begun to turn, and a gust is about to peak. The nest is so far from it.
fn about_to_be_stripped(apart: F32, haulers: Int = 0) -> Diorama {
  var pair = Diorama([right_leaf(), left_leaf(apart)], [(0, 1)])
  pair.town.canopy.start_gust()
  pair.play(90)
  pair.add_team(0, 0, haulers)
  pair.play(119)
  expect pair.town.ledger.turn(1) is none
  pair
}

test "a team that hangs from a stripped leaf disbands, and climbs back before the fall" {
  var pair = about_to_be_stripped(5, haulers: 3)
  expect pair.town.ledger.gaps[0].way() == :chain
  pair.play(1)
  expect pair.town.sites[0].team is none and pair.town.ledger.lives.phase(1) == :withered
  while pair.town.ledger.lives.phase(1) != :fallen {
    expect pair.town.ticks < ticks_in(5)
    pair.play(1)
  }

  expect pair.workers.all(ant => ant.body.at.x > -0.5)
}

test "a stripped leaf whose ant has no way off never falls, and revives after a minute" {
  var pair = about_to_be_stripped(9)
  ant = pair.hatch(Place { leaf: 1, spot: Vec2.zero() }, :resting(0))
  for _ in 1..ticks_in(60) {
    if pair.town.ticks == ticks_in(20) { pair.town.canopy.start_gust() }
    pair.play(1)
    expect pair.town.ledger.lives.phase(1) == :withered and pair.leaf_of(ant) == 1
  }

  pair.play(1)
  expect pair.town.ledger.lives.phase(1) == :green and pair.workers[ant].is_free()
}
