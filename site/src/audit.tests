// The proofs cover the ledger, which believes the widths that it's told. These tests play whole
// worlds roughly, and check each step against the leaves' real edges and the ants' real jobs.
import random { Rng }
import shading { direction }
import ./rules/gap { GapId, LeafId }
import ./town/town { Town }
import ./units { random_between, ticks_in }
import ./world { World }

// What has to be remembered from before a step.
data Before {
  leaves: List<LeafId>,
  haulers: List<Int>,
  sewn: List<List<Bool>>,
  places: List<shading.Vec2>,
}

fn remember(world: World) -> Before {
  Before {
    leaves: world.town.ledger.ants.map(ant => ant.leaf),
    haulers: haulers_by_gap(world),
    sewn: world.town.sites.map(site => site.seam.stitches.map(stitch => stitch.is_sewn)),
    places: world.workers.map(worker => worker.body.at),
  }
}

fn haulers_by_gap(world: World) -> List<Int> {
  var counts = List.filled(world.town.sites.size, 0)
  for worker in world.workers {
    if worker.job is :hauling(gap) { counts[gap] += 1 }
  }

  counts
}

fn least_distance(town: Town, a: LeafId, b: LeafId) -> F32 {
  var least = F32.infinity()
  for here in town.canopy.leaves[a].rim {
    for there in town.canopy.leaves[b].rim { least = min(least, (here - there).length()) }
  }

  least
}

// Returns how many ants crossed.
fn check_crossings(before: Before, world: World) -> Int {
  var crossings = 0
  for ant, from in before.leaves {
    to = world.town.ledger.ants[ant].leaf
    if to == from { continue }
    gap = world.town.canopy.neighbors.find((min(from, to), max(from, to))) else panic("it flew")
    distance = least_distance(world.town, from, to)
    chain = max(before.haulers[gap], haulers_by_gap(world)[gap])
    expect distance <= 0.5 or F32(chain) * 2 >= distance or world.town.sites[gap].seam.is_begun()
    crossings += 1
  }

  crossings
}

// Returns how many stitches were sewn.
fn check_stitches(before: Before, world: World) -> Int {
  var count = 0
  for gap, site in world.town.sites {
    sewn = site.seam.stitches.count(stitch => stitch.is_sewn)
    expect world.town.ledger.gaps[gap].stitches == sewn
    expect world.town.ledger.gaps[gap].haulers == (site.team?.crew.size else 0)
    for index, stitch in site.seam.stitches {
      if not stitch.is_sewn or before.sewn[gap].get(index) == true { continue }
      (first, second) = site.shores.ends(world.town.canopy, stitch.pair)
      expect (first - second).length() <= 0.5
      expect world.nurses.any(nurse => (nurse.body.at - first).length() < 3)
      count += 1
    }
  }

  count
}

// Even on a twig that's flung about, an ant moves only so far in a step.
fn check_strides(before: Before, world: World) {
  for id, at in before.places { expect (world.workers[id].body.at - at).length() < 4 }
}

fn meddle(edit world: World, edit rng: Rng) {
  twigs = copy world.town.canopy.twigs
  for id in 1..twigs.size { world.release(id) }
  match rng.below(6) {
    0 => world.start_gust()
    1 | 2 => world.dab_somewhere()
    else => {
      twig = rng.between(1, twigs.size - 1)
      tip = twigs[twig].point(1)
      world.bend(twig, tip, tip + direction(random_between(edit rng, 0, 6)) * 40)
    }
  }
}

test "whatever the viewer does, ants cross only where they may, and sew only what touches" {
  set_time_limit(120s)
  (seed, aspect) = each((1, F32(1.6)), (2, F32(0.5)), (3, F32(2.2)))
  var world = World(seed, aspect), rng = random.new(seed), crossings = 0, stitches = 0
  for step in 0..ticks_in(200) {
    if step % ticks_in(5) == 0 { meddle(edit world, edit rng) }
    before = remember(world)
    world.step()
    crossings += check_crossings(before, world)
    stitches += check_stitches(before, world)
    check_strides(before, world)
  }

  silk = world.town.ledger.silk
  expect crossings > 1000 and stitches > 100 and silk.lost > 10
  expect stitches == silk.sewn + silk.lost
}

test "left alone, a canopy of any shape becomes one town" {
  set_time_limit(120s)
  (seed, aspect) = each((1, F32(1.6)), (4, F32(0.5)), (5, F32(1)), (6, F32(2.2)))
  var world = World(seed, aspect)
  for _ in 0..ticks_in(540) { world.step() }

  town = world.town
  joined =
    town.canopy.leaves_around(shading.Vec2.zero()).count(leaf => town.routes.joins(town.nest, leaf))
  expect joined * 10 >= town.canopy.leaves.size * 9
  expect town.rooms.all.size >= 35
}
