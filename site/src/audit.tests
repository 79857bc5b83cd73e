// The proofs cover the ledger, which believes the lengths that it's told. These tests play whole
// worlds, and check each step against the leaves' real edges and the ants' real bodies and jobs.
import random { Rng }
import shading { Vec2, direction }
import ./ants/body { Body }
import ./rules/gap { GapId, LeafId }
import ./rules/ledger { AntId }
import ./town/town { Town }
import ./units { random_between, ticks_in }
import ./world { World }

// What has to be remembered from before a step.
data Before { leaves: List<LeafId>, sewn: List<List<Bool>>, places: List<Vec2> }

fn remember(world: World) -> Before {
  Before {
    leaves: world.town.ledger.ants.map(ant => ant.leaf),
    sewn: world.town.sites.map(site => site.seam.stitches.map(stitch => stitch.is_sewn)),
    places: world.workers.map(worker => worker.body.at),
  }
}

fn haulers_at(world: World, gap: GapId) -> List<Body> {
  world.workers.filter(worker => worker.job == :hauling(gap)).map(worker => worker.body)
}

// Points a tenth of a unit apart, from an ant's tail to its jaws, as it's drawn.
fn points_of(body: Body) -> List<Vec2> {
  List.filled_by(21, k => body.at + body.facing * (F32(k - 10) / 10))
}

fn come_within(air: F32, these: [Vec2], those: [Vec2]) -> Bool {
  (these[0] - those[0]).length() <= air + 4
    and these.any(here => those.any(there => (here - there).length() <= air))
}

// Whether these bodies lead from one point to another, with no more than so much air at a time.
fn is_bridged(ends: (Vec2, Vec2), bodies: [Body], air: F32) -> Bool {
  var left = bodies.map(points_of), reached: List<List<Vec2>> = [[ends.0]]
  while reached.pop() is some(last) {
    next = left.filter(points => come_within(air, last, points))
    if next.any(points => come_within(air, points, [ends.1])) { return true }
    left.retain(points => not next.has(points))
    reached.append(next)
  }

  false
}

fn least_distance(town: Town, a: LeafId, b: LeafId) -> F32 {
  var least = F32.infinity()
  for here in town.canopy.leaves[a].rim {
    for there in town.canopy.leaves[b].rim { least = min(least, (here - there).length()) }
  }

  least
}

fn body_of(world: World, ant: AntId) -> Body {
  bodies = world.workers.map(worker => worker.body) + world.nurses.map(nurse => nurse.body)
  bodies.first_where(body => body.id == ant) else panic("every ant has a body")
}

// What the audit has seen, so that it can't pass by seeing nothing.
data Seen { crossings: Int = 0, by_chain: Int = 0, stitches: Int = 0 }

fn check_crossings(before: Before, world: World, edit seen: Seen) {
  town = world.town
  for ant, from in before.leaves {
    to = town.ledger.ants[ant].leaf
    if to == from { continue }
    gap = town.canopy.neighbors.find((min(from, to), max(from, to))) else panic("it flew")
    site = town.sites[gap]
    seen.crossings += 1
    if site.seam.is_begun() or least_distance(town, from, to) <= 0.5 { continue }

    // The chain has to begin where the ant steps off. The points can add a hundredth to the air.
    edge = town.canopy.leaves[from].rim[site.shores.peg_on(from, site.gate)]
    expect (body_of(world, ant).at - edge).length() < 1
    expect is_bridged(site.shores.ends(town.canopy, site.gate), haulers_at(world, gap), 1.01)
    seen.by_chain += 1
  }
}

fn check_stitches(before: Before, world: World, edit seen: Seen) {
  for gap, site in world.town.sites {
    sewn = site.seam.stitches.count(stitch => stitch.is_sewn)
    expect world.town.ledger.gaps[gap].stitches == sewn
    expect world.town.ledger.gaps[gap].haulers == (site.team?.crew.size else 0)
    for index, stitch in site.seam.stitches {
      if not stitch.is_sewn or before.sewn[gap].get(index) == true { continue }
      (first, second) = site.shores.ends(world.town.canopy, stitch.pair)
      expect (first - second).length() <= 0.5
      expect world.nurses.any(nurse => (nurse.body.at - first).length() < 3)
      seen.stitches += 1
    }
  }
}

// Even on a twig that's flung about, an ant moves only so far in a step.
fn check_strides(before: Before, world: World) {
  for id, at in before.places { expect (world.workers[id].body.at - at).length() < 4 }
}

fn meddle(edit world: World, edit rng: Rng) {
  twigs = copy world.town.canopy.twigs
  for id in 1..twigs.size { world.release(id) }
  match rng.below(6) {
    0 => world.start_gust()
    1 | 2 => world.dab_somewhere()
    else => {
      twig = rng.between(1, twigs.size - 1)
      tip = twigs[twig].point(1)
      world.bend(twig, tip, tip + direction(random_between(edit rng, 0, 6)) * 40)
    }
  }
}

fn audit_step(edit world: World, edit seen: Seen) {
  before = remember(world)
  world.step()
  check_crossings(before, world, edit seen)
  check_stitches(before, world, edit seen)
  check_strides(before, world)
}

test "whatever the viewer does, ants cross only where they may, and sew only what touches" {
  set_time_limit(120s)
  (seed, aspect) = each((1, F32(1.6)), (2, F32(0.5)), (3, F32(2.2)))
  var world = World(seed, aspect), rng = random.new(seed), seen = Seen {}
  for step in 0..ticks_in(200) {
    if step % ticks_in(5) == 0 { meddle(edit world, edit rng) }
    audit_step(edit world, edit seen)
  }

  silk = world.town.ledger.silk
  expect seen.crossings > 1000 and seen.by_chain > 100 and seen.stitches > 100 and silk.lost > 10
  expect seen.stitches == silk.sewn + silk.lost
}

test "the rules hold in calm weather too" {
  set_time_limit(120s)
  (seed, aspect) = each((3, F32(1.6)), (2, F32(0.5)), (7, F32(1)), (6, F32(2.2)))
  var world = World(seed, aspect), seen = Seen {}
  for _ in 0..ticks_in(270) { audit_step(edit world, edit seen) }
  expect seen.crossings > 1000 and seen.by_chain > 100 and seen.stitches > 100
}

test "left alone, a canopy of any shape becomes one town" {
  set_time_limit(120s)
  (seed, aspect) = each((1, F32(1.6)), (4, F32(0.5)), (5, F32(1)), (6, F32(2.2)))
  var world = World(seed, aspect)
  for _ in 0..ticks_in(540) { world.step() }

  town = world.town
  joined = town.canopy.leaves_around(Vec2.zero()).count(leaf => town.routes.joins(town.nest, leaf))
  expect joined * 10 >= town.canopy.leaves.size * 9
  expect town.rooms.all.size >= 35
}
