// A few leaves that are pinned in place, so that a test can set up exact distances. The ants on
// them are real workers, and are stepped as in any world.
import math { pi }
import random
import shading { Vec2, vec2 }
import ../../ants/body { Body }
import ../../ants/worker { Job, Worker }
import ../../canopy/canopy { Canopy, Place }
import ../../canopy/leaf { Leaf, spot_of }
import ../../canopy/outline { half_width }
import ../../canopy/shores { Shores }
import ../../canopy/stalk { Stalk }
import ../../canopy/twig { Twig }
import ../../rules/gap { GapId, LeafId }
import ../../rules/ledger { AntId, Ledger }
import ../../rules/life { Lives }
import ../../town/rooms { Rooms }
import ../../town/routes { Routes }
import ../../town/seam { Seam, Stitch }
import ../../town/site { Site }
import ../../town/town { Town }
import ../../town/trails { Trails }
import ../../town/works
import ../../units { hundredths }
import ../../world { step_together }

pub const leaf_size = vec2(12, 5)

// Two leaves lie base to base, along the x axis. This one's base is at the origin.
pub fn right_leaf() -> Leaf { Leaf(vec2(leaf_size.x, 0), 0, leaf_size) }

pub fn left_leaf(apart: F32) -> Leaf { Leaf(vec2(-leaf_size.x - apart, 0), pi, leaf_size) }

// A leaf whose tip points straight at another's upper side, from so far away. `x` says where, from
// -1 at that leaf's base to 1 at its tip.
pub fn leaf_pointing_at(other: Leaf, x: F32, apart: F32) -> Leaf {
  [before, at, after] = [x - 0.001, x, x + 0.001].map(along => {
    other.center + (vec2(along, -half_width(along)) * other.size).rotate(other.facing)
  }) else panic("there are three")

  inward = (after - before).normalize_or_zero().rotate(vec2(0, 1))
  Leaf(at - inward * (leaf_size.x + apart), inward.y.atan2(inward.x), leaf_size)
}

// The leaves go back to their `pins` before each step. Each worker's id is its index.
pub data Diorama { pins: List<Leaf>, town: Town, workers: List<Worker> = [] }

pub fn Diorama.new(leaves: [Leaf], gaps: [(LeafId, LeafId)]) -> Diorama {
  twigs: List<Twig> = [Twig { root: vec2(0, 50), angle: 0, length: 50, curl: 0 }]
  stalks = leaves.map(leaf => Stalk(twigs, 0, leaf))
  neighbors = gaps.map(((first, second)) => Shores { first, second })
  canopy = Canopy { extent: vec2(50, 50), twigs, leaves, stalks, neighbors }
  sites = neighbors.map(shores => Site(canopy, shores))
  var ledger = Ledger(1, Lives(leaves.size, 0))
  for id, site in sites { ledger.add_gap(gaps[id], hundredths(site.width(canopy))) }

  routes = Routes(leaves.size, [])
  (rooms, trails, rng) = (Rooms(leaves.size), Trails(leaves.size), random.new(1))
  town = Town { canopy, ledger, sites, routes, wishes: routes, rooms, trails, rng }
  Diorama { pins: leaves, town }
}

// A team has just taken hold on leaf 0, which is on the right, and leaf 1 is so far from it.
pub fn team_at_gap(width: F32, ants: Int) -> Diorama {
  var scene = Diorama([right_leaf(), left_leaf(width)], [(0, 1)])
  scene.play(1)
  scene.add_team(0, 0, ants)
  scene
}

pub fn Diorama.play(edit self, steps: Int) {
  for _ in 0..steps {
    @town.canopy.leaves = @pins
    step_together(edit @town, edit @workers)
  }
}

pub fn Diorama.hatch(edit self, place: Place, job: Job) -> AntId {
  @workers.push(Worker { body: Body.hatch(edit @town, place), job })
  @workers.size - 1
}

// A forager on one of the first two leaves, with a load for the middle of the other.
pub fn Diorama.add_forager(edit self, start: Place) -> AntId {
  @hatch(start, :carrying(Place { leaf: 1 - start.leaf, spot: Vec2.zero() }))
}

// Where an ant on this leaf steps off across a gap.
pub fn Diorama.edge(self, gap: GapId, leaf: LeafId) -> Place {
  site = @town.sites[gap]
  Place { leaf, spot: spot_of(site.shores.peg_on(leaf, site.gate)) }
}

// The ants take hold at the edge, and have yet to climb out.
pub fn Diorama.add_team(edit self, gap: GapId, home: LeafId, count: Int) {
  for _ in 0..count {
    ant = @hatch(@edge(gap, home), :hauling(gap))
    expect works.take_hold(edit @town, ant, gap)
  }
}

pub fn Diorama.finish_seam(edit self, gap: GapId) { @add_seam(gap, [-1, 0, 1]) }

// A seam with places for three stitches, at the gate and a peg to either side. These are sewn.
pub fn Diorama.add_seam(edit self, gap: GapId, sewn: [Int]) {
  gate = @town.sites[gap].gate
  stitches = [-1, 0, 1].map(shift => Stitch { pair: gate.shifted(shift), is_sewn: sewn.has(shift) })
  @town.sites[gap].seam = Seam { stitches }
  for _ in sewn {
    @town.ledger.store_sip()
    @town.ledger.feed(0)
    expect @town.ledger.stitch(0, gap, 0)
  }
}

pub fn Diorama.leaf_of(self, ant: AntId) -> LeafId { @town.ledger.ants[ant].leaf }

pub fn Diorama.at(self, ant: AntId) -> Vec2 { @workers[ant].body.at }
