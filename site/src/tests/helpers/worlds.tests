// Playing a whole world with no page, and asking what's in it.
import shading { Vec2 }
import ../../ants/body { Body }
import ../../rules/gap { LeafId }
import ../../rules/life { Phase }
import ../../units { ticks_in }
import ../../world { World }

pub fn run_for(edit world: World, seconds: Int) {
  for _ in 0..ticks_in(seconds) { world.step() }
}

// Plays on until the world is so many seconds old.
pub fn run_until(edit world: World, seconds: F64) {
  while F64(world.town.ticks) < seconds * 60.0 { world.step() }
}

pub fn pruned_at_150(leaf: LeafId) -> World {
  var world = World(1, 1.6)
  run_until(edit world, 150.0)
  expect world.town.nest() == 44 and world.prune(leaf) is none
  world
}

// Says whether there was a leaf at that point, and it took the drop.
pub fn dab_at(edit world: World, at: Vec2) -> Bool {
  place = world.town.canopy.place_at(at) else return false
  world.dab(place)
}

pub fn dab_leaf(edit world: World, leaf: LeafId) -> Bool {
  middle = world.town.canopy.leaves[leaf].center
  dab_at(edit world, middle)
}

// ## The whole town

// Every ant's body, in the order that they're drawn.
pub fn bodies_of(world: World) -> List<Body> {
  world.workers.map(worker => worker.body) + world.nurses.map(nurse => nurse.body)
}

// The leaves that finished seams join to the nest's.
pub fn town_leaves(world: World) -> List<Size> {
  streets = world.town.sites.filter(site => site.seam.is_finished()).map(site => site.shores)
  var joined: List<Size> = [world.town.nest()]
  while streets.first_where(its => joined.has(its.first) != joined.has(its.second)) is some(next) {
    joined.push(if joined.has(next.first) { next.second } else { next.first })
  }

  joined
}

pub fn is_one_town(world: World) -> Bool {
  town_leaves(world).size == world.town.canopy.leaves.size
}

pub fn stitches_ever(world: World) -> Int {
  world.town.ledger.silk.sewn + world.town.ledger.silk.lost
}

// Whether a rose window is drawn over a point. A ray from it crosses that window's edge an odd
// number of times.
pub fn is_glazed_at(world: World, at: Vec2) -> Bool {
  world.town.rooms.all.any(room => {
    points = room.outline(world.town.canopy).map(point => point - at)
    edges = List.filled_by(points.size, k => (points[k], points[(k + 1) % points.size]))
    edges.count(((a, b)) => (a.y > 0) != (b.y > 0) and a.cross(b) / (b.y - a.y) > 0) % 2 == 1
  })
}

// ## One leaf

pub fn phase_of(world: World, leaf: LeafId) -> Phase { world.town.ledger.lives.phase(leaf) }

pub fn ants_on(world: World, leaf: LeafId) -> List<Size> {
  ants = world.town.ledger.ants
  List.filled_by(ants.size, id => Size(id)).filter(id => ants[id].leaf == leaf)
}

pub fn streets_on(world: World, leaf: LeafId) -> Int {
  world.town.ledger.gaps_around(leaf).count(gap => world.town.sites[gap].seam.is_finished())
}

pub fn rooms_on(world: World, leaf: LeafId) -> Int {
  world.town.rooms.all.count(room => room.walls.any(wall => wall.leaf == leaf))
}

pub fn drops_on(world: World, leaf: LeafId) -> Int {
  world.town.honeydew.drops.count(drop => drop.place.leaf == leaf)
}
