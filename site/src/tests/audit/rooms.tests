// A slow search for the rings that should be rooms. It tries every ring of seams, and looks at what
// lies inside it, where the town walks from door to door.
import shading { Vec2 }
import ../../rules/gap { LeafId }
import ../../town/rooms { Room }
import ../../town/seasons
import ../../town/town { Town }
import ../../world { World }
import ../helpers/worlds { stitches_ever }

// For each leaf, those that it has finished seams to.
fn streets_by_leaf(town: Town) -> List<List<LeafId>> {
  var streets = List.filled(town.canopy.leaves.size, List<LeafId>())
  for site in town.sites.filter(site => site.seam.is_finished()) {
    streets[site.shores.first].push(site.shores.second)
    streets[site.shores.second].push(site.shores.first)
  }

  streets
}

// Adds each ring of up to eight seams that starts along this path, and has no lower leaf than its
// first. A ring is found twice, once each way round.
fn add_rings(edit found: List<List<LeafId>>, streets: [List<LeafId>], path: [LeafId]) {
  for next in streets[path[path.size - 1]] {
    if next == path[0] and path.size >= 3 { found.push(path) }
    if next > path[0] and path.size < 8 and not path.has(next) {
      add_rings(edit found, streets, path + [next])
    }
  }
}

fn sides_of<T: Copy>(corners: [T]) -> List<(T, T)> {
  List.filled_by(corners.size, k => (corners[k], corners[(k + 1) % corners.size]))
}

// Here a street runs straight from the middle of one leaf to the middle of the other.
fn walk_round(town: Town, ring: [LeafId]) -> List<(Vec2, Vec2)> {
  sides_of(ring.map(leaf => town.canopy.leaves[leaf].center))
}

// A ray from a point that's inside crosses the walk an odd number of times.
fn is_inside(walk: [(Vec2, Vec2)], at: Vec2) -> Bool {
  crossings = walk.count(
    ((a, b)) => (a.y > at.y) != (b.y > at.y) and (a - at).cross(b - at) / (b.y - a.y) > 0
  )
  crossings % 2 == 1
}

// Whether streets lead from one of a ring's leaves to another, through its inside.
fn has_street_across(town: Town, streets: [List<LeafId>], ring: [LeafId]) -> Bool {
  (leaves, walk) = (town.canopy.leaves, walk_round(town, ring))
  for k, start in ring {
    beside = [ring[(k + 1) % ring.size], ring[(k + ring.size - 1) % ring.size]]
    var ahead = streets[start].filter(
      to => not beside.has(to) and is_inside(walk, leaves[start].center.mix(leaves[to].center, 0.5))
    )

    var passed = Set.of([start])
    while ahead.pop() is some(leaf) {
      if not passed.add(leaf) { continue }
      if ring.has(leaf) { return true }
      ahead.extend(streets[leaf])
    }
  }

  false
}

// Each of them goes round the way that a room's walls do, which is counterclockwise.
fn rings_that_are_rooms(town: Town) -> List<List<LeafId>> {
  (streets, holes) = (streets_by_leaf(town), seasons.holes(town))
  var rings = List<List<LeafId>>()
  for leaf in town.all_leaves() { add_rings(edit rings, streets, [leaf]) }
  rings.filter(ring => {
    walk = walk_round(town, ring)
    var turn: F32 = 0
    for (from, to) in walk { turn += from.cross(to) }
    turn < 0
      and not has_street_across(town, streets, ring)
      and not holes.any(hole => is_inside(walk, hole))
  })
}

fn goes_round(room: Room, ring: [LeafId]) -> Bool {
  seams = sides_of(room.walls.map(wall => wall.leaf))
  sides_of(ring).all(seam => seams.has(seam))
}

// The town looks for rooms twice a second. This says whether it did in the last step, and nothing
// was sewn afterward. Before that step, so many stitches had ever been `sewn`.
pub fn has_just_surveyed(world: World, sewn: Int) -> Bool {
  world.town.ticks % 30 == 15 and stitches_ever(world) == sewn
}

// Every ring of up to eight seams, with no street across it and no hole in it, is one room, and
// nothing else is.
pub fn check_rooms(town: Town) {
  (rings, rooms) = (rings_that_are_rooms(town), town.rooms.all)
  expect rings.filter(ring => rooms.count(room => goes_round(room, ring)) != 1) == []
  expect rooms.size == rings.size
}
