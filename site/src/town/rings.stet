// Finds the rings of finished seams that enclose rooms.
import math { tau }
import shading { Vec2 }
import ../canopy/canopy { Canopy }
import ../canopy/outline { Peg }
import ../rules/gap { LeafId }
import ../units { hundredths }
import ./polygon { area, surrounds }
import ./site { Site }

// A larger ring is only a courtyard.
const most_seams = 8

// Bearings are whole numbers, and this many of them go all the way round.
const full_turn = 1_000_000

// The stretch of a leaf's edge that faces a room. It runs clockwise from one seam to the next.
pub data Wall { leaf: LeafId, from: Peg, to: Peg }

// A finished seam as one of its leaves sees it, and the leaf and the peg that it leads to.
pub data Door { peg: Peg, far_leaf: LeafId, far_peg: Peg }

pub fn doors_by_leaf(leaf_count: Size, sites: [Site]) -> List<List<Door>> {
  var doors = List.filled(leaf_count, List<Door>())
  for site in sites {
    if not site.seam.is_finished() { continue }
    (leaves, pegs) = (site.shores, site.seam.middle_stitch() else panic("a finished seam is sewn"))
    doors[leaves.first].push(Door {
      peg: pegs.first,
      far_leaf: leaves.second,
      far_peg: pegs.second,
    })

    doors[leaves.second].push(Door {
      peg: pegs.second,
      far_leaf: leaves.first,
      far_peg: pegs.first,
    })
  }

  doors
}

// The walls of each room. `holes` are the places of fallen leaves, where the sky has to show.
pub fn find_rooms(canopy: Canopy, doors: [List<Door>], holes: [Vec2]) -> List<List<Wall>> {
  walks(canopy, doors).filter(walk => goes_round_room(walk, canopy, holes))
}

// A walk that leaves each leaf by the next door clockwise from the one that it came by ends where
// it began. It goes round a space that seams enclose, or else round the outside of a part of the
// town.
fn walks(canopy: Canopy, doors: [List<Door>]) -> List<List<Wall>> {
  var found = List<List<Wall>>(), walked = Set<(LeafId, Peg)>()
  for first_leaf, on_leaf in doors {
    for first in on_leaf {
      var walls = List<Wall>(), leaf: LeafId = first_leaf, peg = first.peg
      while not walked.has((leaf, peg)) {
        _ = walked.add((leaf, peg))
        next = door_after(canopy, leaf, doors[leaf], peg)
        walls.push(Wall { leaf, from: peg, to: next.peg })
        (leaf, peg) = (next.far_leaf, next.far_peg)
      }

      if not walls.is_empty() { found.push(walls) }
    }
  }

  found
}

// Which way a door leads from the middle of its leaf. This looks past the seam and into the far
// leaf, since two tips may be sewn across each other, with their pegs in the wrong order.
fn Door.bearing(self, canopy: Canopy, leaf: LeafId) -> Int {
  far = canopy.leaves[@far_leaf]
  way = far.rim[@far_peg].mix(far.center, 0.5) - canopy.leaves[leaf].center
  (way.y.atan2(way.x) / tau * F32(full_turn)).to_int_clamped(-full_turn, full_turn)
}

// The door that's next clockwise after the one at this peg, which is itself if it's the only one.
fn door_after(canopy: Canopy, leaf: LeafId, doors: [Door], peg: Peg) -> Door {
  came_by = doors.first_where(door => door.peg == peg) else panic("it came by a door")
  from = came_by.bearing(canopy, leaf)
  doors.min_by(door => (door.bearing(canopy, leaf) - from - 1).floor_mod(full_turn)) else came_by
}

fn goes_round_room(walk: [Wall], canopy: Canopy, holes: [Vec2]) -> Bool {
  // The other rings along a walk only hang from the largest.
  ring = rings_along(walk).max_by(its => hundredths(area(corners_of(its, canopy)).abs()))
    else return false
  corners = corners_of(ring, canopy)

  // A walk round the outside goes clockwise, so its area is negative.
  ring.size <= most_seams and area(corners) > 0 and not holes.any(hole => surrounds(corners, hole))
}

// Cuts a walk wherever it comes back to a leaf, so that no piece passes a leaf twice.
fn rings_along(walk: [Wall]) -> List<List<Wall>> {
  var pieces = List<List<Wall>>(), open = List<Wall>()
  for wall in walk {
    if open.find_where(earlier => earlier.leaf == wall.leaf) is some(start) {
      pieces.push(open[start..])
      open.truncate(start)
    }

    open.push(wall)
  }

  pieces.push(open)

  // A piece with two walls only crosses a seam and comes back.
  pieces.filter(piece => piece.size > 2)
}

// A ring is taken through its leaves' middles, since their edges may have closed over all the space
// inside it.
fn corners_of(ring: [Wall], canopy: Canopy) -> List<Vec2> {
  ring.flat_map(wall => [canopy.leaves[wall.leaf].center, canopy.leaves[wall.leaf].rim[wall.to]])
}
