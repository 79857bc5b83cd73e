// A ring of leaves that's sewn all the way round encloses a room.
import math { pi, tau }
import shading { Vec2, clamp }
import ../canopy/canopy { Canopy }
import ../canopy/outline { Peg, peg_count, step_from }
import ../rules/gap { GapId, LeafId }
import ../units { hundredths, tick }
import ./site { Site }

// A larger ring is only a courtyard.
const most_seams = 8

// Bearings are whole numbers, and this many of them go all the way round.
const full_turn = 1_000_000

// The stretch of a leaf's edge that faces a room. It runs clockwise from one seam to the next.
pub data Wall { leaf: LeafId, from: Peg, to: Peg }

// Its `walls` go round its ring, and round any leaves that hang inside that.
pub data Room { walls: List<Wall>, age: F32 = 0 }

// `glaze` says how much of each leaf has turned to glass, from 0 to 1. `has_had_any` stays true
// when the last room is torn.
pub type Rooms {
  pub readonly all: List<Room> = [],
  pub readonly has_had_any: Bool = false,
  pub readonly glaze: List<F32>,
  wanted_glaze: List<F32>,
}
  claim @has_had_any or @all.is_empty()

pub fn Rooms.new(leaf_count: Size) -> Rooms {
  Rooms { glaze: List.filled(leaf_count, 0), wanted_glaze: List.filled(leaf_count, 0) }
}

pub fn Rooms.step(edit self) {
  for edit room in @all { room.age += tick }
  for leaf, edit glaze in @glaze {
    glaze += clamp(@wanted_glaze[leaf] - glaze, -tick * 0.3, tick * 0.06)
  }
}

// The leaf has fallen, and taken its glass with it.
pub fn Rooms.unglaze(edit self, leaf: LeafId) { (@glaze[leaf], @wanted_glaze[leaf]) = (0, 0) }

// Finds the rooms afresh. Those that were there before keep their ages. `holes` are the places
// where the sky has to show.
pub fn Rooms.survey(edit self, canopy: Canopy, sites: [Site], holes: [Vec2]) {
  claim @has_had_any == (old @has_had_any or not @all.is_empty())

  doors = doors_by_leaf(canopy.leaves.size, sites)
  @all = walks(canopy, doors)
    .filter(walls => goes_round_room(walls, canopy, holes))
    .map(walls => Room { walls, age: @all.first_where(room => room.walls == walls)?.age else 0 })
  if not @all.is_empty() { @has_had_any = true }

  @wanted_glaze = doors.map(on_leaf => F32(on_leaf.size) * 0.14)
  for room in @all {
    for wall in room.walls {
      @wanted_glaze[wall.leaf] = min(@wanted_glaze[wall.leaf] + 0.45, 1)
    }
  }
}

// A finished seam as one of its leaves sees it, and the leaf and the peg that it leads to.
data Door { peg: Peg, far_leaf: LeafId, far_peg: Peg }

fn doors_by_leaf(leaf_count: Size, sites: [Site]) -> List<List<Door>> {
  var doors = List.filled(leaf_count, List<Door>())
  for site in sites {
    if not site.seam.is_finished() { continue }
    (leaves, pegs) = (site.shores, site.seam.middle_stitch() else panic("a finished seam is sewn"))
    doors[leaves.first].push(Door {
      peg: pegs.first,
      far_leaf: leaves.second,
      far_peg: pegs.second,
    })

    doors[leaves.second].push(Door {
      peg: pegs.second,
      far_leaf: leaves.first,
      far_peg: pegs.first,
    })
  }

  doors
}

// An ant that follows an edge clockwise, and crosses at every seam, comes back to where it began.
// Each such walk goes around a hole in the town, or else around the outside of a part of it.
fn walks(canopy: Canopy, doors: [List<Door>]) -> List<List<Wall>> {
  var found = List<List<Wall>>(), walked = Set<(LeafId, Peg)>()
  for first_leaf, on_leaf in doors {
    for first in on_leaf {
      var walls = List<Wall>(), leaf: LeafId = first_leaf, peg = first.peg
      while not walked.has((leaf, peg)) {
        _ = walked.add((leaf, peg))
        next = door_after(canopy, leaf, doors[leaf], peg)
        walls.push(Wall { leaf, from: peg, to: next.peg })
        (leaf, peg) = (next.far_leaf, next.far_peg)
      }

      if not walls.is_empty() { found.push(walls) }
    }
  }

  found
}

// Which way a door leads from the middle of its leaf. This looks past the seam and into the far
// leaf, since two tips may be sewn across each other, with their pegs in the wrong order.
fn Door.bearing(self, canopy: Canopy, leaf: LeafId) -> Int {
  far = canopy.leaves[@far_leaf]
  way = far.rim[@far_peg].mix(far.center, 0.5) - canopy.leaves[leaf].center
  (way.y.atan2(way.x) / tau * F32(full_turn)).to_int_clamped(-full_turn, full_turn)
}

// The door that's next clockwise after the one at this peg, which is itself if it's the only one.
fn door_after(canopy: Canopy, leaf: LeafId, doors: [Door], peg: Peg) -> Door {
  came_by = doors.first_where(door => door.peg == peg) else panic("it came by a door")
  from = came_by.bearing(canopy, leaf)
  doors.min_by(door => (door.bearing(canopy, leaf) - from - 1).floor_mod(full_turn)) else came_by
}

fn goes_round_room(walk: [Wall], canopy: Canopy, holes: [Vec2]) -> Bool {
  // The other rings along a walk only hang from the largest.
  ring = rings_along(walk).max_by(its => hundredths(area(corners_of(its, canopy)).abs()))
    else return false
  corners = corners_of(ring, canopy)
  ring.size <= most_seams and area(corners) > 0 and not holes.any(hole => surrounds(corners, hole))
}

// Cuts a walk wherever it comes back to a leaf, so that no piece passes a leaf twice.
fn rings_along(walk: [Wall]) -> List<List<Wall>> {
  var pieces = List<List<Wall>>(), open = List<Wall>()
  for wall in walk {
    if open.find_where(earlier => earlier.leaf == wall.leaf) is some(start) {
      pieces.push(open[start..])
      open.truncate(start)
    }

    open.push(wall)
  }

  pieces.push(open)

  // A piece with two walls only crosses a seam and comes back.
  pieces.filter(piece => piece.size > 2)
}

// A ring is taken through its leaves' middles, since their edges may have closed over all the space
// inside it.
fn corners_of(ring: [Wall], canopy: Canopy) -> List<Vec2> {
  ring.flat_map(wall => [canopy.leaves[wall.leaf].center, canopy.leaves[wall.leaf].rim[wall.to]])
}

// This is negative for a ring that's walked round the outside.
fn area(corners: [Vec2]) -> F32 {
  var twice: F32 = 0
  for k, corner in corners { twice += corners[(k + 1) % corners.size].cross(corner) }
  twice / 2
}

fn surrounds(corners: [Vec2], point: Vec2) -> Bool {
  var swept: F32 = 0
  for k, corner in corners {
    (from, to) = (corner - point, corners[(k + 1) % corners.size] - point)
    swept += from.cross(to).atan2(from.dot(to))
  }

  swept.abs() > pi
}

// The steps clockwise from one peg to another. From a peg to itself, it's all the way round.
fn pegs_between(from: Peg, to: Peg) -> Int { (to - from - 1).floor_mod(peg_count) + 1 }

pub fn Room.outline(self, canopy: Canopy) -> List<Vec2> {
  var points = List<Vec2>()
  for wall in @walls {
    for steps in 0..pegs_between(wall.from, wall.to) {
      points.push(canopy.leaves[wall.leaf].rim[step_from(wall.from, steps)])
    }
  }

  points
}

pub fn Room.center(self, canopy: Canopy) -> Vec2 {
  points = @outline(canopy)
  var sum = Vec2.zero()
  for point in points { sum += point }
  sum / F32(points.size)
}
