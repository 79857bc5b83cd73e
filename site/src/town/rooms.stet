// The town's rooms, and how far its leaves have turned to glass. rings.stet finds the rooms.
import shading { Vec2, clamp }
import ../canopy/canopy { Canopy }
import ../canopy/outline { pegs_between, step_from }
import ../rules/gap { LeafId }
import ../units { tick }
import ./rings { Wall }
import ./site { Site }

// A leaf turns this much to glass for each of its streets, and for each room that it's a wall of.
pub const glaze_per_street: F32 = 0.14
const glaze_per_wall: F32 = 0.45

// Its `walls` go round its ring, and round any leaves that hang inside that.
pub data Room { walls: List<Wall>, age: F32 = 0 }

// `glaze` says how much of each leaf has turned to glass, from 0 to 1. `has_had_any` stays true
// when the last room is torn.
pub type Rooms {
  pub readonly all: List<Room> = [],
  pub readonly has_had_any: Bool = false,
  pub readonly glaze: List<F32>,
  wanted_glaze: List<F32>,
}
  claim @has_had_any or @all.is_empty()

pub fn Rooms.new(leaf_count: Size) -> Rooms {
  Rooms { glaze: List.filled(leaf_count, 0), wanted_glaze: List.filled(leaf_count, 0) }
}

pub fn Rooms.step(edit self) {
  for edit room in @all { room.age += tick }
  for leaf, edit glaze in @glaze {
    glaze += clamp(@wanted_glaze[leaf] - glaze, -tick * 0.3, tick * 0.06)
  }
}

// The leaf has fallen, and taken its glass with it.
pub fn Rooms.unglaze(edit self, leaf: LeafId) { (@glaze[leaf], @wanted_glaze[leaf]) = (0, 0) }

// Finds the rooms afresh. Those that were there before keep their ages. `holes` are the places
// of fallen leaves.
pub fn Rooms.survey(edit self, canopy: Canopy, sites: [Site], holes: [Vec2]) {
  claim @has_had_any == (old @has_had_any or not @all.is_empty())

  doors = rings.doors_by_leaf(canopy.leaves.size, sites)
  @all = rings.find_rooms(canopy, doors, holes)
    .map(walls => Room { walls, age: @all.first_where(room => room.walls == walls)?.age else 0 })
  if not @all.is_empty() { @has_had_any = true }

  @wanted_glaze = doors.map(on_leaf => F32(on_leaf.size) * glaze_per_street)
  for room in @all {
    for wall in room.walls {
      @wanted_glaze[wall.leaf] = min(@wanted_glaze[wall.leaf] + glaze_per_wall, 1)
    }
  }
}

pub fn Room.outline(self, canopy: Canopy) -> List<Vec2> {
  var points = List<Vec2>()
  for wall in @walls {
    for steps in 0..pegs_between(wall.from, wall.to) {
      points.push(canopy.leaves[wall.leaf].rim[step_from(wall.from, steps)])
    }
  }

  points
}

pub fn Room.center(self, canopy: Canopy) -> Vec2 {
  points = @outline(canopy)
  var sum = Vec2.zero()
  for point in points { sum += point }
  sum / F32(points.size)
}
