// Grows a bough, its twigs and their leaves to fill a rectangle. The leaves start small, and then
// swell and shuffle until there's a narrow gap between each and its neighbors.
import math { pi }
import random { Rng }
import shading { Vec2, clamp, direction, vec2 }
import ../units { random_between }
import ./leaf { Leaf }
import ./twig { Twig }

const twig_spacing: F32 = 35
const leaf_spacing: F32 = 13
const wanted_gap: F32 = 3.1
const growing_rounds = 70

// A leaf of a canopy that's still being grown. `home` is where its base would like to be.
pub data Sprout { twig: Size, home: Vec2, leaf: Leaf }

// The first twig is the bough, which runs along the longer side. `extent` is half the rectangle's
// size, and its middle is the origin.
pub fn twigs(edit rng: Rng, extent: Vec2) -> List<Twig> {
  length = max(extent.x, extent.y) * 2 + 30
  curl = random_between(edit rng, 0.1, 0.2) * (if rng.chance(0.5) { 1 } else { -1 })
  heading = (if extent.x >= extent.y { 0 } else { -pi / 2 }) + random_between(edit rng, -0.2, 0.2)
  bough = Twig { root: direction(heading) * (-length / 2), angle: heading - curl / 2, length, curl }

  var all: List<Twig> = [bough]
  for side in [F32(-1), 1] {
    var distance = random_between(edit rng, 0, 10) + side * 9 - 2
    while distance < length - 18 {
      all.push(branch_off(edit rng, bough, distance / length, side, extent))
      distance += twig_spacing * random_between(edit rng, 0.95, 1.1)
    }
  }

  all
}

fn branch_off(edit rng: Rng, bough: Twig, along: F32, side: F32, extent: Vec2) -> Twig {
  angle = bough.heading(along) + side * random_between(edit rng, 1.1, 1.25)
  curl = side * -random_between(edit rng, 0.08, 0.22)
  var twig = Twig { root: bough.point(along), angle, length: 10, curl }
  while is_inside(twig.point(1.3), extent) { twig.length += 2 }
  twig
}

fn is_inside(at: Vec2, extent: Vec2) -> Bool {
  (at.x / extent.x).powi(6) + (at.y / extent.y).powi(6) < 1
}

pub fn leaves(edit rng: Rng, twigs: [Twig], extent: Vec2) -> List<Sprout> {
  var sprouts = List<Sprout>()
  for id in 1..twigs.size {
    for (along, slant) in leaf_places(edit rng, twigs[id].length) {
      sprout = start_leaf(edit rng, twigs, id, along, slant)
      has_room = sprouts.all(other => (other.leaf.center - sprout.leaf.center).length() > 8)
      if has_room and is_inside(sprout.leaf.midrib(0.4), extent) { sprouts.push(sprout) }
    }
  }

  for _ in 0..growing_rounds {
    for id in 0..sprouts.size { sprouts[id].leaf = grown(sprouts, id) }
  }

  sprouts
}

// Leaves alternate along a twig, and one more points straight out from its tip.
fn leaf_places(edit rng: Rng, length: F32) -> List<(F32, F32)> {
  var places: List<(F32, F32)> = [(1, 0)], side: F32 = 1
  var distance = length - 2
  while distance > 1 {
    places.push((distance / length, side * random_between(edit rng, 0.8, 1.15)))
    distance -= leaf_spacing / 2 * random_between(edit rng, 0.8, 1.2)
    side = -side
  }

  places
}

fn start_leaf(edit rng: Rng, twigs: [Twig], twig: Size, along: F32, slant: F32) -> Sprout {
  angle = twigs[twig].heading(along) + slant
  home = twigs[twig].point(along) + direction(angle) * 2.6
  size = vec2(1, random_between(edit rng, 0.52, 0.62)) * 7
  Sprout { twig, home, leaf: Leaf(home + direction(angle) * size.x, angle, size) }
}

// A leaf edges away from those that crowd it, and swells if none does.
fn grown(sprouts: [Sprout], id: Size) -> Leaf {
  leaf = sprouts[id].leaf
  var shift = (sprouts[id].home - leaf.midrib(-1)) * 0.06, turn: F32 = 0, crowding: F32 = 0
  turn += (leaf.midrib(-1) - leaf.center).cross(shift) * 0.012
  for other_id, other in sprouts {
    if other_id == id { continue }
    press = leaf.press_on(other.leaf, wanted_gap) else continue
    shift += press.clear_by * 0.3
    turn += (press.at - leaf.center).cross(press.clear_by) * 0.006
    crowding = max(crowding, press.clear_by.length())
  }

  length = clamp(leaf.size.x + (0.55 - crowding) * 0.25, 6.5, 11.5)
  Leaf(leaf.center + shift, leaf.angle + turn, leaf.size * (length / leaf.size.x))
}
