// The twigs and leaves, and the wind in them.
import math { pi }
import random { Rng }
import shading { Vec2, direction, noise, sin, sqrt, vec2 }
import ../rules/gap { LeafId }
import ../units { hundredths, tick }
import ./growth { Sprout }
import ./leaf { Leaf, Spot }
import ./shores { Shores }
import ./stalk { Stalk }
import ./twig { Twig }

// A quarter of the canopy's area, which is the same whatever its shape.
const quarter_area: F32 = 3900

// Leaves whose centers start farther apart than this hang at different depths, and never meet.
const neighborhood: F32 = 30

// The town draws in as it's sewn. A leaf that grew this far from the rest could then be too far out
// for silk to hold it.
const stray_gap: F32 = 6
const most_strays = 2

const crowding_stiffness: F32 = 50
const gust_seconds: F32 = 7

pub data Place { leaf: LeafId, spot: Spot }

// `extent` is half the canopy's size. Each leaf has the stalk with the same index. A gust
// blows for `gust_left` more seconds.
pub data Canopy {
  extent: Vec2,
  twigs: List<Twig>,
  leaves: List<Leaf>,
  stalks: List<Stalk>,
  neighbors: List<Shores>,
  gust_left: F32 = 0,
}

// `aspect` is the canopy's width over its height.
pub fn Canopy.new(edit rng: Rng, aspect: F32) -> Canopy {
  extent = vec2(sqrt(quarter_area * aspect), sqrt(quarter_area / aspect))
  twigs = growth.twigs(edit rng, extent)
  sprouts = without_strays(growth.leaves(edit rng, twigs, extent))
  leaves = sprouts.map(sprout => sprout.leaf)
  stalks = sprouts.map(sprout => Stalk(twigs, sprout.twig, sprout.leaf))
  Canopy { extent, twigs, leaves, stalks, neighbors: find_neighbors(leaves) }
}

// A stray leaf or two never grow. Any more than that are a spray, which stays.
fn without_strays(sprouts: [Sprout]) -> List<Sprout> {
  claim sprouts.size - 2 <= result.size <= sprouts.size

  crown = crown_of(sprouts.map(sprout => sprout.leaf))
  var kept = List<Sprout>()
  for id, sprout in sprouts {
    if crown.has(id) { kept.push(sprout) }
  }

  if sprouts.size - kept.size <= most_strays { kept } else { sprouts }
}

// The leaf in the middle, and all that can be reached from it without crossing a `stray_gap`.
fn crown_of(leaves: [Leaf]) -> Set<LeafId> {
  middle = nearest_first(leaves, Vec2.zero()).first() else return Set<LeafId>()
  close =
    find_neighbors(leaves).filter(its => leaves[its.first].gap_to(leaves[its.second]) < stray_gap)
  var crown = Set.of([middle])
  while close.first_where(its => crown.has(its.first) != crown.has(its.second)) is some(next) {
    _ = crown.add(if crown.has(next.first) { next.second } else { next.first })
  }

  crown
}

fn find_neighbors(leaves: [Leaf]) -> List<Shores> {
  var neighbors = List<Shores>()
  for second in 0..leaves.size {
    for first in 0..second {
      apart = (leaves[first].center - leaves[second].center).length()
      if apart <= neighborhood { neighbors.push(Shores { first, second }) }
    }
  }

  neighbors
}

pub fn Canopy.start_gust(edit self) {
  if @gust_left == 0 { @gust_left = gust_seconds }
}

// Whether the coming step takes a gust to its height. Each gust has just one such step.
pub fn Canopy.is_gust_peaking(self) -> Bool {
  (@gust_left - tick - gust_seconds / 2).abs() < tick / 2
}

pub fn Canopy.step(edit self, time: F32) {
  @gust_left = max(@gust_left - tick, 0)
  gust = sin(@gust_left / gust_seconds * pi).powi(2)
  for id in 1..@twigs.size {
    phase = F32(id) * 1.3
    @twigs[id].step(sin(time * 0.7 + phase) * 0.12 + sin(time * 2.4 + phase) * gust * 4.4)
  }

  for shores in @neighbors {
    (a, b) = (shores.first, shores.second)
    press = @leaves[a].press_on(@leaves[b], 0) else continue

    // A bud may come up under a neighbor, so it starts gently. A bare stalk pushes nothing.
    stiffness = crowding_stiffness * min(@leaves[a].growth(), @leaves[b].growth())
    @leaves[a].push(press.at, press.clear_by * stiffness)
    @leaves[b].push(press.at, press.clear_by * -stiffness)
  }

  for id, edit leaf in @leaves {
    @stalks[id].hold_up(edit leaf, @twigs[@stalks[id].twig])
    leaf.push(leaf.midrib(0.3), breeze(leaf.center, time) * (1 + gust * 12))
    leaf.step()
  }
}

// Eddies drift across the canopy, so that neighboring leaves nod together.
fn breeze(at: Vec2, time: F32) -> Vec2 {
  direction(noise(at * 0.025 - vec2(time * 0.3, time * 0.05)) * 9) * 0.55
}

pub fn Canopy.locate(self, place: Place) -> Vec2 { @leaves[place.leaf].place(place.spot) }

// All of the leaves, beginning with the nearest to a point.
pub fn Canopy.leaves_around(self, at: Vec2) -> List<LeafId> { nearest_first(@leaves, at) }

fn nearest_first(leaves: [Leaf], at: Vec2) -> List<LeafId> {
  List
    .filled_by(leaves.size, id => Size(id))
    .sorted_by(id => hundredths((leaves[id].center - at).length()))
}

// The leaf that's at a point, if there is one. Later leaves are drawn over earlier ones.
pub fn Canopy.place_at(self, at: Vec2) -> Place? {
  for id, leaf in reverse @leaves {
    if leaf.spot_at(at) is some(spot) { return Place { leaf: id, spot } }
  }

  none
}

// The twig that a hand at this point would take hold of, either by the wood or by a leaf.
pub fn Canopy.twig_at(self, at: Vec2) -> Size? {
  if @place_at(at) is some(place) { return @stalks[place.leaf].twig }
  for id in 1..@twigs.size {
    if (@twigs[id].point(@twigs[id].nearest_to(at)) - at).length() < 4 { return id }
  }

  none
}
