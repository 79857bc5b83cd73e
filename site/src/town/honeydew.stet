// The drops of honeydew that lie on the leaves.
import random { Rng }
import shading { mix, sqrt }
import ../canopy/canopy { Place }
import ../rules/gap { LeafId }
import ../units { tick }

const wild_sips = 26
const dabbed_sips = 45
const most_drops = 14

// The viewer's honeydew is this many times as tempting as the wild kind.
const sweetness = 5.0

// `radius` follows the number of sips smoothly. It starts above 0, so that a dab shows while the
// world is paused.
pub data Drop { id: Int, place: Place, sips: Size, is_dabbed: Bool, radius: F32 = 0.8 }

pub type Honeydew { pub readonly drops: List<Drop> = [], next_id: Int = 0 }

pub fn Honeydew.new() -> Honeydew { Honeydew {} }

// If there are too many drops, the oldest goes.
pub fn Honeydew.add(edit self, place: Place, is_dabbed: Bool) {
  if @drops.size == most_drops { _ = @drops.remove(0) }
  sips = if is_dabbed { dabbed_sips } else { wild_sips }
  @drops.push(Drop { id: @next_id, place, sips, is_dabbed })
  @next_id += 1
}

pub fn Honeydew.find(self, id: Int) -> Drop? {
  @drops.first_where(drop => drop.id == id and drop.sips > 0)
}

// Takes a sip from a drop, unless it has been drunk dry.
pub fn Honeydew.sip(edit self, id: Int) -> Bool {
  index = @drops.find_where(drop => drop.id == id and drop.sips > 0) else return false
  @drops[index].sips -= 1
  true
}

// One of the drops that will do, for an ant to go to. Large and sweet ones are likelier.
pub fn Honeydew.choose(self, edit rng: Rng, will_do: fn(Drop) -> Bool) -> Drop? {
  drops = @drops.filter(drop => drop.sips > 0 and will_do(drop))
  lures = drops.map(drop => F64(drop.sips) * (if drop.is_dabbed { sweetness } else { 1.0 }))
  drops[try rng.weighted(lures)]
}

// Every drop loses a sip to the sun, so that one which no ant can reach doesn't lie there forever.
pub fn Honeydew.evaporate(edit self) {
  for edit drop in @drops { drop.sips = max(drop.sips - 1, 0) }
}

// Removes every drop from a leaf.
pub fn Honeydew.wipe(edit self, leaf: LeafId) { @drops.retain(drop => drop.place.leaf != leaf) }

pub fn Honeydew.step(edit self) {
  for edit drop in @drops {
    drop.radius = mix(drop.radius, sqrt(F32(drop.sips)) * 0.32, tick * 7)
  }

  @drops.retain(drop => drop.sips > 0 or drop.radius > 0.1)
}
