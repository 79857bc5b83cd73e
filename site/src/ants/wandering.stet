// Places for an ant to go when it has nowhere to be.
import math { tau }
import shading { direction }
import ../canopy/canopy { Place }
import ../rules/gap { LeafId }
import ../town/town { Town }
import ../units { random_between }

const short_walk: F32 = 45

// A place on this leaf, or on one that's a short walk away.
pub fn somewhere_near(edit town: Town, here: LeafId) -> Place {
  somewhere_between(edit town, here, 0, short_walk)
}

// A place that's more than a short walk away, or on this leaf if there's none.
pub fn somewhere_far(edit town: Town, here: LeafId) -> Place {
  somewhere_between(edit town, here, short_walk, F32.infinity())
}

fn somewhere_between(edit town: Town, here: LeafId, least: F32, most: F32) -> Place {
  var leaves = List<LeafId>()
  for leaf in 0..town.canopy.leaves.size {
    if least <= town.routes.cost(here, leaf) < most { leaves.push(leaf) }
  }

  leaf = town.rng.choice(leaves) else here
  somewhere_on(edit town, leaf)
}

pub fn somewhere_on(edit town: Town, leaf: LeafId) -> Place {
  outward = direction(random_between(edit town.rng, 0, tau))
  Place { leaf, spot: outward * random_between(edit town.rng, 0.25, 0.85) }
}
