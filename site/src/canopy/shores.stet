// The two leaves that face each other over a gap. The ledger keeps its own copy of them for its
// proofs, and all other code goes by this one.
import shading { Vec2 }
import ../canopy/canopy { Canopy }
import ../canopy/outline { Peg, step_from }
import ../rules/gap { LeafId }

pub data Shores { first: LeafId, second: LeafId }

// A peg on each of the two leaves.
pub data Pair { first: Peg, second: Peg }

// The pair that's so many pegs along the gap. Facing edges count their pegs in opposite directions.
pub fn Pair.shifted(self, steps: Int) -> Pair {
  Pair { first: step_from(@first, steps), second: step_from(@second, -steps) }
}

pub fn Shores.has(self, leaf: LeafId) -> Bool { leaf == @first or leaf == @second }

pub fn Shores.other_than(self, leaf: LeafId) -> LeafId {
  if leaf == @first { @second } else { @first }
}

pub fn Shores.peg_on(self, leaf: LeafId, pair: Pair) -> Peg {
  if leaf == @first { pair.first } else { pair.second }
}

pub fn Shores.ends(self, canopy: Canopy, pair: Pair) -> (Vec2, Vec2) {
  (canopy.leaves[@first].rim[pair.first], canopy.leaves[@second].rim[pair.second])
}

pub fn Shores.middle(self, canopy: Canopy, pair: Pair) -> Vec2 {
  (from, to) = @ends(canopy, pair)
  from.mix(to, 0.5)
}

pub fn Shores.width(self, canopy: Canopy, pair: Pair) -> F32 {
  (from, to) = @ends(canopy, pair)
  (to - from).length()
}

// From a pair's peg on this leaf to its peg on the other.
pub fn Shores.across_from(self, canopy: Canopy, leaf: LeafId, pair: Pair) -> Vec2 {
  (from, to) = @ends(canopy, pair)
  if leaf == @first { to - from } else { from - to }
}

// The direction from this leaf to the other, square to their edges at a pair.
pub fn Shores.normal_from(self, canopy: Canopy, leaf: LeafId, pair: Pair) -> Vec2 {
  along = @middle(canopy, pair.shifted(1)) - @middle(canopy, pair.shifted(-1))
  along.perpendicular().normalize_or_zero() * (if leaf == @first { -1 } else { 1 })
}

// Moves each of a pair's pegs toward the other, by `distance` or until they meet.
pub fn Shores.draw_in(self, edit canopy: Canopy, pair: Pair, distance: F32) {
  across = @across_from(canopy, @first, pair)
  offset = across.normalize_or_zero() * min(distance, across.length() / 2)
  canopy.leaves[@first].tug(pair.first, offset)
  canopy.leaves[@second].tug(pair.second, -offset)
}

// How far a pair's two pegs have been pulled out of their leaves' shapes, together.
pub fn Shores.stretch(self, canopy: Canopy, pair: Pair) -> F32 {
  (canopy.leaves[@first].give[pair.first] - canopy.leaves[@second].give[pair.second]).length()
}

// Whether a third leaf reaches into the circle that a pair spans, and so would be sewn over.
pub fn Shores.is_obstructed(self, canopy: Canopy, pair: Pair) -> Bool {
  (middle, radius) = (@middle(canopy, pair), @width(canopy, pair) / 2)
  for id, leaf in canopy.leaves {
    if @has(id) or leaf.is_gone() { continue }
    is_near = (leaf.rim[leaf.nearest_peg(middle)] - middle).length() < radius
    if is_near or leaf.spot_at(middle) is not none { return true }
  }

  false
}

// A first guess at where the leaves are closest.
pub fn Shores.facing_pair(self, canopy: Canopy) -> Pair {
  (a, b) = (canopy.leaves[@first], canopy.leaves[@second])
  second = b.nearest_peg(a.rim[a.nearest_peg(b.center)])
  Pair { first: a.nearest_peg(b.rim[second]), second }
}

// The closest pair within a peg of this one. Leaves move little in a step, so that's enough to
// follow the narrowest part of a gap.
pub fn Shores.narrower(self, canopy: Canopy, pair: Pair) -> Pair {
  var best = pair, least = @width(canopy, pair)
  for a in -1..=1 {
    for b in -1..=1 {
      other = Pair { first: step_from(pair.first, a), second: step_from(pair.second, b) }
      width = @width(canopy, other)
      if width < least { (best, least) = (other, width) }
    }
  }

  best
}
