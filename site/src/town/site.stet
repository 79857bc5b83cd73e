// What's going on at one gap. The ledger has the same gap in whole numbers.
import ../canopy/canopy { Canopy }
import ./shores { Pair, Shores }

// `gate` is where the gap is measured, and where ants cross it.
pub data Site { shores: Shores, gate: Pair }

pub fn Site.new(canopy: Canopy, shores: Shores) -> Site {
  Site { shores, gate: shores.facing_pair(canopy) }
}

pub fn Site.width(self, canopy: Canopy) -> F32 { @shores.width(canopy, @gate) }

pub fn Site.move_gate(edit self, canopy: Canopy) { @gate = @shores.narrower(canopy, @gate) }

// The walk from the middle of one leaf, through the gate, to the middle of the other.
pub fn Site.walk(self, canopy: Canopy) -> F32 {
  gate = @shores.middle(canopy, @gate)
  (canopy.leaves[@shores.first].center - gate).length()
    + (canopy.leaves[@shores.second].center - gate).length()
}
