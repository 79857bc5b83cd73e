// What's going on at one gap. The ledger has the same gap in whole numbers.
import shading { Vec2 }
import ../canopy/canopy { Canopy }
import ../canopy/leaf { spot_of }
import ../canopy/shores { Pair, Shores }
import ../rules/gap { LeafId, touching_width }
import ../units { hundredths }
import ./contact { Crossing, Foothold, Trip }
import ./seam { Seam }
import ./team { Team }

// `gate` is where ants work on the gap, and `chains` are where its team's bodies reach across.
// No team starts work here before the step `rests_until`. `traffic` counts the recent crossings.
// A gap `is_last_resort` if no open ways and narrow gaps lead from one of its leaves to the other.
pub data Site {
  shores: Shores,
  gate: Pair,
  chains: List<Pair> = [],
  seam: Seam = Seam {},
  team: Team? = none,
  rests_until: Int = 0,
  is_last_resort: Bool = false,
  traffic: F32 = 0,
}

pub fn Site.new(canopy: Canopy, shores: Shores) -> Site {
  Site { shores, gate: shores.facing_pair(canopy) }
}

pub fn Site.width(self, canopy: Canopy) -> F32 { @shores.width(canopy, @gate) }

// The width at a place where the leaves touch, or at the gate if there's none.
pub fn Site.narrowest(self, canopy: Canopy) -> F32 {
  width = @width(canopy)
  if hundredths(width) <= touching_width { return width }
  @best_contact(canopy, @shores.first, @between_middles(canopy), F32.infinity())?.width() else width
}

// The contact that makes a trip from this leaf shortest, if any makes it shorter than `to_beat`.
pub fn Site.best_contact(
  self,
  canopy: Canopy,
  from: LeafId,
  trip: Trip,
  to_beat: F32,
) -> Crossing? {
  across = @shores.normal_from(canopy, from, @gate)
  contact.best(canopy.leaves[from], canopy.leaves[@shores.other_than(from)], across, trip, to_beat)
}

pub fn Site.between_middles(self, canopy: Canopy) -> Trip {
  Trip { start: canopy.leaves[@shores.first].center, end: canopy.leaves[@shores.second].center }
}

// The gate is at a stitch or a team's chain, or else follows a narrow part of the gap.
pub fn Site.move_gate(edit self, canopy: Canopy) {
  @gate = @seam.middle_stitch() else @team?.files[0] else @shores.narrower(canopy, @gate)
}

// The crossing that leaves this leaf at one pair, and comes down on the other leaf at another.
pub fn Site.crossing(self, canopy: Canopy, from: LeafId, off: Pair, on: Pair) -> Crossing {
  Crossing {
    off: @foothold(canopy, from, off),
    on: @foothold(canopy, @shores.other_than(from), on),
  }
}

fn Site.foothold(self, canopy: Canopy, leaf: LeafId, pair: Pair) -> Foothold {
  peg = @shores.peg_on(leaf, pair)
  Foothold { spot: spot_of(peg), at: canopy.leaves[leaf].rim[peg] }
}

// The way over what the ants have built that suits a trip from this leaf, or else the gate.
pub fn Site.usual_crossing(self, canopy: Canopy, from: LeafId, trip: Trip) -> Crossing {
  // A finished seam is a road, and an ant keeps to it for as long as it's going the ant's way.
  if @seam.is_finished() {
    (off, on) = (@stitch_near(canopy, trip.start), @stitch_near(canopy, trip.end))
    return @crossing(canopy, from, off, on)
  }

  pairs = if @seam.is_begun() { @seam.sewn_pairs() } else { @chains }
  best = pairs.min_by(pair => hundredths(trip.by(@crossing(canopy, from, pair, pair)))) else @gate
  @crossing(canopy, from, best, best)
}

fn Site.stitch_near(self, canopy: Canopy, at: Vec2) -> Pair {
  @seam.sewn_pairs().min_by(pair => hundredths((@shores.middle(canopy, pair) - at).length()))
    else @gate
}

// Every pair that's a way over: each stitch, each chain, and the gate if its edges touch.
pub fn Site.bridged_pairs(self, canopy: Canopy) -> List<Pair> {
  var pairs = @seam.sewn_pairs() + @chains
  if hundredths(@width(canopy)) <= touching_width { pairs.push(@gate) }
  pairs
}

// The walk from the middle of one leaf, through the gate, to the middle of the other.
pub fn Site.walk(self, canopy: Canopy) -> F32 {
  gate = @shores.middle(canopy, @gate)
  (canopy.leaves[@shores.first].center - gate).length()
    + (canopy.leaves[@shores.second].center - gate).length()
}
