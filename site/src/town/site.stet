// What's going on at one gap. The ledger has the same gap in whole numbers.
import shading { Vec2 }
import ../canopy/canopy { Canopy }
import ../units { hundredths }
import ./seam { Seam }
import ./shores { Pair, Shores }
import ./team { Team }

// `gate` is where the gap is measured. Ants cross it there, unless the only way is a chain that
// meets the edges at another `landing`. No team starts work here before the step `rests_until`.
// `traffic` counts the recent crossings.
pub data Site {
  shores: Shores,
  gate: Pair,
  landing: Pair? = none,
  seam: Seam = Seam {},
  team: Team? = none,
  rests_until: Int = 0,
  traffic: F32 = 0,
}

pub fn Site.new(canopy: Canopy, shores: Shores) -> Site {
  Site { shores, gate: shores.facing_pair(canopy) }
}

pub fn Site.width(self, canopy: Canopy) -> F32 { @shores.width(canopy, @gate) }

// The gate is at a stitch or a team's chain, or else wherever the gap is narrowest.
pub fn Site.move_gate(edit self, canopy: Canopy) {
  @gate = @seam.middle_stitch() else @team?.files[0] else @shores.narrower(canopy, @gate)
}

// Where an ant can get on or off. A finished seam is a road, which can be joined anywhere along it.
pub fn Site.crossings(self) -> List<Pair> {
  if @seam.is_finished() {
    @seam.stitches.map(stitch => stitch.pair)
  } else {
    [@landing else @gate]
  }
}

pub fn Site.crossing_near(self, canopy: Canopy, at: Vec2) -> Pair {
  @crossings().min_by(pair => hundredths((@shores.middle(canopy, pair) - at).length())) else @gate
}

// The walk from the middle of one leaf, through the gate, to the middle of the other.
pub fn Site.walk(self, canopy: Canopy) -> F32 {
  gate = @shores.middle(canopy, @gate)
  (canopy.leaves[@shores.first].center - gate).length()
    + (canopy.leaves[@shores.second].center - gate).length()
}
