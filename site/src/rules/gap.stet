// The gap between two leaves, and the three ways over it. The rules keep their lengths in whole
// hundredths of the canopy's unit. A leaf is some 2,000 of them long.

// Edges that are no farther apart than this are touching.
pub const touching_width = 50

// Each ant in a chain makes it this much longer.
pub const ant_reach = 200

pub type LeafId = Size
pub type GapId = Size
pub type Way = contact | chain | seam

// `haulers` counts the ants that have taken hold here, and `stitches` the silk that binds it.
pub data Gap { leaves: (LeafId, LeafId), width: Size, haulers: Size = 0, stitches: Size = 0 }

// The best way over, or none if an ant would have to walk on air.
pub fn Gap.way(self) -> Way? {
  claim (result == :seam) == (@stitches > 0)
  claim if result == :contact { @width <= touching_width }
  claim if result == :chain { @haulers * ant_reach >= @width }
  claim (result is none)
    == (@stitches == 0 and @width > touching_width and @haulers * ant_reach < @width)

  if @stitches > 0 { return :seam }
  if @width <= touching_width { return :contact }
  if @haulers >= @ants_to_span() { return :chain }
  none
}

pub fn Gap.ants_to_span(self) -> Int { @width.ceil_div(ant_reach) }

pub fn Gap.borders(self, leaf: LeafId) -> Bool { leaf == @leaves.0 or leaf == @leaves.1 }

// The leaf on the other side from this one.
pub fn Gap.beyond(self, leaf: LeafId) -> LeafId {
  claim if @borders(leaf) { @leaves == (leaf, result) or @leaves == (result, leaf) }

  if leaf == @leaves.0 { @leaves.1 } else { @leaves.0 }
}
