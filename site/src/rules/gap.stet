// The gap between two leaves, and the three ways over it. The rules keep their lengths in whole
// hundredths of the canopy's unit. A leaf is some 2,000 of them long.

// Edges that are no farther apart than this are touching.
pub const touching_width = 50

// Each ant in a chain makes it this much longer.
pub const ant_reach = 200

// A chain may leave this much air in one stretch, at either end or between two of its ants.
pub const most_air = 100

pub type LeafId = Size
pub type GapId = Size
pub type Way = contact | chain | seam

// `leaves` is the ledger's own copy of the gap's Shores, so that its proofs rest on nothing that
// other code can write. Only the ledger goes by it.
// `width` is taken at the gate, where ants work. The edges may touch somewhere else, and then it's
// `narrowest` that says so.
// `haulers` counts the ants that have taken hold here, and `stitches` the silk that binds it.
// `air` is the longest stretch that the haulers' bodies leave open, if they've been measured.
pub data Gap {
  leaves: (LeafId, LeafId),
  width: Size,
  narrowest: Size,
  haulers: Size = 0,
  air: Size? = none,
  stitches: Size = 0,
}

// The best way over, anywhere along the gap.
pub fn Gap.way(self) -> Way? {
  claim (result == :seam) == (@stitches > 0)
  claim if result == :contact { is_touching(@narrowest) }
  claim if result == :chain { is_whole(@air) }
  claim (result is none) == (@stitches == 0 and not is_touching(@narrowest) and not is_whole(@air))

  @way_at(@narrowest)
}

// The best way over where the ants work. A contact somewhere else is no help to a team.
pub fn Gap.way_at_gate(self) -> Way? {
  claim (result is none) == (@stitches == 0 and not is_touching(@width) and not is_whole(@air))

  @way_at(@width)
}

// Whether its leaves are sewn together, or touch where the ants work.
pub fn Gap.is_closed(self) -> Bool { @way_at_gate() is some(:contact | :seam) }

// The best way over at a place where the edges are `apart` by so much, or none if an ant would have
// to walk on air.
pub fn Gap.way_at(self, apart: Size) -> Way? {
  if @stitches > 0 { return :seam }
  if apart <= touching_width { return :contact }
  if @air is some(air) and air <= most_air { return :chain }
  none
}

// The claims have README.md's numbers written out, so that they fail if a limit above drifts.
pub spec fn is_touching(apart: Size) -> Bool { apart <= 50 }

pub spec fn is_whole(air: Size?) -> Bool { air is some(stretch) and stretch <= 100 }

pub fn Gap.ants_to_span(self) -> Int {
  claim (result - 1) * 200 < @width <= result * 200

  @width.ceil_div(ant_reach)
}

pub fn Gap.borders(self, leaf: LeafId) -> Bool {
  claim result == [@leaves.0, @leaves.1].has(leaf)

  leaf == @leaves.0 or leaf == @leaves.1
}

// The leaf on the other side from this one.
pub fn Gap.beyond(self, leaf: LeafId) -> LeafId {
  claim if @borders(leaf) { @leaves == (leaf, result) or @leaves == (result, leaf) }

  if leaf == @leaves.0 { @leaves.1 } else { @leaves.0 }
}
