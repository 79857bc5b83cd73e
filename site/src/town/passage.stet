// Where along a gap an ant goes over: by a chain, along a seam, or wherever the leaves touch.
import ../rules/gap { GapId, LeafId }
import ./contact { Crossing, Trip }
import ./town { Town, toll }

// The shortest that a trip over a gap can be, by any way that's open.
pub fn shortest_walk(town: Town, gap: GapId, from: LeafId, trip: Trip) -> F32 {
  site = town.sites[gap]
  var least = F32.infinity()
  for pair in site.bridged_pairs(town.canopy) {
    least = min(least, trip.by(site.crossing(town.canopy, from, pair, pair)))
  }

  trip.by(site.best_contact(town.canopy, from, trip, least) else return least)
}

// The crossing for an ant to make for. If there's no way over it's the gate, where the ant will be
// held up.
pub fn choose(town: Town, gap: GapId, from: LeafId, trip: Trip) -> Crossing {
  (site, canopy) = (town.sites[gap], town.canopy)
  usual = site.usual_crossing(canopy, from, trip)

  // Leaves touch on either side of any seam, but that mustn't draw the traffic off it.
  to_beat = match town.ledger.gaps[gap].way_at_gate() {
    some(:seam) => trip.by(usual) - toll(:contact)
    some(:contact | :chain) => trip.by(usual)
    none => F32.infinity()
  }

  site.best_contact(canopy, from, trip, to_beat) else usual
}
