// Teams at the nest of a new town. Their ants are only in the ledger, and do nothing but haul.
import ../../rules/gap { GapId }
import ../../town/chain { Span }
import ../../town/town { Town }
import ../../town/works
import ../../units { ticks_in }

// The narrowest gap beside the nest that takes a chain of just so many ants.
pub fn gap_by_nest(town: Town, ants: Int) -> GapId {
  town.ledger.gaps.find_where(gap => gap.borders(town.nest()) and gap.ants_to_span() == ants)
    else panic("the nest has no such gap")
}

pub fn add_haulers(edit town: Town, gap: GapId, count: Int) {
  for _ in 0..count {
    ant = town.ledger.hatch(town.nest())
    expect works.take_hold(edit town, ant, gap)
  }
}

// These haulers have no bodies that walk, so they're taken to be at their stations.
pub fn report_stations(edit town: Town) {
  for gap in 0..town.sites.size {
    site = town.sites[gap]
    team = site.team else continue
    stations = team.crew.map(ant => team.station(town.canopy, site.shores, ant))
    leaf = town.canopy.leaves[team.home]
    bodies = stations.map(its => Span.of_ant(leaf.place(its.spot) + its.reach, its.facing))
    works.find_chains(edit town, gap, bodies)
  }
}

pub fn pass(edit town: Town, seconds: Int) {
  for _ in 0..ticks_in(seconds) {
    town.step()
    report_stations(edit town)
  }
}
