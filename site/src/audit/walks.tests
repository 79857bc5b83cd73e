// How far an ant has to walk. The ways over a gap are found from the real edges, stitches and
// bodies, without asking where the code would cross.
import shading { Vec2 }
import ../edges { meetings }
import ../rules/gap { GapId, LeafId }
import ../world { World }
import ./chains { chain_ends, is_bridged_at }
import ./record { Before, Doubt, crew_of, holds, slack }

// From a point on one leaf, to a point on the same leaf or another.
pub data Walk { from: LeafId, start: Vec2, to: LeafId, end: Vec2 }

// The shortest that it can be with at most one crossing. It's infinite if there's no way.
pub fn Walk.length(self, before: Before, world: World, doubt: Doubt) -> F32 {
  if @from == @to { return (@end - @start).length() }
  canopy = world.town.canopy
  gap = canopy.neighbors.find((min(@from, @to), max(@from, @to))) else return F32.infinity()

  // Edges are only tried at points, so a stretch of contact may seem to end a little short.
  contacts = meetings(canopy.leaves[@from], canopy.leaves[@to], 0.5 + slack(doubt))
  by_contact = @shortest_by(contacts) + leeway(doubt, 0.6)
  ways = @built_ways(before, world, gap, doubt)
  by_work = if ways.is_empty() {
    @by_slid_chain(before, world, gap, doubt)
  } else {
    @shortest_by(ways)
  }

  min(by_contact, by_work)
}

fn leeway(doubt: Doubt, units: F32) -> F32 {
  if doubt == :surely { units } else { -units }
}

fn Walk.by(self, off: Vec2, on: Vec2) -> F32 {
  [off - @start, on - off, @end - on].sum(leg => leg.length())
}

fn Walk.shortest_by(self, ways: [(Vec2, Vec2)]) -> F32 {
  var least = F32.infinity()
  for (off, on) in ways { least = min(least, @by(off, on)) }
  least
}

// Each of a seam's places that's sewn, or that ants' bodies span, and the gate if it's closed.
fn Walk.built_ways(
  self,
  before: Before,
  world: World,
  gap: GapId,
  doubt: Doubt,
) -> List<(Vec2, Vec2)> {
  (canopy, site) = (world.town.canopy, world.town.sites[gap])
  crew = crew_of(before, world, gap, doubt)
  var ways = List<(Vec2, Vec2)>()
  if site.width(canopy) <= 0.5 + slack(doubt) { ways.push(site.shores.ends(canopy, site.gate)) }
  for index, stitch in site.seam.stitches {
    (first, second) = site.shores.ends(canopy, stitch.pair)
    is_sewn = holds(doubt, before.sewn[gap].get(index) == true, stitch.is_sewn)
    if is_sewn or is_bridged_at(first, second, crew, 1 + slack(doubt)) {
      ways.push((first, second))
    }
  }

  ways.map(((first, second)) => if @from < @to { (first, second) } else { (second, first) })
}

// A chain that has slid off its pegs may meet the edges in several places, of which ants know one.
// They cross by the nearest pegs, each of which may be a unit away.
fn Walk.by_slid_chain(self, before: Before, world: World, gap: GapId, doubt: Doubt) -> F32 {
  (here, there) = (world.town.canopy.leaves[@from], world.town.canopy.leaves[@to])
  (crew, air) = (crew_of(before, world, gap, doubt), 1 + slack(doubt))
  var walks = List<F32>()
  for off in chain_ends(here, there, crew, air) {
    for on in chain_ends(there, here, crew, air) { walks.push(@by(off, on)) }
  }

  walks.sort_with((a, b) => a < b)
  walk = if doubt == :surely { walks.last() } else { walks.first() }
  (walk else F32.infinity()) + leeway(doubt, 2)
}
