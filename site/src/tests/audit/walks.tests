// How far an ant has to walk. The ways over a gap are found from the real edges, stitches and
// bodies, without asking where the code would cross.
import shading { Vec2 }
import ../../ants/body { Body, anchor_of }
import ../../canopy/canopy { Place }
import ../../rules/gap { GapId, LeafId }
import ../../town/town { Town }
import ../../world { World }
import ../helpers/edges { meetings, nearest_on_rim }
import ./chains { chain_ends, is_bridged_at }
import ./record { Before, Doubt, crew_of, gap_between, holds, slack }

// An ant that's on its leaf, or touching it, starts from there. One that's out over a gap starts
// where it comes down.
pub fn start_of_walk(before: Before, world: World, index: Size) -> Vec2 {
  body = before.workers[index].body
  (leaf, at) = (before.leaves[body.id], world.workers[index].body.at)
  if world.town.canopy.leaves[leaf].spot_at(at) is not none { return at }
  edge = nearest_on_rim(world.town.canopy.leaves[leaf], at)
  if (edge - at).length() <= 0.5 { return edge }

  landing_of(body, world.town)
}

// The ant's own word for it is checked. It has to be on the leaf, and a copy of the ant that's sent
// to the middle of its leaf has to go straight there first.
fn landing_of(take body: Body, take town: Town) -> Vec2 {
  leaf = body.leaf(town)
  landing = town.canopy.leaves[leaf].place(anchor_of(body))
  expect (nearest_on_rim(town.canopy.leaves[leaf], landing) - landing).length() < 0.01
    or town.canopy.leaves[leaf].spot_at(landing) is not none

  body.ride(town)
  while (body.at - landing).length() > 0.3 {
    left = (body.at - landing).length()
    _ = body.travel(edit town, Place { leaf, spot: Vec2.zero() })
    body.ride(town)
    expect (body.at - landing).length() < left - 0.1
  }

  landing
}

// A new recruit really does set out from where its walk was measured.
pub fn check_setting_out(before: Before, world: World, index: Size) {
  body = world.workers[index].body
  if body.leaf(world.town) != before.leaves[body.id] { return }
  leaf = world.town.canopy.leaves[body.leaf(world.town)]
  start = leaf.spot_at(start_of_walk(before, world, index).mix(leaf.center, 0.0001))
    else panic("a walk starts on a leaf")

  // It has taken one step, which is at most 0.3 units of the leaf before that's stretched.
  expect ((anchor_of(body) - start) * leaf.size).length() < 0.31
}

// From a point on one leaf, to a point on the same leaf or another.
pub data Walk { from: LeafId, start: Vec2, to: LeafId, end: Vec2 }

// The shortest that it can be with at most one crossing. It's infinite if there's no way.
pub fn Walk.length(self, before: Before, world: World, doubt: Doubt) -> F32 {
  if @from == @to { return (@end - @start).length() }
  canopy = world.town.canopy
  gap = gap_between(world, @from, @to) else return F32.infinity()

  // Edges are only tried at points, so a stretch of contact may seem to end a little short.
  contacts = meetings(canopy.leaves[@from], canopy.leaves[@to], 0.5 + slack(doubt))
  by_contact = @shortest_by(contacts) + leeway(doubt, 0.6)
  least = min(by_contact, @shortest_by(@built_ways(before, world, gap, doubt)))

  // A slid chain only counts if there's no other hold, so here the doubt runs the other way.
  opposite: Doubt = if doubt == :surely { :maybe } else { :surely }
  if not @built_ways(before, world, gap, opposite).is_empty() { return least }
  min(least, @by_slid_chain(before, world, gap, doubt))
}

fn leeway(doubt: Doubt, units: F32) -> F32 {
  if doubt == :surely { units } else { -units }
}

fn Walk.by(self, off: Vec2, on: Vec2) -> F32 {
  [off - @start, on - off, @end - on].sum(leg => leg.length())
}

fn Walk.shortest_by(self, ways: [(Vec2, Vec2)]) -> F32 {
  var least = F32.infinity()
  for (off, on) in ways { least = min(least, @by(off, on)) }
  least
}

// Each of a seam's places that's sewn, or that ants' bodies span, and the gate if it's closed.
fn Walk.built_ways(
  self,
  before: Before,
  world: World,
  gap: GapId,
  doubt: Doubt,
) -> List<(Vec2, Vec2)> {
  (canopy, site) = (world.town.canopy, world.town.sites[gap])
  crew = crew_of(before, world, gap, doubt)
  var ways = List<(Vec2, Vec2)>()
  if site.width(canopy) <= 0.5 + slack(doubt) { ways.push(site.shores.ends(canopy, site.gate)) }
  for index, stitch in site.seam.stitches {
    (first, second) = site.shores.ends(canopy, stitch.pair)
    is_sewn = holds(doubt, before.sewn[gap].get(index) == true, stitch.is_sewn)
    if is_sewn or is_bridged_at(first, second, crew, 1 + slack(doubt)) {
      ways.push((first, second))
    }
  }

  ways.map(((first, second)) => if @from < @to { (first, second) } else { (second, first) })
}

// A chain that has slid off its pegs may meet the edges in several places, of which ants know one.
// They cross by the nearest pegs, each of which may be a unit away.
fn Walk.by_slid_chain(self, before: Before, world: World, gap: GapId, doubt: Doubt) -> F32 {
  (here, there) = (world.town.canopy.leaves[@from], world.town.canopy.leaves[@to])
  (crew, air) = (crew_of(before, world, gap, doubt), 1 + slack(doubt))
  var walks = List<F32>()
  for off in chain_ends(here, there, crew, air) {
    for on in chain_ends(there, here, crew, air) { walks.push(@by(off, on)) }
  }

  walks.sort_with((a, b) => a < b)
  walk = if doubt == :surely { walks.last() } else { walks.first() }
  (walk else F32.infinity()) + leeway(doubt, 2)
}
