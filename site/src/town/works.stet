// How teams are founded, recruit, work and break up.
import shading { Vec2 }
import ../canopy/canopy { Canopy }
import ../canopy/outline { Peg }
import ../canopy/shores { Pair, Shores }
import ../rules/gap { GapId, LeafId, most_air }
import ../rules/ledger { AntId }
import ../rules/recruiting { Call, earshot }
import ../units { hundredths, ticks_in }
import ./chain { Span, best_chain }
import ./contact { Trip }
import ./passage
import ./seam { Seam }
import ./site { Site }
import ./team { Team }
import ./town { Town }

// No ant tries a gap that's wider than this, except as a last resort.
const widest_try = 720

// A gap that has beaten the ants is left alone for so long.
const rest_seconds = 30

// Whether ants would start work here, or have already.
pub fn is_workable(town: Town, gap: GapId) -> Bool {
  (is_narrow(town, gap) or town.sites[gap].is_last_resort) and is_ready_for_work(town, gap)
}

pub fn is_narrow(town: Town, gap: GapId) -> Bool { town.ledger.gaps[gap].width < widest_try }

// Whether nothing but its width could keep ants from working here.
pub fn is_ready_for_work(town: Town, gap: GapId) -> Bool {
  site = town.sites[gap]
  town.ticks >= site.rests_until and not site.seam.is_finished() and town.ledger.is_alive_at(gap)
}

// The teams that an ant can hear, which are those on its own leaf or one crossing away. It can set
// out from `at` once it has gone `lead` units to get there.
pub fn calls(town: Town, leaf: LeafId, at: Vec2, lead: F32 = 0) -> List<Call> {
  var heard = List<Call>()
  for gap, site in town.sites {
    team = site.team else continue
    grip = town.canopy.leaves[team.home].rim[site.shores.peg_on(team.home, site.gate)]

    // No walk is shorter than a straight line, and this saves searching the edges for one.
    if hundredths((grip - at).length()) > earshot { continue }
    walk = walk_between(town, leaf, at, team.home, grip) else continue
    distance = hundredths(lead + walk)
    strength = town.ledger.gaps[gap].haulers
    heard.push(Call { gap, strength, distance, is_progressing: team.is_progressing() })
  }

  heard
}

// The shortest walk with at most one crossing. The routes can't say, since they're only mapped now
// and then, and may prefer to go round by other leaves.
fn walk_between(town: Town, from: LeafId, start: Vec2, to: LeafId, end: Vec2) -> F32? {
  if from == to { return (end - start).length() }
  passage.shortest_walk(town, try town.ledger.way_between(from, to), from, Trip { start, end })
}

// Has an ant take hold at a gap, and founds a team there if there's none. Returns whether it could.
pub fn take_hold(edit town: Town, ant: AntId, gap: GapId) -> Bool {
  leaf = town.ledger.ants[ant].leaf
  if town.sites[gap].team is none { found_team(edit town, gap, leaf) }
  if town.sites[gap].team?.home != leaf or not town.ledger.take_hold(ant, gap) { return false }
  if edit town.sites[gap].team is some(team) { team.enlist(ant) }
  true
}

pub fn leave(edit town: Town, ant: AntId, gap: GapId) {
  town.ledger.let_go(ant)
  if edit town.sites[gap].team is some(team) { team.dismiss(ant) }
}

// The `pairs` at which a team's bodies reach across, if any, and the least `air` that they leave.
data Chains { pairs: List<Pair>, air: Size }

// Finds where the haulers' bodies reach across, and tells the ledger how nearly.
pub fn find_chains(edit town: Town, gap: GapId, bodies: [Span]) {
  edit site = town.sites[gap]
  site.chains.clear()
  var found = chains_at_pegs(town.canopy, site, bodies) else return

  // A slid chain is a way only if its team has no other hold.
  if found.pairs.is_empty() and not town.ledger.gaps[gap].is_closed() {
    found = slid_chain(town.canopy, site.shores, bodies) else return
  }

  town.ledger.measure_chain(gap, found.air)
  site.chains = take found.pairs
}

// Any of a team's files may reach from its own peg to the one that faces it.
fn chains_at_pegs(canopy: Canopy, site: Site, bodies: [Span]) -> Chains? {
  var pairs = List<Pair>(), least = F32.infinity()
  for pair in site.seam.open_pairs() {
    (from, to) = site.shores.ends(canopy, pair)
    file = try best_chain(bodies, body => body.air_to(from), body => body.air_to(to))
    if hundredths(file.air) <= most_air { pairs.push(pair) }
    least = min(least, file.air)
  }

  Chains { pairs, air: hundredths(least) }
}

// Leaves slide, so a chain that has come off its pegs may still meet the edges somewhere else.
fn slid_chain(canopy: Canopy, shores: Shores, bodies: [Span]) -> Chains? {
  (first, second) = (canopy.leaves[shores.first], canopy.leaves[shores.second])
  slid = try best_chain(bodies, body => body.air_to_leaf(first), body => body.air_to_leaf(second))
  air = hundredths(slid.air)
  if air > most_air { return Chains { pairs: [], air } }

  ends = Pair {
    first: first.nearest_peg(slid.first.middle()),
    second: second.nearest_peg(slid.last.middle()),
  }

  Chains { pairs: [ends], air }
}

fn found_team(edit town: Town, gap: GapId, home: LeafId) {
  if not is_workable(town, gap) { return }
  seam = seam_for(town, gap) else {
    town.sites[gap].rests_until = town.ticks + ticks_in(rest_seconds)
    return
  }

  edit site = town.sites[gap]
  site.team = Team(town.canopy, site.shores, seam, home)
  site.seam = seam
}

// A seam that was left unfinished is taken up again. A new one starts as near the gate as it can.
fn seam_for(town: Town, gap: GapId) -> Seam? {
  site = town.sites[gap]
  if site.seam.is_begun() { return site.seam }
  if site.shores.is_obstructed(town.canopy, site.gate) { return none }

  (first, second) = (pegs_in_use(town, site.shores.first), pegs_in_use(town, site.shores.second))
  for shift in [0, 1, -1, 2, -2] {
    start = site.gate.shifted(shift)
    plan = Seam.plan(
      town.canopy,
      site.shores,
      start,
      pair => not first.has(pair.first) and not second.has(pair.second),
    )
    if plan is not none { return plan }
  }

  none
}

fn pegs_in_use(town: Town, leaf: LeafId) -> List<Peg> {
  var pegs = List<Peg>()
  for site in town.sites {
    if not site.shores.has(leaf) { continue }
    for stitch in site.seam.stitches { pegs.push(site.shores.peg_on(leaf, stitch.pair)) }
  }

  pegs
}

pub fn haul(edit town: Town) {
  time = town.time()
  for id in 0..town.sites.size {
    edit site = town.sites[id]
    gap = town.ledger.gaps[id]
    if edit site.team is some(team) {
      team.haul(edit town.canopy, site.shores, site.seam, gap, time)
      if team.has_given_up(gap) { disband(edit town, id, rest_seconds) }
    }
  }
}

pub fn disband(edit town: Town, gap: GapId, resting_seconds: Int) {
  edit site = town.sites[gap]
  team = site.team.take() else return
  for ant in team.crew { town.ledger.let_go(ant) }
  site.chains.clear()
  site.rests_until = town.ticks + ticks_in(resting_seconds)
  if not site.seam.is_begun() { site.seam = Seam {} }
}
