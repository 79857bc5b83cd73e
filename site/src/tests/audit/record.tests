// What the audit remembers, and what it has seen.
import ../../ants/body { Body }
import ../../ants/worker { Worker }
import ../../canopy/shores { Shores }
import ../../rules/gap { GapId, LeafId }
import ../../rules/life { Phase }
import ../../rules/silk { Silk }
import ../../town/honeydew { Drop }
import ../../town/team { Team }
import ../../world { World }

// What has to be remembered from before a step.
pub data Before {
  leaves: List<LeafId>,
  clingers: List<Size>,
  needed_leaves: List<LeafId>,
  phases: List<Phase>,
  is_gust_starting: Bool,
  sewn: List<List<Bool>>,
  workers: List<Worker>,
  teams: List<Team?>,
  silk: Silk,
  drops: List<Drop>,
}

pub fn remember(world: World) -> Before {
  ants = world.town.ledger.ants
  Before {
    leaves: ants.map(ant => ant.leaf),
    clingers: List
      .filled_by(ants.size, id => Size(id))
      .filter(id => ants[id].clings_to is not none),
    needed_leaves: ants.map(ant => ant.leaf) + ants.filter_map(ant => ant.clings_to),
    phases: world.town.ledger.lives.all.map(life => life.phase),
    is_gust_starting: world.town.canopy.gust_left == 7,
    sewn: world.town.sites.map(site => site.seam.stitches.map(stitch => stitch.is_sewn)),
    workers: world.workers,
    teams: world.town.sites.map(site => site.team),
    silk: world.town.ledger.silk,
    drops: world.town.honeydew.drops,
  }
}

// What the audit has seen, so that it can't pass by seeing nothing.
pub data Seen {
  crossings: Int = 0,
  by_chain: Int = 0,
  by_bare_contact: Int = 0,
  by_unfinished_seam: Int = 0,
  stitches: Int = 0,
  sips_stored: Int = 0,
  choices: Int = 0,
  next_door: Int = 0,
  narrowings: Int = 0,
  stalls: Int = 0,
  falls: Int = 0,
  escapes: Int = 0,
  stripped_at_once: Int = 0,
  stripped_with_ants: Int = 0,
}

// Other ants take hold, let go and sew during a step, and lengths are rounded. So these questions
// are asked in two ways: what was surely so when an ant had its turn, and what may have been.
pub type Doubt = surely | maybe

pub fn holds(doubt: Doubt, was: Bool, is_now: Bool) -> Bool {
  if doubt == :surely { was and is_now } else { was or is_now }
}

pub fn slack(doubt: Doubt) -> F32 {
  if doubt == :surely { -0.02 } else { 0.02 }
}

pub fn gap_between(world: World, a: LeafId, b: LeafId) -> GapId? {
  world.town.canopy.neighbors.find(Shores { first: min(a, b), second: max(a, b) })
}

pub fn haulers_at(world: World, gap: GapId) -> List<Body> {
  world.workers.filter(worker => worker.job == :hauling(gap)).map(worker => worker.body)
}

pub fn crew_of(before: Before, world: World, gap: GapId, doubt: Doubt) -> List<Body> {
  var crew = List<Body>()
  for index, worker in world.workers {
    hauled = before.workers.get(index)?.job == :hauling(gap) and before.teams[gap] is not none
    if holds(doubt, hauled, worker.job == :hauling(gap)) { crew.push(worker.body) }
  }

  crew
}
