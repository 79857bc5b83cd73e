// A worker's jobs as a builder: finding a team or founding one, and hauling.
import ../canopy/canopy { Place }
import ../canopy/leaf { spot_of }
import ../rules/gap { GapId, LeafId }
import ../rules/recruiting
import ../town/town { Town }
import ../town/works
import ./foraging { homeward }
import ./wandering { somewhere_far }
import ./worker { Job, Worker, rest }

// The chance in each step that a bystander leaves its team.
const restlessness = 0.012

pub fn best_team(worker: Worker, town: Town) -> GapId? {
  footing = town.canopy.locate(worker.body.footing(town))
  lead = (footing - worker.body.at).length()
  recruiting.choose(works.calls(town, worker.body.leaf(town), footing, lead: lead))?.gap
}

// A scout founds a team of its own only if there's none to join when it gets to the edge.
pub fn scout(edit worker: Worker, edit town: Town, gap: GapId) -> Job {
  edge = edge_of(town, gap, worker.body.leaf(town))
  if worker.body.travel(edit town, edge) is :under_way { return :scouting(gap) }
  if best_team(worker, town) is some(other) { return :joining(other) }
  if town.sites[gap].team is not none { return rest(edit town) }
  take_hold(worker, edit town, gap)
}

pub fn join(edit worker: Worker, edit town: Town, gap: GapId) -> Job {
  home = town.sites[gap].team?.home else return rest(edit town)
  match worker.body.make_for(edit town, edge_of(town, gap, home)) {
    :under_way => :joining(gap)
    :arrived => take_hold(worker, edit town, gap)
    :no_route | :held_up(_) => rest(edit town)
  }
}

fn take_hold(worker: Worker, edit town: Town, gap: GapId) -> Job {
  if works.take_hold(edit town, worker.body.id, gap) { :hauling(gap) } else { rest(edit town) }
}

// An ant that there's no room for soon goes off on an errand, or a good team would draw a mob.
pub fn haul(edit worker: Worker, edit town: Town, gap: GapId) -> Job {
  site = town.sites[gap]
  team = site.team else return :resting(0)
  worker.body.stand(town, team.station(town.canopy, site.shores, worker.body.id))
  if not team.is_bystander(worker.body.id) or not town.rng.chance(restlessness) {
    return :hauling(gap)
  }

  works.leave(edit town, worker.body.id, gap)
  if worker.is_laden {
    homeward(edit town)
  } else {
    :patrolling(somewhere_far(edit town, worker.body.leaf(town)))
  }
}

pub fn edge_of(town: Town, gap: GapId, leaf: LeafId) -> Place {
  site = town.sites[gap]
  Place { leaf, spot: spot_of(site.shores.peg_on(leaf, site.gate)) }
}

pub fn gap_to_try(edit town: Town, leaf: LeafId) -> GapId? {
  var open = List<GapId>()
  for gap, site in town.sites {
    if not site.shores.has(leaf) or town.ledger.gaps[gap].haulers > 0 { continue }
    if works.is_workable(town, gap) { open.push(gap) }
  }

  town.rng.choice(open)
}
