// What a worker does with its time.
import ../canopy/canopy { Place }
import ../canopy/leaf { spot_of }
import ../rules/gap { GapId, LeafId }
import ../rules/recruiting
import ../town/town { Town }
import ../town/works
import ../units { random_between, tick }
import ./body { Body }
import ./wandering { somewhere_near }

// A free ant listens for teams once in so many steps.
const ticks_between_listening = 24

// The chance that an ant with nothing to do goes to try a gap.
const boldness = 0.05

// An ant is free while it rests, roams or scouts. A scout is off to a gap where there's no team.
pub type Job =
  | resting(seconds: F32)
  | roaming(Place)
  | scouting(GapId)
  | joining(GapId)
  | hauling(GapId)

pub data Worker { body: Body, job: Job = :resting(0) }

pub fn Worker.is_free(self) -> Bool { @job is :resting(_) | :roaming(_) | :scouting(_) }

pub fn Worker.step(edit self, edit town: Town) {
  @body.ride(town)
  is_listening = @is_free() and (town.ticks + @body.id) % ticks_between_listening == 0
  if is_listening and @best_team(town) is some(gap) { @job = :joining(gap) }

  @job = match @job {
    :resting(seconds) if seconds > 0 => :resting(seconds - tick)
    :resting(_) => @find_work(edit town)
    :roaming(goal) => @roam(edit town, goal)
    :scouting(gap) => @scout(edit town, gap)
    :joining(gap) => @join(edit town, gap)
    :hauling(gap) => @haul(town, gap)
  }
}

fn Worker.best_team(self, town: Town) -> GapId? {
  recruiting.choose(works.calls(town, @body.leaf(town), @body.at))?.gap
}

fn Worker.find_work(self, edit town: Town) -> Job {
  if town.rng.chance(boldness) and gap_to_try(edit town, @body.leaf(town)) is some(gap) {
    return :scouting(gap)
  }

  :roaming(somewhere_near(edit town, @body.leaf(town)))
}

fn Worker.roam(edit self, edit town: Town, goal: Place) -> Job {
  if @body.travel(edit town, goal) is :under_way { :roaming(goal) } else { rest(edit town) }
}

// A scout founds a team of its own only if there's none to join when it gets to the edge.
fn Worker.scout(edit self, edit town: Town, gap: GapId) -> Job {
  edge = edge_of(town, gap, @body.leaf(town))
  if @body.travel(edit town, edge) is :under_way { return :scouting(gap) }
  if @best_team(town) is some(other) { return :joining(other) }
  if town.sites[gap].team is not none { return rest(edit town) }
  @take_hold(edit town, gap)
}

fn Worker.join(edit self, edit town: Town, gap: GapId) -> Job {
  home = town.sites[gap].team?.home else return rest(edit town)
  match @body.travel(edit town, edge_of(town, gap, home)) {
    :under_way => :joining(gap)
    :arrived => @take_hold(edit town, gap)
    :no_route | :held_up(_) => rest(edit town)
  }
}

fn Worker.take_hold(self, edit town: Town, gap: GapId) -> Job {
  if works.take_hold(edit town, @body.id, gap) { :hauling(gap) } else { rest(edit town) }
}

fn Worker.haul(edit self, town: Town, gap: GapId) -> Job {
  site = town.sites[gap]
  team = site.team else return :resting(0)
  @body.stand(town, team.station(town.canopy, site.shores, @body.id))
  :hauling(gap)
}

fn rest(edit town: Town) -> Job { :resting(random_between(edit town.rng, 0.1, 1.2)) }

fn edge_of(town: Town, gap: GapId, leaf: LeafId) -> Place {
  site = town.sites[gap]
  Place { leaf, spot: spot_of(site.shores.peg_on(leaf, site.gate)) }
}

fn gap_to_try(edit town: Town, leaf: LeafId) -> GapId? {
  var open = List<GapId>()
  for id, gap in town.ledger.gaps {
    if gap.borders(leaf) and gap.haulers == 0 and works.is_workable(town, id) { open.push(id) }
  }

  town.rng.choice(open)
}
