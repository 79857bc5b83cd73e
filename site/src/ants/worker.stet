// What a worker does with its time.
import math { tau }
import shading { direction }
import ../canopy/canopy { Place }
import ../canopy/leaf { spot_of }
import ../rules/gap { GapId, LeafId }
import ../rules/recruiting
import ../town/town { Town }
import ../town/works
import ../units { random_between, tick }
import ./body { Body }
import ./wandering { somewhere_far, somewhere_near, somewhere_on }

// A free ant listens for teams once in so many steps.
const ticks_between_listening = 24

// The chance that an ant with nothing to do goes to try a gap.
const boldness = 0.05

// The chances that it goes for honeydew, and that it goes back for more once it has brought some.
const appetite = 0.16
const loyalty = 0.85

// The chance in each step that a bystander leaves its team.
const restlessness = 0.012

// One forager in so many would sooner build a shortcut than take a long way around.
const foragers_per_pioneer = 3
const drinking_seconds: F32 = 0.9

// An ant is free while it rests, roams or scouts. A scout is off to a gap where there's no team.
// A patrol is an errand to a far leaf, and an ant that's on one heeds no call.
pub type Job =
  | resting(seconds: F32)
  | roaming(Place)
  | patrolling(Place)
  | scouting(GapId)
  | joining(GapId)
  | hauling(GapId)
  | fetching(drop: Int, place: Place)
  | drinking(seconds: F32)
  | carrying(Place)

pub data Worker { body: Body, job: Job = :resting(0), is_laden: Bool = false }

pub fn Worker.is_free(self) -> Bool { @job is :resting(_) | :roaming(_) | :scouting(_) }

pub fn Worker.step(edit self, edit town: Town) {
  @body.ride(town)
  is_listening = @is_free() and (town.ticks + @body.id) % ticks_between_listening == 0
  if is_listening and @best_team(town) is some(gap) { @job = :joining(gap) }

  @job = match @job {
    :resting(seconds) if seconds > 0 => :resting(seconds - tick)
    :resting(_) => @find_work(edit town)
    :roaming(goal) | :patrolling(goal) => @roam(edit town, goal)
    :scouting(gap) => @scout(edit town, gap)
    :joining(gap) => @join(edit town, gap)
    :hauling(gap) => @haul(edit town, gap)
    :fetching(drop, place) => @fetch(edit town, drop, place)
    :drinking(seconds) if seconds > 0 => :drinking(seconds - tick)
    :drinking(_) => homeward(edit town)
    :carrying(goal) => @carry(edit town, goal)
  }
}

fn Worker.best_team(self, town: Town) -> GapId? {
  recruiting.choose(works.calls(town, @body.leaf(town), @body.at))?.gap
}

fn Worker.find_work(self, edit town: Town) -> Job {
  if @is_laden { return homeward(edit town) }
  if town.rng.chance(appetite) and to_honeydew(edit town) is some(job) { return job }
  if town.rng.chance(boldness) and gap_to_try(edit town, @body.leaf(town)) is some(gap) {
    return :scouting(gap)
  }

  :roaming(somewhere_near(edit town, @body.leaf(town)))
}

fn Worker.roam(edit self, edit town: Town, goal: Place) -> Job {
  if @body.travel(edit town, goal) is :under_way { @job } else { rest(edit town) }
}

// A scout founds a team of its own only if there's none to join when it gets to the edge.
fn Worker.scout(edit self, edit town: Town, gap: GapId) -> Job {
  edge = edge_of(town, gap, @body.leaf(town))
  if @body.travel(edit town, edge) is :under_way { return :scouting(gap) }
  if @best_team(town) is some(other) { return :joining(other) }
  if town.sites[gap].team is not none { return rest(edit town) }
  @take_hold(edit town, gap)
}

fn Worker.join(edit self, edit town: Town, gap: GapId) -> Job {
  home = town.sites[gap].team?.home else return rest(edit town)
  match @body.travel(edit town, edge_of(town, gap, home)) {
    :under_way => :joining(gap)
    :arrived => @take_hold(edit town, gap)
    :no_route | :held_up(_) => rest(edit town)
  }
}

fn Worker.take_hold(self, edit town: Town, gap: GapId) -> Job {
  if works.take_hold(edit town, @body.id, gap) { :hauling(gap) } else { rest(edit town) }
}

// An ant that there's no room for soon goes off on an errand, or a good team would draw a mob.
fn Worker.haul(edit self, edit town: Town, gap: GapId) -> Job {
  site = town.sites[gap]
  team = site.team else return :resting(0)
  @body.stand(town, team.station(town.canopy, site.shores, @body.id))
  if not team.is_bystander(@body.id) or not town.rng.chance(restlessness) { return :hauling(gap) }

  works.leave(edit town, @body.id, gap)
  if @is_laden {
    homeward(edit town)
  } else {
    :patrolling(somewhere_far(edit town, @body.leaf(town)))
  }
}

fn Worker.fetch(edit self, edit town: Town, drop: Int, place: Place) -> Job {
  if town.honeydew.find(drop) is none { return to_honeydew(edit town) else rest(edit town) }
  if @forage_toward(edit town, place) is some(job) { return job }

  @is_laden = town.honeydew.sip(drop)
  :drinking(drinking_seconds)
}

fn Worker.carry(edit self, edit town: Town, goal: Place) -> Job {
  if @forage_toward(edit town, goal) is some(job) { return job }

  town.ledger.store_sip()
  @is_laden = false
  if town.rng.chance(loyalty) {
    to_honeydew(edit town) else rest(edit town)
  } else {
    rest(edit town)
  }
}

// Takes a step, and gives the job to go on with, or none once the ant is there. A forager that's
// held up at a gap turns builder, which is how the traffic makes its own shortcuts.
fn Worker.forage_toward(edit self, edit town: Town, goal: Place) -> Job? {
  @body.leave_scent(edit town)
  is_cut_off = not town.routes.joins(@body.leaf(town), goal.leaf)
  would_build = is_cut_off or @body.id % foragers_per_pioneer == 0
  match @body.travel(edit town, goal, would_build: would_build) {
    :under_way => @job
    :arrived => none
    :held_up(gap) => :scouting(gap)
    :no_route => :roaming(somewhere_near(edit town, @body.leaf(town)))
  }
}

// Each ant makes for its own place at a drop's edge.
fn to_honeydew(edit town: Town) -> Job? {
  drop = try town.honeydew.find(try town.honeydew.choose(edit town.rng))
  aside = direction(random_between(edit town.rng, 0, tau)) * (drop.radius + 0.6)
  spot = drop.place.spot + aside / town.canopy.leaves[drop.place.leaf].size
  :fetching(drop.id, Place { ..drop.place, spot: spot / max(spot.length(), 1) })
}

fn homeward(edit town: Town) -> Job {
  nest = town.nest
  :carrying(somewhere_on(edit town, nest))
}

fn rest(edit town: Town) -> Job { :resting(random_between(edit town.rng, 0.1, 1.2)) }

fn edge_of(town: Town, gap: GapId, leaf: LeafId) -> Place {
  site = town.sites[gap]
  Place { leaf, spot: spot_of(site.shores.peg_on(leaf, site.gate)) }
}

fn gap_to_try(edit town: Town, leaf: LeafId) -> GapId? {
  var open = List<GapId>()
  for id, gap in town.ledger.gaps {
    if gap.borders(leaf) and gap.haulers == 0 and works.is_workable(town, id) { open.push(id) }
  }

  town.rng.choice(open)
}
