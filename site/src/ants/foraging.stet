// A worker's jobs as a forager: fetching honeydew, and carrying it to the nest.
import math { tau }
import shading { direction }
import ../canopy/canopy { Place }
import ../town/honeydew { Drop }
import ../town/town { Town }
import ../units { random_between }
import ./wandering { somewhere_near, somewhere_on }
import ./worker { Job, Worker, rest }

// The chance that a forager goes back for more.
const loyalty = 0.85

// One forager in so many would sooner build a shortcut than take a long way around.
const foragers_per_pioneer = 3
const drinking_seconds: F32 = 0.9

pub fn fetch(edit worker: Worker, edit town: Town, drop: Int, place: Place) -> Job {
  if town.honeydew.find(drop) is none { return to_honeydew(edit town) else rest(edit town) }
  if forage_toward(edit worker, edit town, place) is some(job) { return job }

  worker.is_laden = town.honeydew.sip(drop)
  :drinking(drinking_seconds)
}

pub fn carry(edit worker: Worker, edit town: Town, goal: Place) -> Job {
  if forage_toward(edit worker, edit town, goal) is some(job) { return job }

  town.ledger.store_sip()
  worker.is_laden = false
  if town.rng.chance(loyalty) {
    to_honeydew(edit town) else rest(edit town)
  } else {
    rest(edit town)
  }
}

// Takes a step, and gives the job to go on with, or none once the ant is there. A forager that's
// held up at a gap turns builder, which is how the traffic makes its own shortcuts.
fn forage_toward(edit worker: Worker, edit town: Town, goal: Place) -> Job? {
  worker.body.leave_scent(edit town)
  is_cut_off = not town.routes.joins(worker.body.leaf(town), goal.leaf)
  would_build = is_cut_off or worker.body.id % foragers_per_pioneer == 0
  match worker.body.travel(edit town, goal, would_build: would_build) {
    :under_way => worker.job
    :arrived => none
    :held_up(gap) => :scouting(gap)
    :no_route => :roaming(somewhere_near(edit town, worker.body.leaf(town)))
  }
}

// Each ant makes for its own place at a drop's edge.
pub fn to_honeydew(edit town: Town) -> Job? {
  drop = try choose_drop(edit town)
  aside = direction(random_between(edit town.rng, 0, tau)) * (drop.radius + 0.6)
  spot = drop.place.spot + aside / town.canopy.leaves[drop.place.leaf].size
  :fetching(drop.id, Place { ..drop.place, spot: spot / max(spot.length(), 1) })
}

// A colony that's short of silk can't sew its way out to a drop, so it takes what it can walk to.
fn choose_drop(edit town: Town) -> Drop? {
  if town.is_short_of_silk() {
    nest = town.nest()
    near = town.honeydew.choose(edit town.rng, drop => town.routes.joins(nest, drop.place.leaf))
    if near is not none { return near }
  }

  town.honeydew.choose(edit town.rng, _ => true)
}

pub fn homeward(edit town: Town) -> Job {
  nest = town.nest()
  :carrying(somewhere_on(edit town, nest))
}
