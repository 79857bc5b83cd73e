// Rule 1: which team an ant joins.
import ../../rules/gap { GapId }
import ../../world { World }
import ./falls { is_living }
import ./record { Before, Doubt, Seen, crew_of, holds, slack }
import ./walks { Walk, check_setting_out, start_of_walk }

// A team that an ant could join, and the walk to it.
data Offer { gap: GapId, strength: Int, walk: F32 }

fn offers(before: Before, world: World, index: Size, doubt: Doubt) -> List<Offer> {
  (town, body) = (world.town, world.workers[index].body)
  from = before.leaves[body.id]
  start = start_of_walk(before, world, index)

  var found = List<Offer>()
  for gap, site in town.sites {
    was = before.teams[gap]
    home = site.team?.home else was?.home else continue

    // headway.tests holds each team to its word.
    if not holds(doubt, was?.is_progressing() == true, site.team?.is_progressing() == true) {
      continue
    }

    grip = town.canopy.leaves[home].rim[site.shores.peg_on(home, site.gate)]
    if (grip - start).length() > 25 { continue }
    onward = Walk { from, start, to: home, end: grip }
    walk = (start - body.at).length() + onward.length(before, world, doubt)
    if walk <= 24 + slack(doubt) {
      found.push(Offer { gap, strength: crew_of(before, world, gap, doubt).size, walk })
    }
  }

  found
}

// An ant listens every 24 steps while it's free, and a scout also does when it gets to the edge.
// On a withered leaf it isn't free, which falls.tests checks.
pub fn check_choices(before: Before, world: World, edit seen: Seen) {
  for index, was in before.workers {
    if not is_living(world, before.leaves[was.body.id]) { continue }
    job = world.workers[index].job
    is_due = was.is_free() and (world.town.ticks + was.body.id) % 24 == 0
    if not is_due and not (was.job is :scouting(_) and job != was.job) { continue }

    sure = offers(before, world, index, :surely)
    picked: GapId? = match job {
      :joining(gap) => gap
      :hauling(gap) if world.town.sites[gap].team?.crew[0] != was.body.id => gap
      else => none
    }

    gap = picked else {
      expect sure.is_empty()
      continue
    }

    best = offers(before, world, index, :maybe).first_where(offer => offer.gap == gap)
      else panic("it picked a team that isn't nearby, or isn't making progress")
    for other in sure {
      expect other.strength <= best.strength
      expect other.strength < best.strength or other.walk >= best.walk - 0.02
    }

    check_setting_out(before, world, index)
    seen.choices += 1
    if world.town.sites[gap].team?.home != before.leaves[was.body.id] { seen.next_door += 1 }
  }
}

// While there's a way straight to its team, a recruit neither gives up nor goes round by another
// leaf, unless its own has withered.
pub fn check_recruits(before: Before, world: World) {
  for index, was in before.workers {
    :joining(gap) = was.job else continue
    home = world.town.sites[gap].team?.home else continue
    (from, to) = (before.leaves[was.body.id], world.town.ledger.ants[was.body.id].leaf)
    if not is_living(world, from) { continue }
    job = world.workers[index].job
    if (job == was.job or job == :hauling(gap)) and (to == from or to == home) { continue }
    straight = Walk { from, start: was.body.at, to: home, end: was.body.at }
    expect not straight.length(before, world, :surely).is_finite()
  }
}

// A team, the ledger and the ants themselves all agree on who is hauling.
pub fn check_crews(world: World) {
  ledger = world.town.ledger
  for gap, site in world.town.sites {
    expect ledger.gaps[gap].haulers == (site.team?.crew.size else 0)
    team = site.team else continue
    for worker in world.workers {
      is_hauling = worker.job == :hauling(gap)
      expect team.crew.has(worker.body.id) == is_hauling
      expect (ledger.ants[worker.body.id].hold == gap) == is_hauling
    }
  }
}
