// Rule 1: which team an ant joins.
import shading { Vec2 }
import ../ants/body { anchor_of }
import ../edges { meetings }
import ../rules/gap { GapId, LeafId }
import ../town/shores { Pair }
import ../world { World }
import ./chains { is_bridged }
import ./record { Before, Doubt, Seen, crew_of, holds, slack }

// The pairs of points at which an ant could step from one leaf to another, because they touch.
fn contacts_between(world: World, from: LeafId, to: LeafId, doubt: Doubt) -> List<(Vec2, Vec2)> {
  canopy = world.town.canopy
  if not canopy.neighbors.has((min(from, to), max(from, to))) { return [] }
  meetings(canopy.leaves[from], canopy.leaves[to], 0.5 + slack(doubt))
}

// The pairs at which it could because of what the ants have built, or are building.
fn ways_between(
  before: Before,
  world: World,
  from: LeafId,
  to: LeafId,
  doubt: Doubt,
) -> List<(Vec2, Vec2)> {
  canopy = world.town.canopy
  gap = canopy.neighbors.find((min(from, to), max(from, to))) else return []
  (site, sewn) = (world.town.sites[gap], before.sewn[gap])
  was_road = sewn.size > 0 and not sewn.has(false)
  is_open = holds(doubt, sewn.has(true), site.seam.is_begun())
    or site.width(canopy) <= 0.5 + slack(doubt)
    or is_bridged(
      canopy.leaves[from],
      canopy.leaves[to],
      crew_of(before, world, gap, doubt),
      1 + slack(doubt),
    )
  if not is_open { return [] }

  var pairs: List<Pair> = if site.seam.is_finished() { [site.gate] } else { site.crossings() }
  if holds(doubt, was_road, site.seam.is_finished()) {
    for stitch in site.seam.stitches { pairs.push(stitch.pair) }
  }

  ends = pairs.map(pair => site.shores.ends(canopy, pair))
  ends.map(((first, second)) => if from < to { (first, second) } else { (second, first) })
}

fn shortest(start: Vec2, ways: [(Vec2, Vec2)], end: Vec2) -> F32 {
  var walk = F32.infinity()
  for (off, on) in ways {
    walk = min(walk, [off - start, on - off, end - on].sum(leg => leg.length()))
  }

  walk
}

// A team that an ant could join, and the walk to it.
data Offer { gap: GapId, strength: Int, walk: F32 }

fn offers(before: Before, world: World, index: Size, doubt: Doubt) -> List<Offer> {
  (town, body) = (world.town, world.workers[index].body)
  from = before.leaves[body.id]
  leaf = town.canopy.leaves[from]
  start = if leaf.spot_at(body.at) is none {
    leaf.place(anchor_of(before.workers[index].body))
  } else {
    body.at
  }

  var found = List<Offer>()
  for gap, site in town.sites {
    was = before.teams[gap]
    home = site.team?.home else was?.home else continue

    // headway.tests holds each team to its word.
    if not holds(doubt, was?.is_progressing() == true, site.team?.is_progressing() == true) {
      continue
    }

    grip = town.canopy.leaves[home].rim[site.shores.peg_on(home, site.gate)]
    ways: List<(Vec2, Vec2)> = if from == home {
      [(start, start)]
    } else {
      ways_between(before, world, from, home, doubt)
    }

    var walk = shortest(start, ways, grip)
    if from != home and (grip - start).length() < 25 {
      // Edges are only tried at points, so a stretch of contact may seem to end a little short.
      leeway: F32 = if doubt == :surely { 0.6 } else { -0.6 }
      walk = min(walk, shortest(start, contacts_between(world, from, home, doubt), grip) + leeway)
    }

    walk += (start - body.at).length()
    if walk <= 24 + slack(doubt) {
      found.push(Offer { gap, strength: crew_of(before, world, gap, doubt).size, walk })
    }
  }

  found
}

// An ant listens every 24 steps while it's free, and a scout also does when it gets to the edge.
pub fn check_choices(before: Before, world: World, edit seen: Seen) {
  for index, was in before.workers {
    job = world.workers[index].job
    is_due = was.is_free() and (world.town.ticks + was.body.id) % 24 == 0
    if not is_due and not (was.job is :scouting(_) and job != was.job) { continue }

    sure = offers(before, world, index, :surely)
    picked: GapId? = match job {
      :joining(gap) => gap
      :hauling(gap) if world.town.sites[gap].team?.crew[0] != was.body.id => gap
      else => none
    }

    gap = picked else {
      expect sure.is_empty()
      continue
    }

    best = offers(before, world, index, :maybe).first_where(offer => offer.gap == gap)
      else panic("it picked a team that isn't nearby, or isn't making progress")
    for other in sure {
      expect other.strength <= best.strength
      expect other.strength < best.strength or other.walk >= best.walk - 0.02
    }

    seen.choices += 1
    if world.town.sites[gap].team?.home != before.leaves[was.body.id] { seen.next_door += 1 }
  }
}

// While there's a way straight to its team, a recruit neither gives up nor goes round by another
// leaf.
pub fn check_recruits(before: Before, world: World) {
  for index, was in before.workers {
    :joining(gap) = was.job else continue
    home = world.town.sites[gap].team?.home else continue
    (from, to) = (before.leaves[was.body.id], world.town.ledger.ants[was.body.id].leaf)
    job = world.workers[index].job
    if (job == was.job or job == :hauling(gap)) and (to == from or to == home) { continue }
    expect from != home and ways_between(before, world, from, home, :surely).is_empty()
    expect contacts_between(world, from, home, :surely).is_empty()
  }
}

// A team, the ledger and the ants themselves all agree on who is hauling.
pub fn check_crews(world: World) {
  ledger = world.town.ledger
  for gap, site in world.town.sites {
    expect ledger.gaps[gap].haulers == (site.team?.crew.size else 0)
    team = site.team else continue
    for worker in world.workers {
      is_hauling = worker.job == :hauling(gap)
      expect team.crew.has(worker.body.id) == is_hauling
      expect (ledger.ants[worker.body.id].hold == gap) == is_hauling
    }
  }
}
