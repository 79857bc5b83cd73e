// The proofs cover the ledger, which believes the lengths that it's told. These tests play whole
// worlds, and check each step against the leaves' real edges and the ants' real bodies and jobs.
import random { Rng }
import shading { Vec2, direction }
import ./ants/body { Body, anchor_of }
import ./ants/worker { Worker }
import ./canopy/leaf { Leaf }
import ./edges { meetings }
import ./paint/shapes { distance_to_segment }
import ./rules/gap { GapId, LeafId }
import ./rules/ledger { AntId }
import ./town/shores { Pair }
import ./town/team { Team }
import ./town/town { Town }
import ./units { random_between, ticks_in }
import ./world { World }

// What has to be remembered from before a step.
data Before {
  leaves: List<LeafId>,
  sewn: List<List<Bool>>,
  workers: List<Worker>,
  teams: List<Team?>,
}

fn remember(world: World) -> Before {
  Before {
    leaves: world.town.ledger.ants.map(ant => ant.leaf),
    sewn: world.town.sites.map(site => site.seam.stitches.map(stitch => stitch.is_sewn)),
    workers: world.workers,
    teams: world.town.sites.map(site => site.team),
  }
}

fn haulers_at(world: World, gap: GapId) -> List<Body> {
  world.workers.filter(worker => worker.job == :hauling(gap)).map(worker => worker.body)
}

// Points a tenth of a unit apart, from an ant's tail to its jaws, as it's drawn.
fn points_of(body: Body) -> List<Vec2> {
  List.filled_by(21, k => body.at + body.facing * (F32(k - 10) / 10))
}

fn come_within(air: F32, these: [Vec2], those: [Vec2]) -> Bool {
  (these[0] - those[0]).length() <= air + 4
    and these.any(here => those.any(there => (here - there).length() <= air))
}

fn come_to(leaf: Leaf, air: F32, points: [Vec2]) -> Bool {
  for peg, from in leaf.rim {
    to = leaf.rim[(peg + 1) % leaf.rim.size]
    if points.any(at => distance_to_segment(at, from, to) <= air) { return true }
  }

  leaf.spot_at(points[0]) is not none
}

// Whether these bodies lead from one leaf to another, with no more than so much air at a time.
fn is_bridged(from: Leaf, to: Leaf, bodies: [Body], air: F32) -> Bool {
  var left = bodies.map(points_of), reached = left.filter(points => come_to(from, air, points))
  while reached.pop() is some(last) {
    if come_to(to, air, last) { return true }
    left.retain(points => points != last and not reached.has(points))
    reached.append(left.filter(points => come_within(air, last, points)))
  }

  false
}

fn body_of(world: World, ant: AntId) -> Body {
  bodies = world.workers.map(worker => worker.body) + world.nurses.map(nurse => nurse.body)
  bodies.first_where(body => body.id == ant) else panic("every ant has a body")
}

// What the audit has seen, so that it can't pass by seeing nothing.
data Seen {
  crossings: Int = 0,
  by_chain: Int = 0,
  by_bare_contact: Int = 0,
  stitches: Int = 0,
  choices: Int = 0,
  next_door: Int = 0,
}

fn check_crossings(before: Before, world: World, edit seen: Seen) {
  town = world.town
  for ant, from in before.leaves {
    to = town.ledger.ants[ant].leaf
    if to == from { continue }
    gap = town.canopy.neighbors.find((min(from, to), max(from, to))) else panic("it flew")
    site = town.sites[gap]
    seen.crossings += 1

    // It has to step off and come down by a stitch, at a contact or along a chain.
    (here, there, body) = (town.canopy.leaves[from], town.canopy.leaves[to], body_of(world, ant))
    landing = there.place(anchor_of(body))
    stitches = site.seam.stitches.map(stitch => site.shores.middle(town.canopy, stitch.pair))
    is_by_silk = [body.at, landing].all(at => stitches.any(stitch => is_at(at, stitch)))
    if site.seam.is_begun() and is_by_silk { continue }

    contacts = meetings(here, there, 0.5 + slack(:maybe))
    if contacts.any(((off, on)) => is_at(body.at, off) and is_at(landing, on)) {
      if site.team is none and not site.seam.is_begun() { seen.by_bare_contact += 1 }
      continue
    }

    // Taking a body as points can add a hundredth to the air.
    chain = haulers_at(world, gap)
    expect is_bridged(here, there, chain, 1.01)

    // The ant's path has to follow that chain, and not cross the air somewhere else.
    for k in 0..=10 {
      at = body.at.mix(landing, F32(k) / 10)
      is_on_leaf = here.spot_at(at) is not none or there.spot_at(at) is not none
      expect is_on_leaf or chain.any(link => come_within(2, [at], points_of(link)))
    }

    seen.by_chain += 1
  }
}

// An ant's middle may be a stride from where it steps, and keeps a little inside the drawn edge.
fn is_at(ant: Vec2, place: Vec2) -> Bool { (ant - place).length() <= 0.5 }

// Leaves that touch are a way across, even if no ant happens to want one.
fn check_contacts(world: World) {
  leaves = world.town.canopy.leaves
  for gap in world.town.ledger.gaps {
    (a, b) = (leaves[gap.leaves.0], leaves[gap.leaves.1])
    match gap.way() {
      some(:seam) => continue
      some(:contact) => expect not meetings(a, b, 0.5 + slack(:maybe)).is_empty()
      some(:chain) | none => expect meetings(a, b, 0.5 + slack(:surely)).is_empty()
    }
  }
}

// Other ants take hold, let go and sew during a step, and lengths are rounded. So these questions
// are asked in two ways: what was surely so when an ant had its turn, and what may have been.
type Doubt = surely | maybe

fn holds(doubt: Doubt, was: Bool, is_now: Bool) -> Bool {
  if doubt == :surely { was and is_now } else { was or is_now }
}

fn slack(doubt: Doubt) -> F32 {
  if doubt == :surely { -0.02 } else { 0.02 }
}

fn crew_of(before: Before, world: World, gap: GapId, doubt: Doubt) -> List<Body> {
  var crew = List<Body>()
  for index, worker in world.workers {
    hauled = before.workers.get(index)?.job == :hauling(gap) and before.teams[gap] is not none
    if holds(doubt, hauled, worker.job == :hauling(gap)) { crew.push(worker.body) }
  }

  crew
}

// The pairs of points at which an ant could step from one leaf to another, because they touch.
fn contacts_between(world: World, from: LeafId, to: LeafId, doubt: Doubt) -> List<(Vec2, Vec2)> {
  canopy = world.town.canopy
  if not canopy.neighbors.has((min(from, to), max(from, to))) { return [] }
  meetings(canopy.leaves[from], canopy.leaves[to], 0.5 + slack(doubt))
}

// The pairs at which it could because of what the ants have built, or are building.
fn ways_between(
  before: Before,
  world: World,
  from: LeafId,
  to: LeafId,
  doubt: Doubt,
) -> List<(Vec2, Vec2)> {
  canopy = world.town.canopy
  gap = canopy.neighbors.find((min(from, to), max(from, to))) else return []
  (site, sewn) = (world.town.sites[gap], before.sewn[gap])
  was_road = sewn.size > 0 and not sewn.has(false)
  is_open = holds(doubt, sewn.has(true), site.seam.is_begun())
    or site.width(canopy) <= 0.5 + slack(doubt)
    or is_bridged(
      canopy.leaves[from],
      canopy.leaves[to],
      crew_of(before, world, gap, doubt),
      1 + slack(doubt),
    )
  if not is_open { return [] }

  var pairs: List<Pair> = if site.seam.is_finished() { [site.gate] } else { site.crossings() }
  if holds(doubt, was_road, site.seam.is_finished()) {
    for stitch in site.seam.stitches { pairs.push(stitch.pair) }
  }

  ends = pairs.map(pair => site.shores.ends(canopy, pair))
  ends.map(((first, second)) => if from < to { (first, second) } else { (second, first) })
}

fn shortest(start: Vec2, ways: [(Vec2, Vec2)], end: Vec2) -> F32 {
  var walk = F32.infinity()
  for (off, on) in ways {
    walk = min(walk, [off - start, on - off, end - on].sum(leg => leg.length()))
  }

  walk
}

// A team that an ant could join, and the walk to it.
data Offer { gap: GapId, strength: Int, walk: F32 }

fn offers(before: Before, world: World, index: Size, doubt: Doubt) -> List<Offer> {
  (town, body) = (world.town, world.workers[index].body)
  from = before.leaves[body.id]
  leaf = town.canopy.leaves[from]
  start = if leaf.spot_at(body.at) is none {
    leaf.place(anchor_of(before.workers[index].body))
  } else {
    body.at
  }

  var found = List<Offer>()
  for gap, site in town.sites {
    was = before.teams[gap]
    home = site.team?.home else was?.home else continue
    if not holds(doubt, was?.is_progressing() == true, site.team?.is_progressing() == true) {
      continue
    }

    grip = town.canopy.leaves[home].rim[site.shores.peg_on(home, site.gate)]
    ways: List<(Vec2, Vec2)> = if from == home {
      [(start, start)]
    } else {
      ways_between(before, world, from, home, doubt)
    }

    var walk = shortest(start, ways, grip)
    if from != home and (grip - start).length() < 25 {
      // Edges are only tried at points, so a stretch of contact may seem to end a little short.
      leeway: F32 = if doubt == :surely { 0.6 } else { -0.6 }
      walk = min(walk, shortest(start, contacts_between(world, from, home, doubt), grip) + leeway)
    }

    walk += (start - body.at).length()
    if walk <= 24 + slack(doubt) {
      found.push(Offer { gap, strength: crew_of(before, world, gap, doubt).size, walk })
    }
  }

  found
}

// An ant listens every 24 steps while it's free, and a scout also does when it gets to the edge.
fn check_choices(before: Before, world: World, edit seen: Seen) {
  for index, was in before.workers {
    job = world.workers[index].job
    is_due = was.is_free() and (world.town.ticks + was.body.id) % 24 == 0
    if not is_due and not (was.job is :scouting(_) and job != was.job) { continue }

    sure = offers(before, world, index, :surely)
    picked: GapId? = match job {
      :joining(gap) => gap
      :hauling(gap) if world.town.sites[gap].team?.crew[0] != was.body.id => gap
      else => none
    }

    gap = picked else {
      expect sure.is_empty()
      continue
    }

    best = offers(before, world, index, :maybe).first_where(offer => offer.gap == gap)
      else panic("it picked a team that isn't nearby, or isn't making progress")
    for other in sure {
      expect other.strength <= best.strength
      expect other.strength < best.strength or other.walk >= best.walk - 0.02
    }

    seen.choices += 1
    if world.town.sites[gap].team?.home != before.leaves[was.body.id] { seen.next_door += 1 }
  }
}

// While there's a way straight to its team, a recruit neither gives up nor goes round by another
// leaf.
fn check_recruits(before: Before, world: World) {
  for index, was in before.workers {
    :joining(gap) = was.job else continue
    home = world.town.sites[gap].team?.home else continue
    (from, to) = (before.leaves[was.body.id], world.town.ledger.ants[was.body.id].leaf)
    job = world.workers[index].job
    if (job == was.job or job == :hauling(gap)) and (to == from or to == home) { continue }
    expect from != home and ways_between(before, world, from, home, :surely).is_empty()
    expect contacts_between(world, from, home, :surely).is_empty()
  }
}

fn check_stitches(before: Before, world: World, edit seen: Seen) {
  for gap, site in world.town.sites {
    sewn = site.seam.stitches.count(stitch => stitch.is_sewn)
    expect world.town.ledger.gaps[gap].stitches == sewn
    expect world.town.ledger.gaps[gap].haulers == (site.team?.crew.size else 0)
    for index, stitch in site.seam.stitches {
      if not stitch.is_sewn or before.sewn[gap].get(index) == true { continue }
      (first, second) = site.shores.ends(world.town.canopy, stitch.pair)
      expect (first - second).length() <= 0.5
      expect world.nurses.any(nurse => (nurse.body.at - first).length() < 3)
      seen.stitches += 1
    }
  }
}

// Even on a twig that's flung about, an ant moves only so far in a step.
fn check_strides(before: Before, world: World) {
  for id, worker in before.workers {
    expect (world.workers[id].body.at - worker.body.at).length() < 4
  }
}

fn meddle(edit world: World, edit rng: Rng) {
  twigs = copy world.town.canopy.twigs
  for id in 1..twigs.size { world.release(id) }
  match rng.below(6) {
    0 => world.start_gust()
    1 | 2 => world.dab_somewhere()
    else => {
      twig = rng.between(1, twigs.size - 1)
      tip = twigs[twig].point(1)
      world.bend(twig, tip, tip + direction(random_between(edit rng, 0, 6)) * 40)
    }
  }
}

fn audit_step(edit world: World, edit seen: Seen) {
  before = remember(world)
  world.step()
  check_crossings(before, world, edit seen)
  if world.town.ticks % 30 == 0 { check_contacts(world) }
  check_choices(before, world, edit seen)
  check_recruits(before, world)
  check_stitches(before, world, edit seen)
  check_strides(before, world)
}

test "whatever the viewer does, ants join the right teams, cross where they may and sew what touches" {
  set_time_limit(120s)
  (seed, aspect) = each((1, F32(1.6)), (2, F32(0.5)), (3, F32(2.2)))
  var world = World(seed, aspect), rng = random.new(seed), seen = Seen {}
  for step in 0..ticks_in(240) {
    if step % ticks_in(5) == 0 { meddle(edit world, edit rng) }
    audit_step(edit world, edit seen)
  }

  silk = world.town.ledger.silk
  expect seen.crossings > 1000 and seen.by_chain > 100 and seen.stitches > 100 and silk.lost > 10
  expect seen.choices > 500 and seen.next_door > 100 and seen.by_bare_contact > 100
  expect seen.stitches == silk.sewn + silk.lost
}

test "the rules hold in calm weather too" {
  set_time_limit(120s)
  (seed, aspect) = each((3, F32(1.6)), (2, F32(0.5)), (7, F32(1)), (6, F32(2.2)))
  var world = World(seed, aspect), seen = Seen {}
  for _ in 0..ticks_in(270) { audit_step(edit world, edit seen) }
  expect seen.crossings > 1000 and seen.by_chain > 100 and seen.stitches > 100
  expect seen.choices > 500 and seen.next_door > 100 and seen.by_bare_contact > 100
}

test "left alone, a canopy of any shape becomes one town" {
  set_time_limit(120s)
  (seed, aspect) = each((1, F32(1.6)), (4, F32(0.5)), (5, F32(1)), (6, F32(2.2)))
  var world = World(seed, aspect)
  for _ in 0..ticks_in(540) { world.step() }

  town = world.town
  joined = town.canopy.leaves_around(Vec2.zero()).count(leaf => town.routes.joins(town.nest, leaf))
  expect joined * 10 >= town.canopy.leaves.size * 9
  expect town.rooms.all.size >= 35
}
