// The proofs cover the ledger, which believes the lengths that it's told. These tests play whole
// worlds, and check each step against the leaves' real edges and the ants' real bodies and jobs.
import random { Rng }
import shading { direction }
import ../../town/seasons
import ../../units { random_between, ticks_in }
import ../../world { World }
import ../helpers/worlds { is_one_town, stitches_ever }
import ./choices { check_choices, check_crews, check_recruits }
import ./crossings { check_contacts, check_crossings, check_strides }
import ./falls { Falls }
import ./headway { Diaries, check_heaving }
import ./record { Seen, remember }
import ./rooms { check_rooms, has_just_surveyed }
import ./stitches { check_deliveries, check_sips, check_stitches }

// What the audit of one world carries from step to step.
data Audit { diaries: Diaries = Diaries(), falls: Falls = Falls(), seen: Seen = Seen {} }

// Takes the world one step, and checks it.
fn Audit.step(edit self, edit world: World) {
  before = remember(world)

  // A whole world is slow to copy, so heaving is checked ten times a second.
  earlier: World? = if world.town.ticks % 6 == 0 { copy world } else { none }
  world.step()
  if earlier is some(was) { check_heaving(was, world) }
  @diaries.check(before, world, edit @seen)
  @falls.check(before, world, edit @seen)
  check_crossings(before, world, edit @seen)
  if world.town.ticks % 30 == 0 { check_contacts(world) }
  check_choices(before, world, edit @seen)
  check_recruits(before, world)
  check_crews(world)
  check_sips(before, world)
  check_deliveries(before, world, edit @seen)
  check_stitches(before, world, edit @seen)
  check_strides(before, world)
  if has_just_surveyed(world, before.silk.sewn + before.silk.lost) { check_rooms(world.town) }
}

fn Audit.run_for(edit self, edit world: World, seconds: Int) {
  for _ in 0..ticks_in(seconds) { @step(edit world) }
}

fn Audit.expect_plenty(self) {
  expect @seen.crossings > 1000 and @seen.by_chain > 100 and @seen.by_bare_contact > 100
  expect @seen.by_unfinished_seam > 100
  expect @seen.choices > 500 and @seen.next_door > 100
  expect @seen.narrowings > 500 and @seen.stalls > 0
  expect @seen.stitches > 100 and @seen.sips_stored > 100
}

fn meddle(edit world: World, edit rng: Rng) {
  twigs = copy world.town.canopy.twigs
  for id in 1..twigs.size { world.release(id) }
  match rng.below(6) {
    0 => world.start_gust()
    1 | 2 => world.dab_somewhere()
    else => {
      twig = rng.between(1, twigs.size - 1)
      tip = twigs[twig].point(1)
      world.bend(twig, tip, tip + direction(random_between(edit rng, 0, 6)) * 40)
    }
  }
}

// Half of the leaves are picked by their ants, so that they're busy, and often side by side.
fn prune_somewhere(edit world: World, edit rng: Rng) {
  ants = world.town.ledger.ants
  (busy, any_leaf) = (ants[rng.below(ants.size)].leaf, rng.below(world.town.canopy.leaves.size))
  _ = world.prune(if rng.chance(0.5) { busy } else { any_leaf })
}

test "whatever the viewer does, ants join the right teams, cross where they may and sew what touches" {
  set_time_limit(4m)
  (seed, aspect) = each((1, F32(1.6)), (2, F32(0.5)), (3, F32(2.2)))
  var world = World(seed, aspect), rng = random.new(seed), audit = Audit {}
  for step in 0..ticks_in(240) {
    if step % ticks_in(5) == 0 { meddle(edit world, edit rng) }
    audit.step(edit world)
  }

  audit.expect_plenty()
  silk = world.town.ledger.silk
  expect silk.lost > 10 and audit.seen.stitches == silk.sewn + silk.lost
}

test "the rules hold in calm weather too" {
  set_time_limit(4m)
  (seed, aspect) = each((3, F32(1.6)), (2, F32(0.5)), (7, F32(1)), (6, F32(2.2)))
  var world = World(seed, aspect), audit = Audit {}
  audit.run_for(edit world, 270)
  audit.expect_plenty()
}

// In this world, an ant hears a team over a file that leaves almost exactly a unit of air.
test "the rules hold through the gust at dawn" {
  set_time_limit(4m)
  var world = World(33, 1.6), audit = Audit {}
  audit.run_for(edit world, 290)
  audit.expect_plenty()
}

test "the town reaches outlying leaves within fifteen minutes, and the rules hold all the way" {
  set_time_limit(15m)
  (seed, aspect, sprouts) =
    each((44, F32(1.6), 53), (18, F32(2.2), 55), (18, F32(0.5), 57), (5, F32(0.5), 50))
  var world = World(seed, aspect), audit = Audit {}
  expect sprouts - 2 <= world.town.canopy.leaves.size <= sprouts
  while not is_one_town(world) {
    expect world.town.ticks < ticks_in(15 * 60)
    audit.run_for(edit world, 1)
  }

  audit.expect_plenty()
}

test "whatever the viewer prunes, bends and dabs, no ant falls with a leaf, and the rules hold" {
  set_time_limit(8m)
  (seed, aspect) = each((1, F32(1.6)), (2, F32(0.5)), (3, F32(2.2)))
  var world = World(seed, aspect), rng = random.new(seed), audit = Audit {}
  for step in 0..ticks_in(300) {
    if step % ticks_in(5) == 0 { meddle(edit world, edit rng) }
    if step % 200 == 0 { prune_somewhere(edit world, edit rng) }
    audit.step(edit world)
  }

  audit.expect_plenty()
  silk = world.town.ledger.silk
  expect audit.seen.falls >= 12
    and audit.seen.escapes >= 20
    and audit.seen.stitches == silk.sewn + silk.lost
}

test "in one gust after another, each turning leaf is stripped, no ant falls, and the rules hold" {
  set_time_limit(8m)
  (seed, aspect) = each((1, F32(1.6)), (2, F32(0.5)))
  var world = World(seed, aspect), rng = random.new(seed), audit = Audit {}
  for step in 0..ticks_in(300) {
    // Some of these come while a gust is blowing.
    if rng.below(ticks_in(12)) == 0 { world.start_gust() }
    if step % 200 == 0 { prune_somewhere(edit world, edit rng) }
    audit.step(edit world)
  }

  audit.expect_plenty()
  silk = world.town.ledger.silk
  expect audit.seen.stripped_at_once >= 5 and audit.seen.stripped_with_ants >= 5
  expect audit.seen.stitches == silk.sewn + silk.lost
}

test "with six leaves round the nest pruned at once, the rules hold, and the town becomes whole" {
  set_time_limit(15m)
  var world = World(1, 1.6), audit = Audit {}
  while world.town.ticks < ticks_in(150) or not is_one_town(world) {
    expect world.town.ticks < ticks_in(15 * 60)
    if world.town.ticks == ticks_in(150) {
      for leaf in [15, 22, 23, 42, 43, 51] { expect world.prune(leaf) is none }
    }

    audit.run_for(edit world, 1)
  }

  // The clock has started, so three leaves fall by themselves, and the dawn strips a fourth.
  pruned = copy audit.seen.falls
  audit.run_for(edit world, 130)
  audit.expect_plenty()
  expect pruned >= 4 and audit.seen.falls == pruned + 4 and audit.seen.stripped_with_ants == 1
}

test "for half an hour alone, the right rings are rooms, and they only change with a seam or a hole" {
  set_time_limit(15m)
  (seed, aspect) = each((1, F32(1.6)), (2, F32(0.5)), (3, F32(1)), (4, F32(2.2)))
  var world = World(seed, aspect)
  var last_causes = (List<Bool>(), 0), last_rooms = world.town.rooms.all.map(room => room.walls)
  for _ in 0..ticks_in(30 * 60) {
    sewn = stitches_ever(world)
    world.step()
    if not has_just_surveyed(world, sewn) { continue }
    town = world.town
    check_rooms(town)
    causes = (town.sites.map(site => site.seam.is_finished()), seasons.holes(town).size)
    rooms = town.rooms.all.map(room => room.walls)
    expect causes != last_causes or rooms == last_rooms
    (last_causes, last_rooms) = (causes, rooms)
  }
}

// In each of these worlds, two leaves' tips come to be sewn across each other.
test "the right rings are rooms in a grown town that the viewer has tangled" {
  set_time_limit(15m)
  (seed, aspect, seconds) = each((54, F32(0.5), 1060), (21, F32(1.6), 1440))
  var world = World(seed, aspect), rng = random.new(seed)
  for step in 0..ticks_in(seconds) {
    if step > ticks_in(250) and step % 900 == 0 { meddle(edit world, edit rng) }
    if step > ticks_in(250) and step % 700 == 0 { prune_somewhere(edit world, edit rng) }
    sewn = stitches_ever(world)
    world.step()
    if has_just_surveyed(world, sewn) { check_rooms(world.town) }
  }
}
