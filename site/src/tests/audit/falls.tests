// Leaves that wither, fall and bud, and the ants and silk that were on them.
import ../../ants/body { Body }
import ../../canopy/leaf { Leaf }
import ../../rules/gap { LeafId }
import ../../units { ticks_in }
import ../../world { World }
import ../helpers/edges { nearest_on_rim }
import ../helpers/worlds { bodies_of, phase_of }
import ./record { Before, Seen }

pub fn is_living(world: World, leaf: LeafId) -> Bool { phase_of(world, leaf) is :green | :turning }

pub fn is_missing(world: World, leaf: LeafId) -> Bool { phase_of(world, leaf) is :fallen | :bud }

fn is_touching(body: Body, leaf: Leaf) -> Bool {
  leaf.spot_at(body.at) is not none or (nearest_on_rim(leaf, body.at) - body.at).length() <= 0.5
}

// `hanging` has each turning or withered leaf as it last hung. `kept_waiting` counts the steps for
// which a withered one has been empty, or has had silk that leads to a living one. The latest gust
// was at its height in the step `gust_height`.
pub type Falls {
  hanging: Map<LeafId, Leaf> = Map(),
  kept_waiting: Map<LeafId, Int> = Map(),
  gust_height: Int? = none,
}

pub fn Falls.new() -> Falls { Falls {} }

pub fn Falls.check(edit self, before: Before, world: World, edit seen: Seen) {
  town = world.town
  check_ants(before, world, edit seen)
  @check_gust(before, world, edit seen)
  expect town.all_leaves().count(leaf => phase_of(world, leaf) != :green) <= 6
  expect phase_of(world, town.nest()) == :green
  for leaf in town.all_leaves() {
    if not is_living(world, leaf) { check_closed(world, leaf) }
    if is_missing(world, leaf) { check_missing(world, leaf) }
    if phase_of(world, leaf) == :withered { @check_wait(world, leaf) }
    if phase_of(world, leaf) is :turning | :withered {
      @hanging[leaf] = town.canopy.leaves[leaf]
      continue
    }

    was = @hanging.swap_remove(leaf) else continue
    _ = @kept_waiting.swap_remove(leaf)
    if phase_of(world, leaf) != :fallen { continue }
    seen.falls += 1

    // An ant may be drawn over the leaf, if it's on its own or is busy at some other gap.
    for body in bodies_of(world).filter(body => is_touching(body, was)) {
      post = town.ledger.ants[body.id]
      expect is_touching(body, town.canopy.leaves[post.leaf])
        or (post.clings_to is some(far) and far != leaf)
    }
  }
}

fn Falls.check_gust(edit self, before: Before, world: World, edit seen: Seen) {
  town = world.town
  if before.is_gust_starting { @gust_height = town.ticks + 209 }
  for leaf, was in before.phases {
    life = town.ledger.lives.all[leaf]
    if was is :green | :bud { expect life.phase is not (:withered | :fallen) }
    if was != :turning { continue }
    if @gust_height != town.ticks {
      expect life.phase != :fallen and not life.is_stripped()
    } else if before.needed_leaves.has(leaf) {
      expect life.phase == :withered and life.is_stripped()
      seen.stripped_with_ants += 1
    } else {
      expect life.phase == :fallen
      seen.stripped_at_once += 1
    }
  }
}

fn Falls.check_wait(edit self, world: World, leaf: LeafId) {
  ledger = world.town.ledger
  has_silk = ledger.gaps.any(
    gap => gap.borders(leaf) and gap.stitches > 0 and is_living(world, gap.beyond(leaf))
  )

  edit steps = @kept_waiting.get_or_insert(leaf, 0)
  steps = if has_silk or ledger.ants.all(ant => ant.leaf != leaf) { steps + 1 } else { 0 }
  expect steps < ticks_in(6)
}

fn check_ants(before: Before, world: World, edit seen: Seen) {
  town = world.town
  bodies = bodies_of(world)
  expect bodies.size == town.ledger.ants.size and bodies.size >= before.leaves.size
  for body in bodies {
    post = town.ledger.ants[body.id]
    from = before.leaves.get(body.id)
    expect is_living(world, post.leaf) or (from == post.leaf and not is_missing(world, post.leaf))
    if from is some(left) and left != post.leaf and not is_living(world, left) { seen.escapes += 1 }

    // The ledger is only told that an ant has come down when it has.
    if post.clings_to is none and before.clingers.has(body.id) {
      expect is_touching(body, town.canopy.leaves[post.leaf])
    }
  }

  for index, was in before.workers {
    if is_living(world, before.leaves[was.body.id]) { continue }
    expect not world.workers[index].is_free() and world.workers[index].is_laden == was.is_laden
  }
}

fn check_closed(world: World, leaf: LeafId) {
  town = world.town
  expect town.honeydew.drops.all(drop => drop.place.leaf != leaf)
  for gap in town.ledger.gaps_around(leaf) { expect town.sites[gap].team is none }
  for from in town.all_leaves().filter(other => other != leaf) {
    expect not town.routes.joins(from, leaf) and not town.wishes.joins(from, leaf)
  }
}

fn check_missing(world: World, leaf: LeafId) {
  town = world.town
  expect town.rooms.all.all(room => room.walls.all(wall => wall.leaf != leaf))
  for gap in town.ledger.gaps_around(leaf) {
    expect town.ledger.gaps[gap].way() is none and town.sites[gap].seam.stitches.is_empty()
  }
}
