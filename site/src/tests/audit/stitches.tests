// Rule 3: stitches, and the silk that they're made of. Each unit is followed from a drop to an ant,
// the larder, a larva and a stitch.
import shading { Vec2 }
import ../../units { ticks_in }
import ../../world { World }
import ./record { Before, Seen }

pub fn check_stitches(before: Before, world: World, edit seen: Seen) {
  var unpaid = new_stitches(before, world)
  seen.stitches += unpaid.size
  for larva, silk in world.town.ledger.silk.larvae {
    had = before.silk.larvae[larva]
    if silk == had { continue }
    [nurse] = world.nurses.filter(nurse => nurse.larva == larva) else panic("it has one nurse")
    if silk > had {
      expect nurse.body.leaf(world.town) == world.town.nest()
      continue
    }

    stitch = unpaid.find_where(at => (nurse.body.at - at).length() < 3)
      else panic("a larva paid for a stitch that its nurse didn't sew")
    _ = unpaid.remove(stitch)
    expect silk == had - 1
  }

  expect unpaid.is_empty()
}

fn new_stitches(before: Before, world: World) -> List<Vec2> {
  var found = List<Vec2>()
  for gap, site in world.town.sites {
    sewn = site.seam.stitches.count(stitch => stitch.is_sewn)
    expect world.town.ledger.gaps[gap].stitches == sewn
    for index, stitch in site.seam.stitches {
      if not stitch.is_sewn or before.sewn[gap].get(index) == true { continue }
      (first, second) = site.shores.ends(world.town.canopy, stitch.pair)
      expect (first - second).length() <= 0.5
      found.push(first)
    }
  }

  found
}

// Silk is gathered only as ants put their loads down in the nest, and while the larder has room.
pub fn check_deliveries(before: Before, world: World, edit seen: Seen) {
  var sips = 0
  for index, was in before.workers {
    worker = world.workers[index]
    if not was.is_laden or worker.is_laden { continue }
    expect worker.body.leaf(world.town) == world.town.nest()
    sips += 1
  }

  stored = min(sips, 90 - before.silk.larder)
  expect world.town.ledger.silk.gathered == before.silk.gathered + stored
  seen.sips_stored += stored
}

// Each load is one sip from a drop that the ant is at. The sun also takes one every six seconds.
pub fn check_sips(before: Before, world: World) {
  town = world.town
  var drunk = List.filled(town.canopy.leaves.size, 0)
  dried = if town.ticks % ticks_in(6) == 1 { 1 } else { 0 }
  for drop in town.honeydew.drops {
    was = before.drops.first_where(other => other.id == drop.id) else continue
    drunk[drop.place.leaf] += max(was.sips - dried, 0) - drop.sips
  }

  for index, was in before.workers {
    if was.is_laden or not world.workers[index].is_laden { continue }
    body = world.workers[index].body
    drunk[body.leaf(town)] -= 1

    // A team can stretch a leaf by several units, so this is measured as if it were at rest.
    leaf = town.canopy.leaves[body.leaf(town)]
    spot = leaf.spot_at(body.at.mix(leaf.center, 0.0001)) else panic("it drinks on its leaf")
    expect before.drops.any(drop => {
      drop.place.leaf == body.leaf(town) and ((drop.place.spot - spot) * leaf.size).length() < 3.1
    })
  }

  expect drunk.all(sips => sips == 0)
}
