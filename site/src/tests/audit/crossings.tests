// Rule 2: where ants cross.
import shading { Vec2 }
import ../../ants/body { Body, anchor_of }
import ../../rules/gap { GapId }
import ../../rules/ledger { AntId }
import ../../world { World }
import ../helpers/edges { meetings }
import ../helpers/worlds { bodies_of }
import ./chains { come_within, is_bridged, points_of }
import ./falls { is_missing }
import ./record { Before, Seen, gap_between, haulers_at, slack }

fn body_of(world: World, ant: AntId) -> Body {
  bodies_of(world).first_where(body => body.id == ant) else panic("every ant has a body")
}

pub fn check_crossings(before: Before, world: World, edit seen: Seen) {
  town = world.town
  for ant, from in before.leaves {
    to = town.ledger.ants[ant].leaf
    if to == from { continue }
    gap = gap_between(world, from, to) else panic("it flew")
    site = town.sites[gap]
    seen.crossings += 1

    // It has to step off and come down by a stitch, at a contact or along a chain.
    (here, there, body) = (town.canopy.leaves[from], town.canopy.leaves[to], body_of(world, ant))
    landing = there.place(anchor_of(body))
    if is_along_silk(world, gap, body.at, landing) {
      if site.seam.stitches.any(stitch => not stitch.is_sewn) { seen.by_unfinished_seam += 1 }
      continue
    }

    contacts = meetings(here, there, 0.5 + slack(:maybe))
    if contacts.any(((off, on)) => is_at(body.at, off) and is_at(landing, on)) {
      if site.team is none and not site.seam.is_begun() { seen.by_bare_contact += 1 }
      continue
    }

    // Taking a body as points can add a hundredth to the air.
    chain = haulers_at(world, gap)
    expect is_bridged(here, there, chain, 1.01)

    // The ant's path has to follow that chain, and not cross the air somewhere else.
    for k in 0..=10 {
      at = body.at.mix(landing, F32(k) / 10)
      is_on_leaf = here.spot_at(at) is not none or there.spot_at(at) is not none
      expect is_on_leaf or chain.any(link => come_within(2, [at], points_of(link)))
    }

    seen.by_chain += 1
  }
}

// Whether two points are both at an unbroken run of sewn stitches.
fn is_along_silk(world: World, gap: GapId, off: Vec2, on: Vec2) -> Bool {
  site = world.town.sites[gap]
  var run = List<Vec2>()
  for stitch in site.seam.stitches {
    if stitch.is_sewn {
      run.push(site.shores.middle(world.town.canopy, stitch.pair))
    } else {
      run.clear()
    }

    if [off, on].all(at => run.any(middle => is_at(at, middle))) { return true }
  }

  false
}

// An ant's middle may be a stride from where it steps, and keeps a little inside the drawn edge.
fn is_at(ant: Vec2, place: Vec2) -> Bool { (ant - place).length() <= 0.5 }

// Leaves that touch are a way across, even if no ant happens to want one. A bud has no contacts,
// which falls.tests checks.
pub fn check_contacts(world: World) {
  leaves = world.town.canopy.leaves
  for gap in world.town.ledger.gaps {
    if is_missing(world, gap.leaves.0) or is_missing(world, gap.leaves.1) { continue }
    (a, b) = (leaves[gap.leaves.0], leaves[gap.leaves.1])
    match gap.way() {
      some(:seam) => continue
      some(:contact) => expect not meetings(a, b, 0.5 + slack(:maybe)).is_empty()
      some(:chain) | none => expect meetings(a, b, 0.5 + slack(:surely)).is_empty()
    }
  }
}

// Even on a twig that's flung about, an ant moves only so far in a step.
pub fn check_strides(before: Before, world: World) {
  for id, worker in before.workers {
    expect (world.workers[id].body.at - worker.body.at).length() < 4
  }
}
