// Rule 2: when a contact is a way across, and where ants cross by it.
import shading { Vec2, direction, vec2 }
import ../../canopy/canopy { Place }
import ../../canopy/leaf { Leaf, spot_of }
import ../../canopy/shores { Pair }
import ../../rules/gap { LeafId }
import ../../rules/ledger { AntId }
import ../../town/contact { Trip }
import ../../town/passage
import ../../town/sewing
import ../helpers/diorama { Diorama, leaf_pointing_at, left_leaf, right_leaf }
import ../helpers/edges { meetings }

const a = 0
const b = 1

fn middle_of(leaf: LeafId) -> Place { Place { leaf, spot: Vec2.zero() } }

// Where a forager steps off its leaf, or none if it's held up.
fn step_off(edit scene: Diorama, forager: AntId) -> Vec2? {
  from = scene.leaf_of(forager)
  while scene.workers[forager].job is :carrying(_) {
    scene.play(1)
    if scene.leaf_of(forager) != from { return scene.at(forager) }
  }

  none
}

fn tip_at_side(x: F32, apart: F32) -> Diorama {
  Diorama([leaf_pointing_at(right_leaf(), x, apart), right_leaf()], [(a, b)])
}

test "a forager crosses where a tip comes within 0.3 units of a side, wherever along it that is" {
  var scene = tip_at_side(F32(each(-19..=19)) / 20, 0.3)
  forager = scene.add_forager(middle_of(each(LeafId(a), b)))
  at = step_off(edit scene, forager) else panic("it was held up")
  expect (at - scene.pins[a].midrib(1)).length() < 0.75
}

test "nobody crosses where a tip is 0.6 units from a side" {
  var scene = tip_at_side(F32(each(-19..=19)) / 20, 0.6)
  forager = scene.add_forager(middle_of(each(LeafId(a), b)))
  expect step_off(edit scene, forager) is none
}

// A leaf's curve stands out farthest from its pegs just beside its base.
test "the half unit is measured to the edge that's drawn, and not to the pegs" {
  apart = each(F32(0.48), 0.52)
  var scene = tip_at_side(each(F32(-0.98), -0.4), apart)
  forager = scene.add_forager(middle_of(a))
  expect (step_off(edit scene, forager) is not none) == (apart < 0.5)
}

// A small leaf lies alongside A, 5 units away, and a team on A has taken hold between them.
fn side_by_side(ants: Int) -> Diorama {
  var scene = Diorama([right_leaf(), Leaf(vec2(11, -13.4), 0, vec2(8.5, 3.3))], [(a, b)])
  scene.play(5)
  scene.add_team(0, a, ants)
  scene.play(60)
  scene
}

// B as it would be if it swung about the gate until its tip was so far from A.
fn swung(scene: Diorama, apart: F32) -> Leaf {
  pivot = scene.pins[b].rim[scene.town.sites[0].gate.second]
  var leaf = copy scene.pins[b]
  while meetings(scene.pins[a], leaf, apart).is_empty() {
    center = pivot + (leaf.center - pivot).rotate(direction(0.005))
    leaf = Leaf(center, leaf.angle + 0.005, leaf.size)
  }

  leaf
}

// Swings B until it touches A, and gives the place where it does.
fn bend_into_contact(edit scene: Diorama) -> Vec2 {
  scene.pins[b] = swung(scene, 0.3)
  scene.play(30)
  (contact, _) = meetings(scene.pins[a], scene.pins[b], 0.3)[0]
  expect 7 < (contact - scene.town.canopy.locate(scene.edge(0, a))).length() < 9
  expect 4.5 < scene.town.sites[0].width(scene.town.canopy) < 5.5
  contact
}

test "a forager crosses where two leaves touch, and not where a team's chain doesn't reach" {
  var scene = side_by_side(1)
  _ = bend_into_contact(edit scene)
  from = each(LeafId(a), b)
  forager = scene.add_forager(scene.edge(0, from))
  at = step_off(edit scene, forager) else panic("it was held up")
  touching = meetings(scene.pins[from], scene.pins[1 - from], 0.5)
  expect touching.any(((off, _)) => (at - off).length() < 0.3)
}

test "a contact somewhere else lets a team neither heave nor sew" {
  var scene = side_by_side(1)
  _ = bend_into_contact(edit scene)
  expect scene.town.sites[0].team?.effort == 0

  scene.town.ledger.store_sip()
  scene.town.ledger.feed(0)
  for index in 0..scene.town.sites[0].seam.stitches.size {
    expect not sewing.sew(edit scene.town, 0, 0, index)
  }
}

test "once the edges part nobody steps off, and an ant that already has still gets over" {
  var scene = side_by_side(1)
  parted = swung(scene, 2)
  contact = bend_into_contact(edit scene)
  first = scene.add_forager(middle_of(a))
  expect step_off(edit scene, first) is not none

  // The second is at the very edge as the leaves part.
  edge = spot_of(scene.pins[a].nearest_peg(contact))
  second = scene.add_forager(Place { leaf: a, spot: edge })
  scene.pins[b] = parted
  expect step_off(edit scene, second) is none
  expect scene.leaf_of(first) == b and parted.spot_at(scene.at(first)) is not none
}

test "where there's both a chain and a contact, a forager takes whichever is on its way" {
  var scene = side_by_side(3)
  contact = bend_into_contact(edit scene)
  (chain, tip) = (scene.edge(0, a), Place { leaf: a, spot: spot_of(0) })
  (start, crosses_at) = each((chain, scene.town.canopy.locate(chain)), (tip, contact))
  forager = scene.add_forager(start)
  at = step_off(edit scene, forager) else panic("it was held up")
  expect (at - crosses_at).length() < 1
}

test "a forager crosses an unfinished seam by its silk, and not at a stitch that's missing" {
  var scene = Diorama([right_leaf(), left_leaf(2)], [(a, b)])
  (sewn, from) = (each(-1, 1), each(LeafId(a), b))
  site = copy scene.town.sites[0]
  scene.add_seam(0, [sewn])
  scene.play(1)

  missing = spot_of(site.shores.peg_on(from, site.gate.shifted(-sewn)))
  forager = scene.add_forager(Place { leaf: from, spot: missing })
  at = step_off(edit scene, forager) else panic("it was held up")
  expect (at - site.shores.middle(scene.town.canopy, site.gate.shifted(sewn))).length() < 0.5
}

// Two long leaves lie side by side and touch for over 10 units. They're sewn at one end of that.
fn sewn_at_one_end() -> Diorama {
  size = vec2(14, 1.5)
  var scene = Diorama([Leaf(Vec2.zero(), 0, size), Leaf(vec2(0, -2.9), 0, size)], [(a, b)])
  scene.town.sites[0].gate = Pair { first: 20, second: 12 }
  scene.finish_seam(0)
  scene.play(1)
  scene
}

test "a forager keeps to a seam, unless a contact saves it more than six units" {
  var scene = sewn_at_one_end()
  (x, crosses_at) = each((F32(-4), F32(-6.3)), (F32(2), F32(2)))
  [start, goal] = [LeafId(a), b].map(leaf => {
    at = scene.pins[leaf].center + vec2(x, 0)
    Place { leaf, spot: scene.pins[leaf].spot_at(at) else panic("it's on the leaf") }
  }) else panic("there are two")

  forager = scene.hatch(start, :carrying(goal))
  at = step_off(edit scene, forager) else panic("it was held up")
  expect (at.x - crosses_at).abs() < 0.6
}

test "a walk to a team is measured by a contact, even if the leaves are sewn somewhere else" {
  scene = sewn_at_one_end()
  trip = Trip { start: vec2(-3, 0), end: vec2(-3, -2.9) }
  expect passage.shortest_walk(scene.town, 0, a, trip) < 3.1
}

// How much longer than a straight line it is to walk over each of a seam's places.
fn detours(scene: Diorama) -> List<F32> {
  site = scene.town.sites[0]
  site.seam.stitches.map(stitch => {
    (start, end) = site.shores.ends(scene.town.canopy, stitch.pair)
    passage.shortest_walk(scene.town, 0, a, Trip { start, end }) - (end - start).length()
  })
}

test "a walk is measured by any of a team's files that reaches, and by none that doesn't" {
  (ants, whole_files) = each((3, 1), (4, 1), (6, 2), (12, 4))
  expect detours(side_by_side(ants)).count(detour => detour < 0.01) == whole_files
}

test "a walk is measured by any stitch of an unfinished seam, and by none that's missing" {
  var scene = Diorama([right_leaf(), left_leaf(2)], [(a, b)])
  scene.add_seam(0, [-1, 1])
  scene.play(1)
  expect detours(scene).map(detour => detour < 0.01) == [true, false, true]
}

test "a forager crosses by whichever of a team's files is on its way" {
  var scene = side_by_side(12)
  pair = copy scene.town.sites[0].seam.stitches[each(0..4)].pair
  start = Place { leaf: a, spot: spot_of(pair.first) }
  forager = scene.hatch(start, :carrying(Place { leaf: b, spot: spot_of(pair.second) }))
  at = step_off(edit scene, forager) else panic("it was held up")
  expect (at - scene.town.canopy.locate(start)).length() < 0.3
}
