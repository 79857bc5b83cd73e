// Rule 1: which team a free ant hears, and that it then goes to that team.
import shading { Vec2, direction, vec2 }
import ../../canopy/canopy { Place }
import ../../canopy/leaf { Leaf, spot_of }
import ../../canopy/outline { step_from }
import ../../rules/gap { GapId }
import ../../rules/ledger { AntId }
import ../../town/team { Station }
import ../../units { hundredths, ticks_in }
import ../helpers/diorama { Diorama, leaf_pointing_at, leaf_size, left_leaf, right_leaf }

// The free ant is on A. B is to its left, C is below them both, and D is above.
const a = 0
const b = 1
const c = 2
const d = 3

// A leaf whose base is two units clear of another's upper edge, about three units from a point.
fn leaf_above(under: Leaf, near: Vec2) -> Leaf {
  edge = under.rim.filter(at => at.y < 0).min_by(at => hundredths(((at - near).length() - 3).abs()))
    else panic("it has an upper edge")
  peg = under.nearest_peg(edge)
  outward = (under.rim[step_from(peg, -1)] - under.rim[step_from(peg, 1)]).perpendicular()
  angle = outward.y.atan2(outward.x)
  Leaf(edge + direction(angle) * (leaf_size.x + 2), angle, leaf_size)
}

const a_to_b = 0
const a_to_d = 3

// A team of 16 on B has a chain to A, though the cheapest route between them is by C's two seams.
// The ant is on A, so many units' walk from that team.
fn team_next_door(walk: F32) -> (Diorama, AntId) {
  at = vec2(walk - 2.3, -0.6).normalize_or_zero() * (walk - 2.3)
  below = Leaf(vec2(-1.15, 8.6), 0, leaf_size)
  leaves = [right_leaf(), left_leaf(2.3), below, leaf_above(right_leaf(), at)]
  var scene = Diorama(leaves, [(a, b), (a, c), (b, c), (a, d)])
  for gap in [1, 2] { scene.finish_seam(gap) }
  scene.add_team(a_to_b, b, 16)
  scene.play(ticks_in(1))
  expect scene.town.ledger.gaps[a_to_b].way() == :chain and scene.town.routes.first_gap(a, b) == 1

  ant = add_busy_ant(edit scene, at)
  (scene, ant)
}

fn add_busy_ant(edit scene: Diorama, at: Vec2) -> AntId {
  scene.hatch(
    Place { leaf: a, spot: scene.pins[a].spot_at(at) else panic("it's on A") },
    :drinking(60),
  )
}

// Plays on until the ant would listen so many steps later.
fn play_until_due(edit scene: Diorama, ant: AntId, steps: Int) {
  while (scene.town.ticks + steps + ant) % 24 != 0 { scene.play(1) }
}

// Frees the ant just as it's due to listen, and gives the team that it picks.
fn listen(edit scene: Diorama, ant: AntId) -> GapId? {
  play_until_due(edit scene, ant, 1)
  scene.workers[ant].job = :resting(60)
  scene.play(1)
  if scene.workers[ant].job is :joining(gap) { gap } else { none }
}

fn expect_to_take_hold(edit scene: Diorama, ant: AntId, gap: GapId, seconds: Int) {
  for _ in 0..ticks_in(seconds) {
    if scene.workers[ant].job is not :joining(_) { break }
    scene.play(1)
    expect scene.leaf_of(ant) != c
  }

  expect scene.town.ledger.ants[ant].hold == gap
}

test "a team is heard over its own chain, though another route to its leaf is cheaper" {
  var (scene, ant) = team_next_door(5.6)
  expect listen(edit scene, ant) == a_to_b
  expect_to_take_hold(edit scene, ant, a_to_b, 1)
}

test "a strong team next door beats a weak one on the ant's own leaf, if it's within 24 units" {
  (walk, picked) =
    each((F32(5.6), GapId(a_to_b)), (F32(23.5), GapId(a_to_b)), (F32(25), GapId(a_to_d)))
  var (scene, ant) = team_next_door(walk)
  scene.add_team(a_to_d, a, 4)
  scene.play(1)
  expect 2.5 < (scene.town.canopy.locate(scene.edge(a_to_d, a)) - scene.at(ant)).length() < 3.5
  expect listen(edit scene, ant) == picked
}

const b_to_d = 1

// A team on B hauls at D, 10 units' walk from an ant on A. Only a contact could join A to B.
fn team_beyond(apart: F32) -> (Diorama, AntId) {
  far_off = Leaf(vec2(0, 90), 0, leaf_size)
  var scene = Diorama(
    [right_leaf(), left_leaf(0), far_off, leaf_above(left_leaf(0), vec2(-5, -1))],
    [(a, b), (b, d)],
  )
  scene.add_team(b_to_d, b, 4)
  ant = add_busy_ant(edit scene, vec2(5, 0))
  scene.pins[a] = moved(right_leaf(), apart)
  (scene, ant)
}

fn moved(leaf: Leaf, x: F32) -> Leaf { Leaf(leaf.center + vec2(x, 0), leaf.angle, leaf.size) }

// Each of these tries every way in which an ant's listening can fall between two maps of the
// routes.
test "a team is heard and reached by a way that opened a tenth of a second ago" {
  var (scene, ant) = team_beyond(2)
  scene.play(24 * each(1..=5))
  play_until_due(edit scene, ant, 6)
  scene.pins[a] = right_leaf()
  expect listen(edit scene, ant) == b_to_d
  expect_to_take_hold(edit scene, ant, b_to_d, 2)
}

test "a team isn't heard by a way that closed a tenth of a second ago" {
  var (scene, ant) = team_beyond(0)
  scene.play(24 * each(1..=5))
  play_until_due(edit scene, ant, 6)
  scene.pins[a] = moved(right_leaf(), 2)
  expect listen(edit scene, ant) is none
}

test "a team isn't heard across a chain that's still climbing out, or that no longer reaches" {
  var scene = Diorama([right_leaf(), left_leaf(5)], [(a, b)])
  ant = add_busy_ant(edit scene, vec2(2, 0))
  play_until_due(edit scene, ant, 6)
  scene.add_team(a_to_b, b, 9)
  expect listen(edit scene, ant) is none

  scene.workers[ant].job = :drinking(60)
  scene.play(ticks_in(1))
  play_until_due(edit scene, ant, 1)
  is_flung = each(false, true)
  if is_flung { scene.pins[b] = left_leaf(17.5) }
  expect (listen(edit scene, ant) is none) == is_flung
}

const b_to_c = 1
const beside_tip = 2

// A's tip points at B's side, and the ant is 6 units back from it. A team of 10 on B hauls at C.
fn team_past_tip(x: F32, apart: F32) -> (Diorama, AntId) {
  tip = leaf_pointing_at(right_leaf(), x, apart)
  leaves = [tip, right_leaf(), left_leaf(3), leaf_pointing_at(tip, 0.55, 2)]
  var scene = Diorama(leaves, [(a, b), (b, c), (a, d)])
  scene.add_team(b_to_c, b, 10)
  ant = add_busy_ant(edit scene, tip.midrib(0.5))
  (scene, ant)
}

test "a team is heard past a tip that's 0.3 units from a side, and not one that's 0.6" {
  apart = each(F32(0.3), 0.6)
  var (scene, ant) = team_past_tip(F32(each(-18..=4)) / 20, apart)
  expect (listen(edit scene, ant) == b_to_c) == (apart < 0.5)
}

test "a strong team beyond an overlap beats a weak one on the ant's own leaf, and is reached" {
  var (scene, ant) = team_past_tip(each(F32(-0.62), -0.65, -0.68), each(F32(-0.2), -0.7))
  scene.add_team(beside_tip, a, 4)
  scene.play(1)
  (canopy, tip) = (scene.town.canopy, scene.pins[a].midrib(1))
  expect 11 < 6 + (canopy.locate(scene.edge(b_to_c, b)) - tip).length() < 13
  expect 2.5 < (canopy.locate(scene.edge(beside_tip, a)) - scene.at(ant)).length() < 3.5

  expect listen(edit scene, ant) == b_to_c
  expect_to_take_hold(edit scene, ant, b_to_c, 3)
}

// A team hauls at A's base. The ant is 20 units from it and so far outside A's edge. It was making
// for A's tip, as along a road, and by the tip the walk is 28 units.
fn ant_off_edge(outside: F32) -> (Diorama, AntId) {
  var scene = Diorama([right_leaf(), left_leaf(3)], [(a, b)])
  scene.add_team(a_to_b, a, 4)
  rim = right_leaf().rim
  ant = add_busy_ant(edit scene, vec2(23, 0))
  station = Station {
    spot: spot_of(0),
    reach: rim[3] + vec2(0, outside) - rim[0],
    facing: vec2(1, 0),
  }

  for _ in 0..60 {
    scene.workers[ant].body.stand(scene.town, station)
    scene.play(1)
  }

  (scene, ant)
}

test "an ant that's on or touching its leaf hears a team from there, and goes straight to it" {
  var (scene, ant) = ant_off_edge(each(F32(-0.1), 0.1, 0.5))
  start = scene.at(ant)
  expect listen(edit scene, ant) == a_to_b
  scene.play(30)
  expect scene.at(ant).x < start.x - 2
  expect_to_take_hold(edit scene, ant, a_to_b, 3)
}

test "an ant that's out over a gap has to come down before it can walk to a team" {
  var (scene, ant) = ant_off_edge(0.7)
  expect listen(edit scene, ant) is none
}
