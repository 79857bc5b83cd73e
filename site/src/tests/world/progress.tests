// Rule 1: what counts as a team's progress, and for how long. The team's home is on the right.
import math { tau }
import shading { cos, mix }
import ../../rules/recruiting
import ../../town/sewing
import ../../town/works
import ../../units { tick, ticks_in }
import ../helpers/diorama { Diorama, left_leaf, right_leaf, team_at_gap }

const home = 0
const far = 1
const six_seconds = 360

expect ticks_in(6) == six_seconds and (F32(six_seconds) * tick - 6).abs() < 0.001

fn draws_recruits(scene: Diorama) -> Bool {
  recruiting.choose(works.calls(scene.town, home, right_leaf().center)) is not none
}

fn steps_until_stalled(edit scene: Diorama) -> Int {
  for steps in 0..1000 {
    if not draws_recruits(scene) { return steps }
    scene.play(1)
  }

  panic("it never stalls")
}

// The leaves are pinned, so a team gets nowhere unless a test moves them.
fn stalled_team(width: F32, ants: Int = 1) -> Diorama {
  var scene = team_at_gap(width, ants)
  expect steps_until_stalled(edit scene) == six_seconds
  scene
}

fn set_width(edit scene: Diorama, width: F32) {
  scene.pins[far] = left_leaf(width)
  scene.play(1)
}

fn is_heaving(scene: Diorama) -> Bool { (scene.town.sites[0].team?.effort else 0) > 0 }

test "filling a place is progress for six seconds" {
  var scene = stalled_team(7)
  scene.add_team(0, home, 1)
  expect steps_until_stalled(edit scene) == six_seconds
}

// Three files of two have places for six ants.
test "an ant that there's no place for is no progress" {
  (ants, stalled_for) = each((5, 0), (6, 60))
  var scene = team_at_gap(3, ants)
  scene.play(60)
  scene.add_team(0, home, 1)
  expect scene.town.sites[0].team?.progress.stalled_for == stalled_for
}

test "a wider gap makes new places, and it's progress if a bystander fills one" {
  (bystanders, stalled_for) = each((0, 62), (1, 0))
  var scene = team_at_gap(3, 6)
  scene.play(60)
  scene.add_team(0, home, bystanders)
  set_width(edit scene, 5)
  scene.play(1)
  expect scene.town.sites[0].team?.progress.stalled_for == stalled_for
}

test "narrowing the gap is progress for six seconds" {
  var scene = stalled_team(2)
  set_width(edit scene, 1.8)
  expect steps_until_stalled(edit scene) == six_seconds
}

test "winning back two units, all told, is progress, and a little sway isn't" {
  (widest, steps) = each((F32(2.8), six_seconds), (F32(2.5), 0))
  var scene = stalled_team(2)
  set_width(edit scene, widest)
  set_width(edit scene, 2)
  expect is_heaving(scene) and steps_until_stalled(edit scene) == steps
}

test "the second time, a team has to win back four units" {
  (widest, steps) = each((F32(2.5), six_seconds), (F32(2.2), 0))
  var scene = stalled_team(1)
  set_width(edit scene, 1.8)
  set_width(edit scene, 1)
  expect steps_until_stalled(edit scene) == six_seconds

  // The ant needs time to climb out, or it would lose its hold.
  set_width(edit scene, 1.8)
  scene.play(10)
  set_width(edit scene, widest)
  set_width(edit scene, 1)
  expect is_heaving(scene) and steps_until_stalled(edit scene) == steps
}

test "it's no progress if a gap closes by itself, until the team heaves it closer still" {
  var scene = stalled_team(7)
  set_width(edit scene, 2)
  scene.play(30)
  expect is_heaving(scene) and not draws_recruits(scene)
  set_width(edit scene, 1.8)
  expect draws_recruits(scene)
}

test "a stitch is progress for six seconds, and a try without silk is none" {
  var scene = stalled_team(0)
  expect not sewing.sew(edit scene.town, 0, 0, 1) and not draws_recruits(scene)

  scene.town.ledger.store_sip()
  scene.town.ledger.feed(0)
  expect sewing.sew(edit scene.town, 0, 0, 1)
  expect steps_until_stalled(edit scene) == six_seconds
}

// Opens the gap and shuts it again, so many times, in the rhythm of a team's heaving.
fn sway(edit scene: Diorama, shut: F32, open: F32, times: Int) {
  for step in 0..times * 84 {
    set_width(edit scene, mix(open, shut, cos(F32(step + 1) / 84 * tau) / 2 + 0.5))
  }
}

test "a team whose gap only sways in time with its heaving stops drawing recruits, and gives up" {
  var scene = team_at_gap(0.8, 6)

  // It does gain a little for its first 15 seconds, while its pull builds up.
  sway(edit scene, 0.8, 1.8, 16)
  expect is_heaving(scene) and not draws_recruits(scene)
  sway(edit scene, 0.8, 1.8, 5)
  expect scene.town.sites[0].team is none
}

test "a team that keeps losing its hold and finding it again gives up" {
  var scene = team_at_gap(2, 1)
  sway(edit scene, 2, 3.6, 1)
  expect is_heaving(scene)
  sway(edit scene, 2, 3.6, 14)
  expect scene.town.sites[0].team is none
}
