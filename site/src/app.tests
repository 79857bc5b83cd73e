// These tests look at the picture. The page starts paused, so it shows exactly the world that a
// test can build for itself, which says where to look.
import test_tabs { BrowserTab, css, open_tab, wait }
import ./canopy/leaf { on_outline }
import ./paint/glint { cover_at }
import ./tests/helpers/page {
  drag, drag_on, open_page, play_for, point_at, seconds_until, steer_ring, tap_at, under_ring,
}
import ./tests/helpers/picture {
  bare_blades, brightness, color_of, develop, elbow_room, glance, is_amber, is_bark, is_dark,
  is_gold, is_green, is_in_view, is_lit_wood, is_pale, is_sky, leaf_out, open_air,
}
import ./town/trails
import ./units { ticks_in }

with test_tabs

// The point so far `ahead` of an ant's middle, for whichever of these has it least hidden by
// others.
fn clearest(stage: Stage, bodies: [Body], ahead: F32) -> Vec2 {
  best = bodies.max_by(
    body => elbow_room(stage, body.at + body.facing * ahead, apart_from: body.id)
  ) else panic("there's no such ant")
  best.at + best.facing * ahead
}

test "leaves and wood hang against the sky" {
  set_time_limit(3m)
  (tab, stage) = open_page()
  develop(tab)
  canopy = stage.world.town.canopy
  for at in bare_blades(stage)[..3] { expect is_green(color_of(tab, stage, at)) }

  bare = List
      .filled_by(9, k => canopy.twigs[0].point(0.3 + F32(k) * 0.02))
      .first_where(at => canopy.place_at(at) is none)
    else panic("the bough is all hidden")
  expect is_bark(color_of(tab, stage, bare))
  for at in open_air(stage)[..3] { expect is_sky(color_of(tab, stage, at)) }
}

test "workers, their loads, larvae, chains and stitches are drawn where they are" {
  set_time_limit(3m)
  (tab, stage) = open_page()
  develop(tab)
  (town, workers) = (stage.world.town, stage.world.workers)
  unladen = workers.filter(ant => not ant.is_laden).map(ant => ant.body)
  expect is_amber(color_of(tab, stage, clearest(stage, unladen, -0.8)))
  laden = workers.filter(ant => ant.is_laden).map(ant => ant.body)
  expect is_gold(color_of(tab, stage, clearest(stage, laden, -1)))
  nurses = stage.world.nurses.map(nurse => nurse.body)
  expect is_pale(color_of(tab, stage, clearest(stage, nurses, 1.7)))

  hanging = workers.filter(
    ant => ant.job is :hauling(_) and not ant.is_laden and town.canopy.place_at(ant.body.at) is none
  )
  expect is_amber(color_of(tab, stage, clearest(stage, hanging.map(ant => ant.body), -0.8)))

  // Threads are fine, so this looks all around a stitch for one.
  stitches = town.sites.flat_map(
    site => site.seam.stitches
      .filter(stitch => stitch.is_sewn)
      .map(stitch => site.shores.middle(town.canopy, stitch.pair))
  )
  stitch = stitches.max_by(at => elbow_room(stage, at)) else panic("nothing is sewn")
  expect List
    .filled_by(8, k => stitch + shading.direction(F32(k) * 0.8) * 0.3)
    .any(at => is_pale(color_of(tab, stage, at)))
}

test "a tap leaves a golden drop on the leaf" {
  set_time_limit(3m)
  var (tab, stage) = open_page()
  at = stage.world.town.canopy.leaves[leaf_out(stage, 10)].center
  tap_at(tab, edit stage, at)
  play_for(tab, edit stage, 1)
  expect is_gold(color_of(tab, stage, at + vec2(0.5, 0.7)))
}

test "a right click dabs nothing" {
  set_time_limit(3m)
  (tab, stage) = open_page()
  at = bare_blades(stage)[0]
  point_at(tab, stage, at)
  tab.right_click(css("canvas"))
  develop(tab)
  expect is_green(color_of(tab, stage, at))
}

test "a drag lights a twig up, and swings it aside" {
  set_time_limit(3m)
  var (tab, stage) = open_page()
  canopy = copy stage.world.town.canopy
  (leaf, twig) = (leaf_out(stage, 10), canopy.stalks[leaf_out(stage, 10)].twig)
  (from, to) = (canopy.leaves[leaf].center, canopy.leaves[leaf].center - vec2(15, 0))
  drag(tab, edit stage, from, to)
  play_for(tab, edit stage, 4)

  bent = stage.world.town.canopy.twigs[twig].point(0.5)
  expect (bent - canopy.twigs[twig].point(0.5)).length() > 2
  expect is_lit_wood(color_of(tab, stage, bent))
}

test "the zoom key works after the help that names it has been closed" {
  set_time_limit(3m)
  (tab, _) = open_page()
  before = glance(tab)
  tab.click("How it works")
  tab.click("Close")
  tab.press("+")
  expect glance(tab) != before
}

test "the camera's keys work whichever button has the focus" {
  set_time_limit(12m)
  (tab, _) = open_page()
  buttons = [
    "Pause", "Hurry", "Follow the town", "Prune a leaf", "Blow a gust", "Grow a new canopy",
    "How it works",
  ]
  expect tab.count(css("button")) == buttons.size

  var before = glance(tab)
  for k, key in ["+", "left", "up", "right", "down", "+", "-"] {
    tab.press_in(buttons[k], key)
    after = glance(tab)
    expect after != before
    before = after
  }
}

test "with only a keyboard, a viewer can dab the leaf of their choice" {
  set_time_limit(3m)
  (tab, stage) = open_page()
  at = steer_ring(tab, stage, "s")
  tab.press("t")
  develop(tab)
  expect is_gold(color_of(tab, stage, at))
}

test "with only a keyboard, a viewer can bend a twig and let it go" {
  set_time_limit(3m)
  var (tab, stage) = open_page()
  from = steer_ring(tab, stage, "s")
  twig = stage.world.town.canopy.twig_at(from) else panic("a leaf has a twig")
  at_rest = stage.world.town.canopy.twigs[twig].point(0.5)
  tab.press("b")
  for key in ["a", "a", "a", "a", "a", "a", "d", "w"] { tab.press(key) }
  drag_on(edit stage, from, under_ring(tab, stage))
  play_for(tab, edit stage, 4)

  bent = stage.world.town.canopy.twigs[twig].point(0.5)
  expect (bent - at_rest).length() > 2
  expect is_lit_wood(color_of(tab, stage, bent))
  tab.press("b")
  develop(tab)
  expect not is_lit_wood(color_of(tab, stage, bent))
}

test "a new stitch flashes" {
  set_time_limit(4m)
  var (tab, stage) = open_page()
  seconds = seconds_until(stage, later => 0.1 < (later.world.town.glints.last()?.age else 1) < 0.3)
  play_for(tab, edit stage, seconds)
  flash = stage.world.town.glints.last() else panic("there's no flash")
  for arm in [vec2(0.7, 0), vec2(-0.7, 0), vec2(0, 0.7), vec2(0, -0.7)] {
    expect brightness(color_of(tab, stage, flash.at + arm)) > 520
  }
}

test "a snapped stitch's ends fly apart" {
  set_time_limit(6m)
  var (tab, stage) = open_page()
  play_for(tab, edit stage, 40)
  (from, to, seconds) = tearing_drag(stage)
  drag(tab, edit stage, from, to)
  play_for(tab, edit stage, seconds)
  for at in flying_ends(stage) { expect is_pale(color_of(tab, stage, at)) }
}

// A drag after which, so many seconds later, a stitch's ends are in the air.
fn tearing_drag(stage: Stage) -> (Vec2, Vec2, Int) {
  for rank in 0..20 {
    from = stage.world.town.canopy.leaves[leaf_out(stage, rank)].center
    for to in [from - vec2(35, 0), from + vec2(35, 0)] {
      if not is_in_view(stage, to) or not (110 < stage.camera.pixel_of(from).y < 400) { continue }
      var trial = copy stage
      drag_on(edit trial, from, to)
      for seconds in 1..=2 {
        for _ in 0..ticks_in(1) { trial.step() }
        if flying_ends(trial).size >= 5 { return (from, to, seconds) }
      }
    }
  }

  panic("no drag tears a seam")
}

// The pixels that a snapped stitch's ends should cover. These are too far out for a new stitch's
// flash, and on a leaf, where there's no sky to be taken for them.
fn flying_ends(stage: Stage) -> List<Vec2> {
  (town, camera) = (stage.world.town, stage.camera)
  snap = town.glints.last_where(glint => glint.is_snap) else return []
  corner = camera.pixel_of(snap.at).map(shading.floor) - vec2(29.5, 29.5)
  List
    .filled_by(3600, k => camera.point_under(corner + vec2(F32(k % 60), F32(k / 60))))
    .filter(at => cover_at(snap, at, camera.view().size.y / camera.window.y) > 0.5)
    .filter(at => (at - snap.at).length() > 1.2 and town.canopy.place_at(at) is not none)
    .filter(at => is_in_view(stage, at))
}

test "the queen sits in the nest, twice a worker's size, with a gaster of old gold" {
  set_time_limit(6m)
  var (tab, stage) = open_page()
  seconds = seconds_until(
    stage,
    later => [F32(1.6), -2].all(ahead => elbow_room(later, along_nest(later, ahead)) > 200),
  )
  play_for(tab, edit stage, seconds)
  expect is_amber(color_of(tab, stage, along_nest(stage, 1.5)))
  gaster = color_of(tab, stage, along_nest(stage, -2))
  expect gaster.r > gaster.g > 180 and gaster.b < 100
}

fn along_nest(stage: Stage, ahead: F32) -> Vec2 {
  nest = stage.world.town.canopy.leaves[stage.world.town.nest]
  nest.center + nest.facing * ahead
}

test "a busy road is gold, and a quiet one is dark" {
  set_time_limit(6m)
  var (tab, stage) = open_page()
  seconds = seconds_until(
    stage,
    later => road_with(later, 30, 1000) is not none and road_with(later, 0, 6) is not none,
  )
  play_for(tab, edit stage, seconds)
  busy = (road_with(stage, 30, 1000) else []).map(at => color_of(tab, stage, at))
  quiet = (road_with(stage, 0, 6) else []).map(at => color_of(tab, stage, at))

  // Threads cross the road, so it only shows at some of these points.
  expect busy.any(is_gold) and not busy.any(is_dark)
  expect quiet.any(is_dark) and not quiet.any(is_gold)
}

// Points all around a stitch that no ant hides, on a road whose traffic is in this range.
// They keep clear of its verges, which are always dark.
fn road_with(stage: Stage, least: F32, most: F32) -> List<Vec2>? {
  town = stage.world.town
  stitch = try town.sites
    .filter(site => site.seam.is_finished() and least <= site.traffic <= most)
    .map(site => site.shores.middle(town.canopy, site.gate))
    .first_where(at => is_in_view(stage, at) and elbow_room(stage, at) > 250)
  List.filled_by(20, k => stitch + shading.direction(F32(k) * 2.4) * (F32(k) / 500).sqrt())
}

test "foragers leave gold dust" {
  set_time_limit(6m)
  var (tab, stage) = open_page()
  seconds = seconds_until(stage, later => well_trodden(later).size >= 40)
  play_for(tab, edit stage, seconds)
  expect well_trodden(stage)[..40].any(at => is_gold(color_of(tab, stage, at)))
}

// Points where the scent is strong, and where no ant, drop or road could be taken for it.
fn well_trodden(stage: Stage) -> List<Vec2> {
  town = stage.world.town
  var points = List<Vec2>()
  for id, leaf in town.canopy.leaves {
    if town.honeydew.drops.any(drop => drop.place.leaf == id) or id == town.nest { continue }
    for k in 0..3000 {
      spot = shading.direction(F32(k) * 2.4) * (F32(k) / 5000).sqrt()
      is_strong = trails.scent_at(town.trails.scent, id, on_outline(spot)) > 0.4
      if is_strong and elbow_room(stage, leaf.place(spot)) > 200 { points.push(leaf.place(spot)) }
    }
  }

  points
}

test "by night the sky is dark, and the rooms and their glass glow" {
  set_time_limit(8m)
  var (tab, stage) = open_page()
  play_for(tab, edit stage, 188)
  town = stage.world.town
  for at in open_air(stage)[..3] {
    sky = color_of(tab, stage, at)
    expect sky.b > sky.g > sky.r
  }

  hearts = town.rooms.all.filter(room => room.age > 5).map(room => room.center(town.canopy))
  clear = hearts.filter(at => town.canopy.twig_at(at) is none and at.y.abs() > 8)
  expect clear.size >= 2
  for at in clear[..2] {
    heart = color_of(tab, stage, at)
    expect max(heart.r, max(heart.g, heart.b)) > 190
  }

  glassy = town.rooms.glaze.find(1) else panic("no leaf is all glass")
  wild = town.rooms.glaze.find_last_where(glaze => glaze == 0) else panic("every leaf is sewn")
  expect greenest_on(tab, stage, glassy) > greenest_on(tab, stage, wild) + 30
}

fn greenest_on(tab: BrowserTab, stage: Stage, leaf: Size) -> Int {
  spots = [vec2(0.3, 0.4), vec2(-0.3, 0.5), vec2(0, -0.5), vec2(-0.4, -0.4)]
  spots.map(spot => color_of(tab, stage, stage.world.town.canopy.leaves[leaf].place(spot)).g).max()
    else 0
}

test "the same world is drawn again after the GPU is lost" {
  set_time_limit(3m)
  (tab, stage) = open_page()
  tab.lose_gpu(missing_for: 1s)
  wait(5s)
  develop(tab)
  expect is_green(color_of(tab, stage, bare_blades(stage)[0]))
}

test "a browser without a GPU is told so" {
  set_time_limit(2m)
  tab = open_tab("/")
  wait(50ms)
  expect tab.is_visible("This page needs WebGPU.")
}
