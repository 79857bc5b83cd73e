// These tests look at the picture. The page starts paused, so it shows exactly the world that a
// test can build for itself, which says where to look.
import test_tabs { BrowserTab, TestColor, css, open_blank_tab, open_tab, wait }
import extra/gestures
import ./canopy/leaf { on_outline }
import ./paint/glint { cover_at }
import ./tests/helpers/worlds { bodies_of }
import ./town/trails
import ./units { ticks_in }

with test_tabs

pub fn open_paused(
  width: Int = 800,
  height: Int = 500,
  has_touch: Bool = false,
) -> (BrowserTab, Stage) {
  tab = open_blank_tab()
  if has_touch { tab.add_touch_screen() }
  tab.add_gpu()
  tab.set_gpu_drawing(false)
  tab.resize(width, height)
  tab.set_reduced_motion(true)
  tab.visit("/")
  tab.set_frame_rate(20)
  wait(100ms)
  (tab, Stage(1, vec2(F32(width), F32(height))))
}

// Drawing in software is slow, so it's only on while a test looks.
pub fn develop(tab: BrowserTab) {
  tab.set_gpu_drawing(true)
  wait(100ms)
}

// Plays the page, and the test's own stage alongside it.
pub fn play_for(tab: BrowserTab, edit stage: Stage, seconds: Int) {
  tab.set_gpu_drawing(false)
  tab.press("f")
  tab.press("p")
  wait(1s * seconds / 4)
  tab.press("p")
  tab.press("f")
  for _ in 0..ticks_in(seconds) { stage.step() }
  develop(tab)
}

// A laptop's window on the whole canopy, paused after so many seconds of play.
pub fn open_whole_town(seconds: Int) -> (BrowserTab, Stage) {
  var (tab, stage) = open_paused(width: 1280, height: 800)
  tab.press("0")
  stage.apply(:move(gestures.Motion { x: 0.0, y: 0.0, scale: 0.0 }))
  play_for(tab, edit stage, seconds)
  (tab, stage)
}

pub fn color_of(tab: BrowserTab, stage: Stage, at: Vec2) -> TestColor {
  pixel = stage.camera.pixel_of(at)
  tab.color_at(css("canvas"), F64(pixel.x), F64(pixel.y))
}

pub fn is_in_view(stage: Stage, at: Vec2) -> Bool {
  (pixel, window) = (stage.camera.pixel_of(at), stage.camera.window)
  0 <= pixel.x < window.x and 0 <= pixel.y < window.y
}

pub fn point_at(tab: BrowserTab, stage: Stage, at: Vec2) {
  pixel = stage.camera.pixel_of(at)
  tab.point_at(css("canvas"), F64(pixel.x), F64(pixel.y))
}

// Takes hold of a point and moves it, on the page and on the stage. It doesn't let go.
pub fn drag(tab: BrowserTab, edit stage: Stage, from: Vec2, to: Vec2) {
  point_at(tab, stage, from)
  tab.pointer_down()
  point_at(tab, stage, to)
  drag_on(edit stage, from, to)
}

pub fn drag_on(edit stage: Stage, from: Vec2, to: Vec2) {
  pixel = stage.camera.pixel_of(to)
  stage.apply(:press(stage.camera.pixel_of(from)))
  stage.apply(:move(gestures.Motion { x: F64(pixel.x), y: F64(pixel.y), pointer_count: 1 }))
}

fn is_green(color: TestColor) -> Bool {
  color.g > 100 and color.g > color.r and color.g > color.b * 2
}

fn is_amber(color: TestColor) -> Bool {
  color.r > 170 and color.r > color.g * 3 / 2 and color.b < 70
}

pub fn is_gold(color: TestColor) -> Bool { color.r > 220 and color.g > 170 and color.b < 140 }
pub fn is_pale(color: TestColor) -> Bool { min(color.r, min(color.g, color.b)) > 165 }
fn is_dark(color: TestColor) -> Bool { brightness(color) < 300 }
fn is_bark(color: TestColor) -> Bool { color.r > color.g > color.b and color.r < 130 }
fn is_lit_wood(color: TestColor) -> Bool { color.r > color.g > color.b and brightness(color) > 450 }
fn is_sky(color: TestColor) -> Bool { color.b > color.r and color.b * 2 > color.g }
pub fn brightness(color: TestColor) -> Int { color.r + color.g + color.b }

// The leaf that's so many places out from the nest.
pub fn leaf_out(stage: Stage, rank: Size) -> Size {
  canopy = stage.world.town.canopy
  canopy.leaves_around(canopy.leaves[stage.world.town.nest].center)[rank]
}

// How far a point is from the middle of the nearest ant, other than the one that's being looked at.
pub fn elbow_room(stage: Stage, at: Vec2, apart_from: Size? = none) -> Int {
  others = bodies_of(stage.world).filter(body => body.id != apart_from)
  others.map(body => units.hundredths((body.at - at).length())).min() else 0
}

// The point so far `ahead` of an ant's middle, for whichever of these has it least hidden by
// others.
fn clearest(stage: Stage, bodies: [Body], ahead: F32) -> Vec2 {
  best = bodies.max_by(
    body => elbow_room(stage, body.at + body.facing * ahead, apart_from: body.id)
  ) else panic("there's no such ant")
  best.at + best.facing * ahead
}

// Points in the open air that are in view, well away from every leaf and twig.
fn open_air(stage: Stage) -> List<Vec2> {
  canopy = stage.world.town.canopy
  List
    .filled_by(200, k => stage.camera.point_under(vec2(F32(k % 20) * 40, 110 + F32(k / 20) * 32)))
    .filter(
      at => canopy.twig_at(at) is none
        and canopy.leaves.all(leaf => (leaf.rim[leaf.nearest_peg(at)] - at).length() > 2)
    )
    .filter(at => (canopy.twigs[0].point(canopy.twigs[0].nearest_to(at)) - at).length() > 5)
}

// Points in view on the outer leaves, leaving out any leaf that has honeydew on it.
fn bare_blades(stage: Stage) -> List<Vec2> {
  town = stage.world.town
  List
    .filled_by(9, k => leaf_out(stage, 9 + k))
    .filter(leaf => town.honeydew.drops.all(drop => drop.place.leaf != leaf))
    .map(leaf => town.canopy.leaves[leaf].place(vec2(0.1, 0.5)))
    .filter(at => is_in_view(stage, at))
}

test "leaves and wood hang against the sky" {
  set_time_limit(3m)
  (tab, stage) = open_paused()
  develop(tab)
  canopy = stage.world.town.canopy
  for at in bare_blades(stage)[..3] { expect is_green(color_of(tab, stage, at)) }

  bare = List
      .filled_by(9, k => canopy.twigs[0].point(0.3 + F32(k) * 0.02))
      .first_where(at => canopy.place_at(at) is none)
    else panic("the bough is all hidden")
  expect is_bark(color_of(tab, stage, bare))
  for at in open_air(stage)[..3] { expect is_sky(color_of(tab, stage, at)) }
}

test "workers, their loads, larvae, chains and stitches are drawn where they are" {
  set_time_limit(3m)
  (tab, stage) = open_paused()
  develop(tab)
  (town, workers) = (stage.world.town, stage.world.workers)
  unladen = workers.filter(ant => not ant.is_laden).map(ant => ant.body)
  expect is_amber(color_of(tab, stage, clearest(stage, unladen, -0.8)))
  laden = workers.filter(ant => ant.is_laden).map(ant => ant.body)
  expect is_gold(color_of(tab, stage, clearest(stage, laden, -1)))
  nurses = stage.world.nurses.map(nurse => nurse.body)
  expect is_pale(color_of(tab, stage, clearest(stage, nurses, 1.7)))

  hanging = workers.filter(
    ant => ant.job is :hauling(_) and not ant.is_laden and town.canopy.place_at(ant.body.at) is none
  )
  expect is_amber(color_of(tab, stage, clearest(stage, hanging.map(ant => ant.body), -0.8)))

  // Threads are fine, so this looks all around a stitch for one.
  stitches = town.sites.flat_map(
    site => site.seam.stitches
      .filter(stitch => stitch.is_sewn)
      .map(stitch => site.shores.middle(town.canopy, stitch.pair))
  )
  stitch = stitches.max_by(at => elbow_room(stage, at)) else panic("nothing is sewn")
  expect List
    .filled_by(8, k => stitch + shading.direction(F32(k) * 0.8) * 0.3)
    .any(at => is_pale(color_of(tab, stage, at)))
}

test "a tap leaves a golden drop on the leaf" {
  set_time_limit(3m)
  var (tab, stage) = open_paused()
  at = stage.world.town.canopy.leaves[leaf_out(stage, 10)].center
  point_at(tab, stage, at)
  tab.pointer_down()
  tab.pointer_up()
  stage.apply(:tap(stage.camera.pixel_of(at), 0s))
  play_for(tab, edit stage, 1)
  expect is_gold(color_of(tab, stage, at + vec2(0.5, 0.7)))
}

test "a right click dabs nothing" {
  set_time_limit(3m)
  (tab, stage) = open_paused()
  at = bare_blades(stage)[0]
  point_at(tab, stage, at)
  tab.right_click(css("canvas"))
  develop(tab)
  expect is_green(color_of(tab, stage, at))
}

test "a drag lights a twig up, and swings it aside" {
  set_time_limit(3m)
  var (tab, stage) = open_paused()
  canopy = copy stage.world.town.canopy
  (leaf, twig) = (leaf_out(stage, 10), canopy.stalks[leaf_out(stage, 10)].twig)
  (from, to) = (canopy.leaves[leaf].center, canopy.leaves[leaf].center - vec2(15, 0))
  drag(tab, edit stage, from, to)
  play_for(tab, edit stage, 4)

  bent = stage.world.town.canopy.twigs[twig].point(0.5)
  expect (bent - canopy.twigs[twig].point(0.5)).length() > 2
  expect is_lit_wood(color_of(tab, stage, bent))
}

// The picture's colors at a few pixels, which are enough to tell whether the camera has moved.
pub fn glance(tab: BrowserTab) -> List<TestColor> {
  develop(tab)
  colors =
    List.filled_by(4, k => tab.color_at(css("canvas"), F64(100 + k * 170), F64(130 + k * 70)))
  tab.set_gpu_drawing(false)
  colors
}

test "the zoom key works after the help that names it has been closed" {
  set_time_limit(3m)
  (tab, _) = open_paused()
  before = glance(tab)
  tab.click("How it works")
  tab.click("Close")
  tab.press("+")
  expect glance(tab) != before
}

test "the camera's keys work whichever button has the focus" {
  set_time_limit(12m)
  (tab, _) = open_paused()
  buttons = [
    "Pause", "Hurry", "Follow the town", "Prune a leaf", "Blow a gust", "Grow a new canopy",
    "How it works",
  ]
  expect tab.count(css("button")) == buttons.size

  var before = glance(tab)
  for k, key in ["+", "left", "up", "right", "down", "+", "-"] {
    tab.press_in(buttons[k], key)
    after = glance(tab)
    expect after != before
    before = after
  }
}

fn under_ring(tab: BrowserTab, stage: Stage) -> Vec2 {
  box = tab.bounding_box(css(".ring"))
  stage.camera.point_under(vec2(F32(box.x + box.width / 2), F32(box.y + box.height / 2)))
}

// Holds a key down until the ring is well inside a leaf, with no ant or honeydew near it.
fn steer_ring(tab: BrowserTab, stage: Stage, key: Str) -> Vec2 {
  town = stage.world.town
  tab.key_down(key)
  for _ in 0..20 {
    at = under_ring(tab, stage)
    if town.canopy.place_at(at) is some(place) and place.spot.length() < 0.6 {
      is_bare = town.honeydew.drops.all(drop => drop.place.leaf != place.leaf)
      if is_bare and elbow_room(stage, at) > 300 {
        tab.key_up(key)
        return at
      }
    }

    tab.key_repeat(key)
  }

  panic("the ring met no bare leaf")
}

test "with only a keyboard, a viewer can dab the leaf of their choice" {
  set_time_limit(3m)
  (tab, stage) = open_paused()
  at = steer_ring(tab, stage, "s")
  tab.press("t")
  develop(tab)
  expect is_gold(color_of(tab, stage, at))
}

test "with only a keyboard, a viewer can bend a twig and let it go" {
  set_time_limit(3m)
  var (tab, stage) = open_paused()
  from = steer_ring(tab, stage, "s")
  twig = stage.world.town.canopy.twig_at(from) else panic("a leaf has a twig")
  at_rest = stage.world.town.canopy.twigs[twig].point(0.5)
  tab.press("b")
  for key in ["a", "a", "a", "a", "a", "a", "d", "w"] { tab.press(key) }
  drag_on(edit stage, from, under_ring(tab, stage))
  play_for(tab, edit stage, 4)

  bent = stage.world.town.canopy.twigs[twig].point(0.5)
  expect (bent - at_rest).length() > 2
  expect is_lit_wood(color_of(tab, stage, bent))
  tab.press("b")
  develop(tab)
  expect not is_lit_wood(color_of(tab, stage, bent))
}

test "a new stitch flashes" {
  set_time_limit(4m)
  var (tab, stage) = open_paused()
  seconds = seconds_until(stage, later => 0.1 < (later.world.town.glints.last()?.age else 1) < 0.3)
  play_for(tab, edit stage, seconds)
  flash = stage.world.town.glints.last() else panic("there's no flash")
  for arm in [vec2(0.7, 0), vec2(-0.7, 0), vec2(0, 0.7), vec2(0, -0.7)] {
    expect brightness(color_of(tab, stage, flash.at + arm)) > 520
  }
}

test "a snapped stitch's ends fly apart" {
  set_time_limit(6m)
  var (tab, stage) = open_paused()
  play_for(tab, edit stage, 40)
  (from, to, seconds) = tearing_drag(stage)
  drag(tab, edit stage, from, to)
  play_for(tab, edit stage, seconds)
  for at in flying_ends(stage) { expect is_pale(color_of(tab, stage, at)) }
}

// A drag after which, so many seconds later, a stitch's ends are in the air.
fn tearing_drag(stage: Stage) -> (Vec2, Vec2, Int) {
  for rank in 0..20 {
    from = stage.world.town.canopy.leaves[leaf_out(stage, rank)].center
    for to in [from - vec2(35, 0), from + vec2(35, 0)] {
      if not is_in_view(stage, to) or not (110 < stage.camera.pixel_of(from).y < 400) { continue }
      var trial = copy stage
      drag_on(edit trial, from, to)
      for seconds in 1..=2 {
        for _ in 0..ticks_in(1) { trial.step() }
        if flying_ends(trial).size >= 5 { return (from, to, seconds) }
      }
    }
  }

  panic("no drag tears a seam")
}

// The pixels that a snapped stitch's ends should cover. These are too far out for a new stitch's
// flash, and on a leaf, where there's no sky to be taken for them.
fn flying_ends(stage: Stage) -> List<Vec2> {
  (town, camera) = (stage.world.town, stage.camera)
  snap = town.glints.last_where(glint => glint.is_snap) else return []
  corner = camera.pixel_of(snap.at).map(shading.floor) - vec2(29.5, 29.5)
  List
    .filled_by(3600, k => camera.point_under(corner + vec2(F32(k % 60), F32(k / 60))))
    .filter(at => cover_at(snap, at, camera.view().size.y / camera.window.y) > 0.5)
    .filter(at => (at - snap.at).length() > 1.2 and town.canopy.place_at(at) is not none)
    .filter(at => is_in_view(stage, at))
}

test "the queen sits in the nest, twice a worker's size, with a gaster of old gold" {
  set_time_limit(6m)
  var (tab, stage) = open_paused()
  seconds = seconds_until(
    stage,
    later => [F32(1.6), -2].all(ahead => elbow_room(later, along_nest(later, ahead)) > 200),
  )
  play_for(tab, edit stage, seconds)
  expect is_amber(color_of(tab, stage, along_nest(stage, 1.5)))
  gaster = color_of(tab, stage, along_nest(stage, -2))
  expect gaster.r > gaster.g > 180 and gaster.b < 100
}

fn along_nest(stage: Stage, ahead: F32) -> Vec2 {
  nest = stage.world.town.canopy.leaves[stage.world.town.nest]
  nest.center + nest.facing * ahead
}

test "a busy road is gold, and a quiet one is dark" {
  set_time_limit(6m)
  var (tab, stage) = open_paused()
  seconds = seconds_until(
    stage,
    later => road_with(later, 30, 1000) is not none and road_with(later, 0, 6) is not none,
  )
  play_for(tab, edit stage, seconds)
  busy = (road_with(stage, 30, 1000) else []).map(at => color_of(tab, stage, at))
  quiet = (road_with(stage, 0, 6) else []).map(at => color_of(tab, stage, at))

  // Threads cross the road, so it only shows at some of these points.
  expect busy.any(is_gold) and not busy.any(is_dark)
  expect quiet.any(is_dark) and not quiet.any(is_gold)
}

// Points all around a stitch that no ant hides, on a road whose traffic is in this range.
// They keep clear of its verges, which are always dark.
fn road_with(stage: Stage, least: F32, most: F32) -> List<Vec2>? {
  town = stage.world.town
  stitch = try town.sites
    .filter(site => site.seam.is_finished() and least <= site.traffic <= most)
    .map(site => site.shores.middle(town.canopy, site.gate))
    .first_where(at => is_in_view(stage, at) and elbow_room(stage, at) > 250)
  List.filled_by(20, k => stitch + shading.direction(F32(k) * 2.4) * (F32(k) / 500).sqrt())
}

test "foragers leave gold dust" {
  set_time_limit(6m)
  var (tab, stage) = open_paused()
  seconds = seconds_until(stage, later => well_trodden(later).size >= 40)
  play_for(tab, edit stage, seconds)
  expect well_trodden(stage)[..40].any(at => is_gold(color_of(tab, stage, at)))
}

pub fn seconds_until(take stage: Stage, has_happened: fn(Stage) -> Bool) -> Int {
  for seconds in 1..120 {
    for _ in 0..ticks_in(1) { stage.step() }
    if has_happened(stage) { return seconds }
  }

  panic("it never happened")
}

// Points where the scent is strong, and where no ant, drop or road could be taken for it.
fn well_trodden(stage: Stage) -> List<Vec2> {
  town = stage.world.town
  var points = List<Vec2>()
  for id, leaf in town.canopy.leaves {
    if town.honeydew.drops.any(drop => drop.place.leaf == id) or id == town.nest { continue }
    for k in 0..3000 {
      spot = shading.direction(F32(k) * 2.4) * (F32(k) / 5000).sqrt()
      is_strong = trails.scent_at(town.trails.scent, id, on_outline(spot)) > 0.4
      if is_strong and elbow_room(stage, leaf.place(spot)) > 200 { points.push(leaf.place(spot)) }
    }
  }

  points
}

test "by night the sky is dark, and the rooms and their glass glow" {
  set_time_limit(8m)
  var (tab, stage) = open_paused()
  play_for(tab, edit stage, 188)
  town = stage.world.town
  for at in open_air(stage)[..3] {
    sky = color_of(tab, stage, at)
    expect sky.b > sky.g > sky.r
  }

  hearts = town.rooms.all.filter(room => room.age > 5).map(room => room.center(town.canopy))
  clear = hearts.filter(at => town.canopy.twig_at(at) is none and at.y.abs() > 8)
  expect clear.size >= 2
  for at in clear[..2] {
    heart = color_of(tab, stage, at)
    expect max(heart.r, max(heart.g, heart.b)) > 190
  }

  glassy = town.rooms.glaze.find(1) else panic("no leaf is all glass")
  wild = town.rooms.glaze.find_last_where(glaze => glaze == 0) else panic("every leaf is sewn")
  expect greenest_on(tab, stage, glassy) > greenest_on(tab, stage, wild) + 30
}

fn greenest_on(tab: BrowserTab, stage: Stage, leaf: Size) -> Int {
  spots = [vec2(0.3, 0.4), vec2(-0.3, 0.5), vec2(0, -0.5), vec2(-0.4, -0.4)]
  spots.map(spot => color_of(tab, stage, stage.world.town.canopy.leaves[leaf].place(spot)).g).max()
    else 0
}

test "the same world is drawn again after the GPU is lost" {
  set_time_limit(3m)
  (tab, stage) = open_paused()
  tab.lose_gpu(missing_for: 1s)
  wait(5s)
  develop(tab)
  expect is_green(color_of(tab, stage, bare_blades(stage)[0]))
}

test "a browser without a GPU is told so" {
  set_time_limit(2m)
  tab = open_tab("/")
  wait(50ms)
  expect tab.is_visible("This page needs WebGPU.")
}
