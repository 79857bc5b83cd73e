// Moving the camera, and having it follow the town.
import shading { Camera2d, vec2 }
import test_tabs { BrowserTab, css, wait }
import extra/gestures { Motion }
import ../../stage/stage { Input, Stage }
import ../helpers/inputs { drag_to, pixel_of_leaf, step_for, window, zoom }
import ../helpers/page { drag, figures, is_following, open_page, play_for }
import ../helpers/picture {
  color_at, color_of, develop, elbow_room, glance, is_amber, is_bark, is_gold, is_in_view, leaf_out,
  on_gaster, unladen,
}
import ../helpers/worlds { town_leaves }

// ## On the stage alone

test "zooming keeps the point under the pointer, and zooming out shows the whole canopy again" {
  var stage = Stage(1, window)
  stage.apply(zoom(0.1))
  (whole, point) = (stage.camera.view(), stage.camera.point_under(vec2(200, 150)))
  stage.apply(zoom(2.0))
  expect (stage.camera.point_under(vec2(200, 150)) - point).length() < 0.01
  expect stage.camera.view().size == whole.size / 2

  stage.apply(zoom(0.1, x: 700.0))
  expect stage.camera.view() == whole
}

fn view_after(edit stage: Stage, seconds: Int) -> Camera2d {
  step_for(edit stage, seconds)
  stage.camera.view()
}

test "the camera starts on the nest and draws back, unless the viewer has steered it" {
  var left_alone = Stage(1, window), steered = Stage(1, window)
  first = left_alone.camera.view()
  expect (pixel_of_leaf(left_alone, left_alone.world.town.nest()) - window / 2).length() < 120
  expect view_after(edit left_alone, 90).size.x > first.size.x * 1.2

  steered.apply(zoom(1.5))
  chosen = steered.camera.view()
  expect view_after(edit steered, 5) == chosen
}

fn shows_whole_town(stage: Stage) -> Bool {
  town_leaves(stage.world).map(leaf => pixel_of_leaf(stage, leaf)).all(pixel => {
    0 <= pixel.x < stage.camera.window.x and 0 <= pixel.y < stage.camera.window.y
  })
}

fn zoom_to_corner(edit stage: Stage) {
  stage.apply(zoom(5.0))
  stage.apply(:move(Motion { x: 0.0, y: 0.0, dx: 9000.0, dy: 9000.0 }))
}

fn glide_for(edit stage: Stage, seconds: Int, frames_per_second: Int = 60) {
  for _ in 0..seconds * frames_per_second { stage.glide(1 / F32(frames_per_second)) }
}

test "told to follow, the camera glides back to the town in three seconds, at any frame rate" {
  set_time_limit(2m)
  var stage = Stage(1, each(window, vec2(360, 780)))
  step_for(edit stage, each(0, 200))
  zoom_to_corner(edit stage)
  corner = stage.camera.view()
  expect not stage.camera.is_following and not shows_whole_town(stage)

  var sudden = copy stage
  sudden.apply(:toggle_following(true))
  framed = sudden.camera.view()
  expect sudden.camera.is_following and shows_whole_town(sudden)

  for frames_per_second in [2, 60, 144] {
    var gliding = copy stage
    gliding.apply(:toggle_following(false))
    gliding.glide(0.01)
    expect corner.size.x < gliding.camera.view().size.x < corner.size.x * 1.1
    glide_for(edit gliding, 3, frames_per_second: frames_per_second)
    expect shows_whole_town(gliding)
    expect (gliding.camera.view().top_left - framed.top_left).length() < 0.1
    expect (gliding.camera.view().size - framed.size).length() < 0.2
  }
}

test "a camera that stops following stays where it is, even in the middle of a glide" {
  var stage = Stage(1, window)
  zoom_to_corner(edit stage)
  stage.apply(:toggle_following(false))
  stage.glide(each(F32(0.2), 3))
  left_at = stage.camera.view()
  stage.apply(:toggle_following(each(false, true)))
  glide_for(edit stage, 3)
  expect view_after(edit stage, 60) == left_at and not stage.camera.is_following
}

test "bending a twig leaves the camera following, and dragging the sky doesn't" {
  var stage = Stage(1, window)
  from = pixel_of_leaf(stage, 30)
  stage.apply(:press(from))
  stage.apply(drag_to(from + vec2(60, 0)))
  stage.apply(:release)
  expect stage.camera.is_following

  stage.apply(:press(vec2(-900, 0)))
  stage.apply(drag_to(from))
  expect not stage.camera.is_following
}

test "whatever the camera does, the ants, leaves and stitches end up the same" {
  set_time_limit(2m)
  var busy = Stage(1, window)
  if each(false, true) {
    busy.apply(:grab_or_release(pixel_of_leaf(busy, 30)))
    busy.apply(:reach(pixel_of_leaf(busy, 30) + vec2(20, 0)))
  }

  var idle = copy busy
  pan: Input = :move(Motion { x: 0.0, y: 0.0, dx: 80.0 })
  for second in 0..60 {
    busy.apply([zoom(1.5), :toggle_following(false), pan, :toggle_following(true)][second % 4])
    busy.glide(1)
    step_for(edit busy, 1)
    step_for(edit idle, 1)
  }

  (a, b) = (busy.world, idle.world)
  expect a.workers == b.workers and a.nurses == b.nurses
  expect a.town.canopy == b.town.canopy and a.town.sites == b.town.sites
  expect a.town.ledger == b.town.ledger
}

// ## On the page

test "the zoom key works after the help that names it has been closed" with test_tabs {
  set_time_limit(3m)
  (tab, _) = open_page()
  before = glance(tab)
  tab.click("How it works")
  tab.click("Close")
  tab.press("+")
  expect glance(tab) != before
}

test "the camera's keys work whichever button has the focus" with test_tabs {
  set_time_limit(12m)
  (tab, _) = open_page()
  buttons = [
    "Pause", "Hurry", "Follow the town", "Prune a leaf", "Blow a gust", "Grow a new canopy",
    "How it works",
  ]
  expect tab.count(css("button")) == buttons.size

  var before = glance(tab)
  for k, key in ["+", "left", "up", "right", "down", "+", "-"] {
    tab.press_in(buttons[k], key)
    after = glance(tab)
    expect after != before
    before = after
  }
}

fn look_at_corner(tab: BrowserTab) {
  for key in ["+", "left", "up"] {
    for _ in 0..8 { tab.press(key) }
  }
}

test "C glides back to the town while paused, and only moving the camera or C turns it off"
    with test_tabs {
  set_time_limit(6m)
  var (tab, stage) = open_page()
  tab.set_reduced_motion(false)
  expect is_following(tab)
  framed = glance(tab)
  look_at_corner(tab)
  expect not is_following(tab)
  corner = glance(tab)

  tab.press("c")
  on_the_way = glance(tab)
  expect is_following(tab)
  wait(2800ms)
  expect glance(tab) == framed and on_the_way != corner and on_the_way != framed

  from = stage.world.town.canopy.leaves[leaf_out(stage, 3)].center
  drag(tab, edit stage, from, from + vec2(10, 0))
  tab.pointer_up()
  expect is_following(tab)
  tab.click("Follow the town")
  expect not is_following(tab)
}

test "for a viewer who asks for less motion, the camera goes back at once" with test_tabs {
  set_time_limit(4m)
  (tab, _) = open_page()
  framed = glance(tab)
  look_at_corner(tab)
  expect glance(tab) != framed
  tab.press("c")
  expect glance(tab) == framed
}

test "a viewer who moves the camera and keeps their town sees the same world as one who does nothing"
    with test_tabs {
  set_time_limit(10m)
  var (busy, stage) = open_page()
  for _ in 0..2 {
    play_for(busy, edit stage, 30)
    busy.set_gpu_drawing(false)
    look_at_corner(busy)
    busy.scroll_by(css("canvas"), 0.0, 100.0)
    for key in ["c", "c", "c", "n"] { busy.press(key) }
    busy.click("Keep this town")
  }

  play_for(busy, edit stage, 10)
  busy.press("0")
  seen = (figures(busy), glance(busy))
  busy.close()

  var (idle, idle_stage) = open_page()
  play_for(idle, edit idle_stage, 70)
  idle.press("0")
  expect (figures(idle), glance(idle)) == seen
}

test "a drag on the bare bough bends nothing, and moves the picture" with test_tabs {
  set_time_limit(3m)
  var (tab, stage) = open_page()
  (from, to, drop) = (vec2(120, 152), vec2(160, 152), vec2(520, 234))
  develop(tab)
  expect is_bark(color_at(tab, from)) and is_gold(color_at(tab, drop)) and is_following(tab)

  tab.point_at(css("canvas"), 120.0, 152.0)
  tab.pointer_down()
  tab.point_at(css("canvas"), 160.0, 152.0)
  develop(tab)
  expect is_bark(color_at(tab, to)) and not is_following(tab)
  expect is_gold(color_at(tab, drop + vec2(40, 0))) and not is_gold(color_at(tab, drop))

  bough = stage.camera.point_under(from)
  stage.apply(:press(from))
  stage.apply(:move(Motion { x: 160.0, y: 152.0, dx: 40.0, pointer_count: 1 }))
  expect stage.hand.lit_twig() is none and (stage.camera.pixel_of(bough) - to).length() < 0.01
}

test "zooming in stops at a fifth of the whole canopy's width" with test_tabs {
  set_time_limit(4m)
  var (tab, stage) = open_page()
  var whole = copy stage
  whole.apply(zoom(0.0))
  stage.apply(:move(Motion { x: 400.0, y: 250.0, scale: 1000.0 }))
  expect [stage, whole].map(its => its.camera.view().size.x.to_fixed(1)) == ["36.7", "183.6"]

  // The page has the stage's view, since its ants are where the stage says.
  for _ in 0..30 { tab.press("+") }
  develop(tab)
  gasters = unladen(stage)
    .map(body => (body.id, on_gaster(body)))
    .filter(((ant, at)) => is_in_view(stage, at) and elbow_room(stage, at, apart_from: ant) > 160)
  expect gasters.size >= 3 and gasters.all(((_, at)) => is_amber(color_of(tab, stage, at)))

  closest = glance(tab)
  tab.press("+")
  expect glance(tab) == closest
}
