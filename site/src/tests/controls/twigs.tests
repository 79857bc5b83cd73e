// Taking hold of a twig and letting it go. picture/held_twig.tests has how a lit twig looks.
import shading { Vec2, vec2 }
import test_tabs { BrowserTab, TestColor, css, wait }
import ../../stage/stage { Input, Stage }
import ../helpers/inputs { drag_to, held_twigs, pixel_of_leaf, window, zoom }
import ../helpers/page { drag, drag_on, open_page, play_for, steer_ring, under_ring }
import ../helpers/picture { color_of, develop, glance, is_in_view, is_lit_wood, leaf_out }

// ## On the stage alone

test "a drag bends one twig until it's released, or until a second finger lands" {
  var stage = Stage(1, window)
  from = pixel_of_leaf(stage, 30)
  stage.apply(:press(from))
  stage.apply(drag_to(from + vec2(60, 0)))
  expect held_twigs(stage) == 1

  stage.apply(each(Input.release, drag_to(from, fingers: 2)))
  expect held_twigs(stage) == 0
}

test "zooming while a twig is held doesn't let it go" {
  var stage = Stage(1, window)
  from = pixel_of_leaf(stage, 30)
  stage.apply(:grab_or_release(from))
  stage.apply(:reach(from + vec2(60, 0)))
  stage.apply(zoom(1.2))
  expect held_twigs(stage) == 1
}

test "a tap lights no twig, and B's stays lit however the ring and the camera move" {
  var stage = Stage(1, window)
  (at, twig) = (pixel_of_leaf(stage, 30), stage.world.town.canopy.stalks[30].twig)
  stage.apply(:press(at))
  expect stage.hand.lit_twig() is none and not stage.hand.is_holding_by_key()
  stage.apply(drag_to(at + vec2(60, 0)))
  expect stage.hand.lit_twig() == twig and not stage.hand.is_holding_by_key()
  stage.apply(:release)

  for input in [Input.grab_or_release(at), :reach(at + vec2(16, 0)), :reach(at), zoom(1.2)] {
    stage.apply(input)
    stage.step()
    expect stage.hand.lit_twig() == twig and stage.hand.is_holding_by_key()
  }

  stage.apply(each(Input.grab_or_release(at), :press(at), :replant(2)))
  expect stage.hand.lit_twig() is none and not stage.hand.is_holding_by_key()
  stage.apply(:release)
  stage.apply(:grab_or_release(vec2(-900, 0)))
  expect stage.hand.lit_twig() is none and not stage.hand.is_holding_by_key()
}

// ## On the page

test "a drag lights a twig up, and swings it aside" with test_tabs {
  set_time_limit(3m)
  var (tab, stage) = open_page()
  canopy = copy stage.world.town.canopy
  (leaf, twig) = (leaf_out(stage, 10), canopy.stalks[leaf_out(stage, 10)].twig)
  (from, to) = (canopy.leaves[leaf].center, canopy.leaves[leaf].center - vec2(15, 0))
  drag(tab, edit stage, from, to)
  play_for(tab, edit stage, 4)

  bent = stage.world.town.canopy.twigs[twig].point(0.5)
  expect (bent - canopy.twigs[twig].point(0.5)).length() > 2
  expect is_lit_wood(color_of(tab, stage, bent))
}

test "with only a keyboard, a viewer can bend a twig and let it go" with test_tabs {
  set_time_limit(3m)
  var (tab, stage) = open_page()
  from = steer_ring(tab, stage, "s")
  twig = stage.world.town.canopy.twig_at(from) else panic("a leaf has a twig")
  at_rest = stage.world.town.canopy.twigs[twig].point(0.5)
  tab.press("b")
  for key in ["a", "a", "a", "a", "a", "a", "d", "w"] { tab.press(key) }
  drag_on(edit stage, from, under_ring(tab, stage))
  play_for(tab, edit stage, 4)

  bent = stage.world.town.canopy.twigs[twig].point(0.5)
  expect (bent - at_rest).length() > 2
  expect is_lit_wood(color_of(tab, stage, bent))
  tab.press("b")
  develop(tab)
  expect not is_lit_wood(color_of(tab, stage, bent))
}

const usual_line = "Tap a leaf to dab honeydew. Drag one to bend its twig. Scroll to zoom."
const holding_line = "Holding a twig. Press B to let go."

fn line(tab: BrowserTab) -> Text {
  wait(100ms)
  tab.texts(css("main > header p"))[0]
}

fn twig_under(stage: Stage, pixel: Vec2) -> Size {
  stage.world.town.canopy.twig_at(stage.camera.point_under(pixel)) else panic("there's no twig")
}

// How red the picture is along a twig. One that's lit is far redder, even behind leaves.
fn redness_along(tab: BrowserTab, stage: Stage, twig: Size) -> Int {
  points = List
    .filled_by(6, k => stage.world.town.canopy.twigs[twig].point(0.1 + F32(k) * 0.1))
    .filter(at => is_in_view(stage, at))
  develop(tab)
  total = points.sum(at => color_of(tab, stage, at).r)
  tab.set_gpu_drawing(false)
  total / points.size
}

test "B lights a twig and says so, even while paused, and once it's let go the camera follows"
    with test_tabs {
  set_time_limit(8m)
  var (tab, stage) = open_page()
  twig = twig_under(stage, vec2(400, 250))
  dark = redness_along(tab, stage, twig)
  tab.press("b")
  expect redness_along(tab, stage, twig) > dark + 40
  expect line(tab).contains(holding_line)

  tab.press("b")
  expect redness_along(tab, stage, twig) == dark and line(tab) == usual_line
  first_view = stage.camera.view()
  play_for(tab, edit stage, 40)
  seen = glance(tab)
  tab.close()

  var (idle, idle_stage) = open_page()
  play_for(idle, edit idle_stage, 40)
  expect glance(idle) == seen and idle_stage.camera.view().size.x > first_view.size.x * 1.1
}

fn drag_finger(tab: BrowserTab) {
  tab.finger_down(css("canvas"), 400.0, 250.0)
  tab.finger_move(css("canvas"), 460.0, 250.0)
}

// The picture three seconds after a finger's drag has ended, by its lifting or by a second finger.
fn after_drag(is_lifted: Bool) -> List<TestColor> {
  var (tab, stage) = open_page(has_touch: true)
  twig = twig_under(stage, vec2(400, 250))
  dark = redness_along(tab, stage, twig)
  drag_finger(tab)
  (from, to) = (stage.camera.point_under(vec2(400, 250)), stage.camera.point_under(vec2(460, 250)))
  drag_on(edit stage, from, to)
  play_for(tab, edit stage, 2)
  expect stage.world.town.canopy.twigs[twig].bend.abs() > 0.2
  expect redness_along(tab, stage, twig) > dark + 40

  if is_lifted { tab.finger_up() } else { tab.finger_down(css("canvas"), 100.0, 250.0, finger: 2) }
  stage.apply(:release)
  play_for(tab, edit stage, 3)
  expect stage.world.town.canopy.twigs[twig].bend.abs() < 0.02
  expect redness_along(tab, stage, twig) < dark + 20
  seen = glance(tab)
  tab.close()
  seen
}

test "a second finger lets go of a twig as it lands, just as lifting the first does"
    with test_tabs {
  set_time_limit(8m)
  expect after_drag(false) == after_drag(true)
}

type Taking = by_finger | by_mouse | by_key
type Ending = finger_on_sky | finger_on_leaf | key | lift | cancel

test "however a twig was taken, whatever should let it go does so with nothing moving"
    with test_tabs {
  set_time_limit(20m)
  (tab, stage) = open_page(has_touch: true)
  twig = twig_under(stage, vec2(400, 250))
  dark = redness_along(tab, stage, twig)
  expect stage.world.town.canopy.twig_at(stage.camera.point_under(vec2(700, 210))) is not none
  expect stage.world.town.canopy.twig_at(stage.camera.point_under(vec2(235, 255))) is none
  for taking in Taking.all {
    for ending in Ending.all {
      if (ending == :lift and taking == :by_key) or (ending == :cancel and taking != :by_finger) {
        continue
      }

      match taking {
        :by_finger => drag_finger(tab)
        :by_mouse => {
          tab.point_at(css("canvas"), 400.0, 250.0)
          tab.pointer_down()
          tab.point_at(css("canvas"), 460.0, 250.0)
        }
        :by_key => tab.press("b")
      }

      expect redness_along(tab, stage, twig) > dark + 40
      expect line(tab).contains(holding_line) == (taking == :by_key)
      match ending {
        :finger_on_sky => tab.finger_down(css("canvas"), 235.0, 255.0, finger: 2)
        :finger_on_leaf => tab.finger_down(css("canvas"), 700.0, 210.0, finger: 2)
        :key => tab.press("b")
        :lift => if taking == :by_mouse { tab.pointer_up() } else { tab.finger_up() }
        :cancel => tab.cancel_touch()
      }

      expect (taking, ending, redness_along(tab, stage, twig)) == (taking, ending, dark)
      expect line(tab) == usual_line

      // A canceled touch is no tap, so this leaves no drop.
      if ending is :lift | :cancel { continue }
      if taking == :by_finger or ending != :key { tab.cancel_touch() }
      if taking == :by_mouse { tab.pointer_up() }
    }
  }
}
