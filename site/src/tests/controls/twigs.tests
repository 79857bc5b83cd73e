// Taking hold of a twig and letting it go. picture/held_twig.tests has how a lit twig looks.
import shading { Vec2, vec2 }
import test_tabs { BrowserTab, TestColor, css, wait }
import ../../stage { Stage }
import ../helpers/page { drag_on, open_page, play_for }
import ../helpers/picture { color_of, develop, glance, is_in_view }

with test_tabs

const usual_line = "Tap a leaf to dab honeydew. Drag one to bend its twig. Scroll to zoom."
const holding_line = "Holding a twig. Press B to let go."

fn line(tab: BrowserTab) -> Text {
  wait(100ms)
  tab.texts(css("main > header p"))[0]
}

fn twig_under(stage: Stage, pixel: Vec2) -> Size {
  stage.world.town.canopy.twig_at(stage.camera.point_under(pixel)) else panic("there's no twig")
}

// How red the picture is along a twig. One that's lit is far redder, even behind leaves.
fn redness_along(tab: BrowserTab, stage: Stage, twig: Size) -> Int {
  points = List
    .filled_by(6, k => stage.world.town.canopy.twigs[twig].point(0.1 + F32(k) * 0.1))
    .filter(at => is_in_view(stage, at))
  develop(tab)
  total = points.sum(at => color_of(tab, stage, at).r)
  tab.set_gpu_drawing(false)
  total / points.size
}

test "B lights a twig and says so, even while paused, and once it's let go the camera follows" {
  set_time_limit(8m)
  var (tab, stage) = open_page()
  twig = twig_under(stage, vec2(400, 250))
  dark = redness_along(tab, stage, twig)
  tab.press("b")
  expect redness_along(tab, stage, twig) > dark + 40
  expect line(tab).contains(holding_line)

  tab.press("b")
  expect redness_along(tab, stage, twig) == dark and line(tab) == usual_line
  first_view = stage.camera.view()
  play_for(tab, edit stage, 40)
  seen = glance(tab)
  tab.close()

  var (idle, idle_stage) = open_page()
  play_for(idle, edit idle_stage, 40)
  expect glance(idle) == seen and idle_stage.camera.view().size.x > first_view.size.x * 1.1
}

fn drag_finger(tab: BrowserTab) {
  tab.finger_down(css("canvas"), 400.0, 250.0)
  tab.finger_move(css("canvas"), 460.0, 250.0)
}

// The picture three seconds after a finger's drag has ended, by its lifting or by a second finger.
fn after_drag(is_lifted: Bool) -> List<TestColor> {
  var (tab, stage) = open_page(has_touch: true)
  twig = twig_under(stage, vec2(400, 250))
  dark = redness_along(tab, stage, twig)
  drag_finger(tab)
  (from, to) = (stage.camera.point_under(vec2(400, 250)), stage.camera.point_under(vec2(460, 250)))
  drag_on(edit stage, from, to)
  play_for(tab, edit stage, 2)
  expect stage.world.town.canopy.twigs[twig].bend.abs() > 0.2
  expect redness_along(tab, stage, twig) > dark + 40

  if is_lifted { tab.finger_up() } else { tab.finger_down(css("canvas"), 100.0, 250.0, finger: 2) }
  stage.apply(:release)
  play_for(tab, edit stage, 3)
  expect stage.world.town.canopy.twigs[twig].bend.abs() < 0.02
  expect redness_along(tab, stage, twig) < dark + 20
  seen = glance(tab)
  tab.close()
  seen
}

test "a second finger lets go of a twig as it lands, just as lifting the first does" {
  set_time_limit(8m)
  expect after_drag(false) == after_drag(true)
}

type Taking = by_finger | by_mouse | by_key
type Ending = finger_on_sky | finger_on_leaf | key | lift | cancel

test "however a twig was taken, whatever should let it go does so with nothing moving" {
  set_time_limit(20m)
  (tab, stage) = open_page(has_touch: true)
  twig = twig_under(stage, vec2(400, 250))
  dark = redness_along(tab, stage, twig)
  expect stage.world.town.canopy.twig_at(stage.camera.point_under(vec2(700, 210))) is not none
  expect stage.world.town.canopy.twig_at(stage.camera.point_under(vec2(235, 255))) is none
  for taking in Taking.all {
    for ending in Ending.all {
      if (ending == :lift and taking == :by_key) or (ending == :cancel and taking != :by_finger) {
        continue
      }

      match taking {
        :by_finger => drag_finger(tab)
        :by_mouse => {
          tab.point_at(css("canvas"), 400.0, 250.0)
          tab.pointer_down()
          tab.point_at(css("canvas"), 460.0, 250.0)
        }
        :by_key => tab.press("b")
      }

      expect redness_along(tab, stage, twig) > dark + 40
      expect line(tab).contains(holding_line) == (taking == :by_key)
      match ending {
        :finger_on_sky => tab.finger_down(css("canvas"), 235.0, 255.0, finger: 2)
        :finger_on_leaf => tab.finger_down(css("canvas"), 700.0, 210.0, finger: 2)
        :key => tab.press("b")
        :lift => if taking == :by_mouse { tab.pointer_up() } else { tab.finger_up() }
        :cancel => tab.cancel_touch()
      }

      expect (taking, ending, redness_along(tab, stage, twig)) == (taking, ending, dark)
      expect line(tab) == usual_line

      // A canceled touch is no tap, so this leaves no drop.
      if ending is :lift | :cancel { continue }
      if taking == :by_finger or ending != :key { tab.cancel_touch() }
      if taking == :by_mouse { tab.pointer_up() }
    }
  }
}
