// Taps that come just after a pruning.
import shading { Vec2, vec2 }
import test_tabs { BrowserTab, wait }
import ./stage { Stage }
import ./tests/helpers/page { Pace, click, is_announced, is_pruning, open_page, play_frames }
import ./tests/helpers/picture { color_of, develop, gilding_on, is_gold }

with test_tabs

const first = vec2(520, 200)
const other = vec2(180, 200)

// Whether the leaf at a pixel looks to be turning, and whether it has a drop from a dab there.
fn look_at(tab: BrowserTab, stage: Stage, pixel: Vec2) -> (Bool, Bool) {
  var dabbed = copy stage.world
  expect dabbed.dab(stage.camera.point_under(pixel))
  drop = dabbed.town.honeydew.drops.last() else panic("it was dabbed")
  develop(tab)
  is_turning = gilding_on(tab, stage, drop.place.leaf) >= 8
  has_drop = is_gold(color_of(tab, stage, dabbed.town.canopy.locate(drop.place)))
  tab.set_gpu_drawing(false)
  (is_turning, has_drop)
}

test "a double click prunes a leaf, and a click a second later revives it, at any speed" {
  set_time_limit(10m)
  var (tab, stage) = open_page()
  pace = each(Pace.paused, :usual, :hurried)
  tab.press("x")
  click(tab, first)
  play_frames(tab, edit stage, 3, pace)
  click(tab, first)
  expect look_at(tab, stage, first) == (true, false) and not is_pruning(tab)

  play_frames(tab, edit stage, 16, pace)
  click(tab, first)
  expect look_at(tab, stage, first) == (false, true)
}

test "a click on another leaf just after a pruning dabs that one" {
  set_time_limit(4m)
  var (tab, stage) = open_page()
  expect look_at(tab, stage, other) == (false, false)
  tab.press("x")
  click(tab, first)
  play_frames(tab, edit stage, 3, :usual)
  click(tab, other)
  expect look_at(tab, stage, first) == (true, false) and look_at(tab, stage, other) == (false, true)
}

test "T or a click can't undo T's pruning for half a second" {
  set_time_limit(4m)
  (tab, _) = open_page()
  for key in ["x", "t"] { tab.press(key) }
  wait(450ms)
  tab.press("t")
  click(tab, vec2(400, 250))
  for key in ["x", "t"] { tab.press(key) }
  expect is_announced(tab, "Only a green leaf can be pruned.") and is_pruning(tab)

  // This time T revives the leaf, so it can be pruned again.
  for key in ["escape", "t", "x", "t"] { tab.press(key) }
  expect not is_pruning(tab)
}
