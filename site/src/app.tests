// These tests look at the picture. The page starts paused, so it shows exactly the world that a
// test can build for itself, which says where to look.
import test_tabs { css, open_tab, wait }
import ./tests/helpers/page {
  drag, drag_on, open_page, play_for, point_at, steer_ring, tap_at, under_ring,
}
import ./tests/helpers/picture {
  bare_blades, color_of, develop, glance, is_gold, is_green, is_lit_wood, leaf_out,
}

with test_tabs

test "a tap leaves a golden drop on the leaf" {
  set_time_limit(3m)
  var (tab, stage) = open_page()
  at = stage.world.town.canopy.leaves[leaf_out(stage, 10)].center
  tap_at(tab, edit stage, at)
  play_for(tab, edit stage, 1)
  expect is_gold(color_of(tab, stage, at + vec2(0.5, 0.7)))
}

test "a right click dabs nothing" {
  set_time_limit(3m)
  (tab, stage) = open_page()
  at = bare_blades(stage)[0]
  point_at(tab, stage, at)
  tab.right_click(css("canvas"))
  develop(tab)
  expect is_green(color_of(tab, stage, at))
}

test "a drag lights a twig up, and swings it aside" {
  set_time_limit(3m)
  var (tab, stage) = open_page()
  canopy = copy stage.world.town.canopy
  (leaf, twig) = (leaf_out(stage, 10), canopy.stalks[leaf_out(stage, 10)].twig)
  (from, to) = (canopy.leaves[leaf].center, canopy.leaves[leaf].center - vec2(15, 0))
  drag(tab, edit stage, from, to)
  play_for(tab, edit stage, 4)

  bent = stage.world.town.canopy.twigs[twig].point(0.5)
  expect (bent - canopy.twigs[twig].point(0.5)).length() > 2
  expect is_lit_wood(color_of(tab, stage, bent))
}

test "the zoom key works after the help that names it has been closed" {
  set_time_limit(3m)
  (tab, _) = open_page()
  before = glance(tab)
  tab.click("How it works")
  tab.click("Close")
  tab.press("+")
  expect glance(tab) != before
}

test "the camera's keys work whichever button has the focus" {
  set_time_limit(12m)
  (tab, _) = open_page()
  buttons = [
    "Pause", "Hurry", "Follow the town", "Prune a leaf", "Blow a gust", "Grow a new canopy",
    "How it works",
  ]
  expect tab.count(css("button")) == buttons.size

  var before = glance(tab)
  for k, key in ["+", "left", "up", "right", "down", "+", "-"] {
    tab.press_in(buttons[k], key)
    after = glance(tab)
    expect after != before
    before = after
  }
}

test "with only a keyboard, a viewer can dab the leaf of their choice" {
  set_time_limit(3m)
  (tab, stage) = open_page()
  at = steer_ring(tab, stage, "s")
  tab.press("t")
  develop(tab)
  expect is_gold(color_of(tab, stage, at))
}

test "with only a keyboard, a viewer can bend a twig and let it go" {
  set_time_limit(3m)
  var (tab, stage) = open_page()
  from = steer_ring(tab, stage, "s")
  twig = stage.world.town.canopy.twig_at(from) else panic("a leaf has a twig")
  at_rest = stage.world.town.canopy.twigs[twig].point(0.5)
  tab.press("b")
  for key in ["a", "a", "a", "a", "a", "a", "d", "w"] { tab.press(key) }
  drag_on(edit stage, from, under_ring(tab, stage))
  play_for(tab, edit stage, 4)

  bent = stage.world.town.canopy.twigs[twig].point(0.5)
  expect (bent - at_rest).length() > 2
  expect is_lit_wood(color_of(tab, stage, bent))
  tab.press("b")
  develop(tab)
  expect not is_lit_wood(color_of(tab, stage, bent))
}

test "the same world is drawn again after the GPU is lost" {
  set_time_limit(3m)
  (tab, stage) = open_page()
  tab.lose_gpu(missing_for: 1s)
  wait(5s)
  develop(tab)
  expect is_green(color_of(tab, stage, bare_blades(stage)[0]))
}

test "a browser without a GPU is told so" {
  set_time_limit(2m)
  tab = open_tab("/")
  wait(50ms)
  expect tab.is_visible("This page needs WebGPU.")
}
