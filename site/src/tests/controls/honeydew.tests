// Dabbing honeydew, by a tap or by the keys. world/colony.tests has what the ants do about it.
import shading { vec2 }
import test_tabs { css }
import ../../stage { Stage }
import ../helpers/inputs { pixel_of_leaf, window, zoom }
import ../helpers/page { open_page, play_for, point_at, steer_ring, tap_at }
import ../helpers/picture { bare_blades, color_of, develop, is_gold, is_green, leaf_out }

// ## On the stage alone

test "a tap dabs the leaf that's under it, however far the view is zoomed in" {
  var stage = Stage(1, window)
  stage.apply(zoom(each(1.0, 3.0)))
  stage.apply(:tap(pixel_of_leaf(stage, 30), 0s))
  expect stage.world.town.honeydew.drops.last()?.place.leaf == 30
}

// ## On the page

test "a tap leaves a golden drop on the leaf" with test_tabs {
  set_time_limit(3m)
  var (tab, stage) = open_page()
  at = stage.world.town.canopy.leaves[leaf_out(stage, 10)].center
  tap_at(tab, edit stage, at)
  play_for(tab, edit stage, 1)
  expect is_gold(color_of(tab, stage, at + vec2(0.5, 0.7)))
}

test "a right click dabs nothing" with test_tabs {
  set_time_limit(3m)
  (tab, stage) = open_page()
  at = bare_blades(stage)[0]
  point_at(tab, stage, at)
  tab.right_click(css("canvas"))
  develop(tab)
  expect is_green(color_of(tab, stage, at))
}

test "with only a keyboard, a viewer can dab the leaf of their choice" with test_tabs {
  set_time_limit(3m)
  (tab, stage) = open_page()
  at = steer_ring(tab, stage, "s")
  tab.press("t")
  develop(tab)
  expect is_gold(color_of(tab, stage, at))
}
