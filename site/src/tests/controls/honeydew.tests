// Dabbing honeydew, by a tap or by the keys. world/colony.tests has what the ants do about it.
import shading { Vec2, vec2 }
import test_tabs { BrowserTab, css }
import ../../stage/stage { Stage }
import ../helpers/inputs { pixel_of_leaf, window, zoom }
import ../helpers/page { open_page, play_for, point_at, steer_ring, tap_at }
import ../helpers/picture { bare_blades, color_at, color_of, develop, is_gold, is_green, leaf_out }

// ## On the stage alone

test "a tap dabs the leaf that's under it, however far the view is zoomed in" {
  var stage = Stage(1, window)
  stage.apply(zoom(each(1.0, 3.0)))
  stage.apply(:tap(pixel_of_leaf(stage, 30), 0s))
  expect stage.world.town.honeydew.drops.last()?.place.leaf == 30
}

test "honeydew can be dabbed on a leaf, and not on the air" {
  var stage = Stage(1, window)
  before = copy stage.world.town.honeydew
  stage.apply(:tap(stage.camera.pixel_of(vec2(500, 0)), 0s))
  expect stage.world.town.honeydew == before
  stage.apply(:tap(pixel_of_leaf(stage, 7), 0s))
  expect stage.world.town.honeydew.drops[before.drops.size..].map(drop => drop.place.leaf) == [7]
}

// ## On the page

test "a tap leaves a golden drop on the leaf" with test_tabs {
  set_time_limit(3m)
  var (tab, stage) = open_page()
  at = stage.world.town.canopy.leaves[leaf_out(stage, 10)].center
  tap_at(tab, edit stage, at)
  play_for(tab, edit stage, 1)
  expect is_gold(color_of(tab, stage, at + vec2(0.5, 0.7)))
}

test "a right click dabs nothing" with test_tabs {
  set_time_limit(3m)
  (tab, stage) = open_page()
  at = bare_blades(stage)[0]
  point_at(tab, stage, at)
  tab.right_click(css("canvas"))
  develop(tab)
  expect is_green(color_of(tab, stage, at))
}

test "with only a keyboard, a viewer can dab the leaf of their choice" with test_tabs {
  set_time_limit(3m)
  (tab, stage) = open_page()
  at = steer_ring(tab, stage, "s")
  tab.press("t")
  develop(tab)
  expect is_gold(color_of(tab, stage, at))
}

fn tap_pixel(tab: BrowserTab, edit stage: Stage, pixel: Vec2) {
  at = stage.camera.point_under(pixel)
  tap_at(tab, edit stage, at)
}

// Where the drops lie, from the oldest on.
fn pixels_of_drops(stage: Stage) -> List<Vec2> {
  town = stage.world.town
  town.honeydew.drops.map(
    drop => stage.camera.pixel_of(town.canopy.locate(drop.place)).map(its => its.round())
  )
}

fn are_gold(tab: BrowserTab, pixels: [Vec2]) -> List<Bool> {
  develop(tab)
  found = pixels.map(pixel => is_gold(color_at(tab, pixel)))
  tab.set_gpu_drawing(false)
  found
}

test "there's room for 14 drops, and then a dab takes the oldest away" with test_tabs {
  set_time_limit(4m)
  var (tab, stage) = open_page()
  wild = [vec2(520, 234), vec2(258, 101), vec2(152, 231)]
  expect pixels_of_drops(stage) == wild
  for _ in 0..11 { tap_pixel(tab, edit stage, vec2(700, 210)) }
  expect are_gold(tab, wild) == [true, true, true] and pixels_of_drops(stage)[..3] == wild

  tap_pixel(tab, edit stage, vec2(700, 210))
  expect are_gold(tab, wild) == [false, true, true] and pixels_of_drops(stage)[..2] == wild[1..]
  expect stage.world.town.honeydew.drops.size == 14
}

test "a dab at the very edge of a leaf leaves its drop farther in" with test_tabs {
  set_time_limit(3m)
  var (tab, stage) = open_page()
  (edge, farther_in) = (vec2(780, 202), vec2(750, 206))
  expect are_gold(tab, [edge, farther_in]) == [false, false]
  tap_pixel(tab, edit stage, edge)
  expect are_gold(tab, [edge, farther_in]) == [false, true]
  expect pixels_of_drops(stage).last() == farther_in
}
