// The button that prunes a leaf. stage.tests has what a tap then does to the world.
import shading { Vec2 }
import test_tabs { BrowserTab, css, role, wait }
import ../../app { open_paused, point_at }
import ../../stage { Stage }

with test_tabs

pub fn is_pruning(tab: BrowserTab) -> Bool {
  wait(100ms)
  tab.attribute(role(:button, "Prune a leaf"), "aria-pressed") == "true"
}

// Taps a point, on the page and on the stage. The stage's clock stands still.
pub fn tap_at(tab: BrowserTab, edit stage: Stage, at: Vec2) {
  point_at(tab, stage, at)
  tab.pointer_down()
  tab.pointer_up()
  stage.apply(:tap(stage.camera.pixel_of(at), 0s))
}

pub fn tap_leaf(tab: BrowserTab, edit stage: Stage, leaf: Size) {
  middle = stage.world.town.canopy.leaves[leaf].center
  tap_at(tab, edit stage, middle)
}

pub fn press_x(tab: BrowserTab, edit stage: Stage) {
  tab.press("x")
  stage.apply(:toggle_pruning)
}

// Screen readers hear what's put in a live region.
pub fn is_announced(tab: BrowserTab, line: Str) -> Bool {
  wait(100ms)
  tab.is_visible(line) and tab.has_text(css(".toasts[aria-live]"), line)
}

test "X and its button turn pruning on, and X, Escape or a new canopy turns it off" {
  set_time_limit(4m)
  (tab, _) = open_paused()
  for key in ["x", "escape", "n"] {
    for is_by_key in [true, false] {
      expect not is_pruning(tab)
      if is_by_key { tab.press("x") } else { tab.click(role(:button, "Prune a leaf")) }
      expect is_pruning(tab) and tab.has_text(css("main > header"), "Tap a leaf to prune it.")

      // By now the button's tooltip is showing.
      wait(2s)
      tab.press(key)
    }
  }

  tab.press("escape")
  expect not is_pruning(tab) and tab.has_text(css("main > header"), "Tap a leaf to dab honeydew.")
}

test "T prunes the leaf at the ring, and a refusal is a line that goes by itself" {
  set_time_limit(4m)
  (tab, stage) = open_paused()
  under_ring = stage.world.town.canopy.place_at(stage.camera.point_under(stage.camera.window / 2))
  expect under_ring is some(place) and place.leaf != stage.world.town.nest
  for key in ["x", "t"] { tab.press(key) }
  expect not is_pruning(tab)
  for key in ["x", "t"] { tab.press(key) }
  expect is_announced(tab, "Only a green leaf can be pruned.") and is_pruning(tab)
  wait(6s)
  expect not is_announced(tab, "Only a green leaf can be pruned.") and is_pruning(tab)
}
