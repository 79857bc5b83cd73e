// The button that prunes a leaf. stage.tests has what a tap then does to the world.
import test_tabs { css, role, wait }
import ../helpers/page { is_announced, is_pruning, open_page }

with test_tabs

test "X and its button turn pruning on, and X, Escape or a new canopy turns it off" {
  set_time_limit(4m)
  (tab, _) = open_page()
  for key in ["x", "escape", "n"] {
    for is_by_key in [true, false] {
      expect not is_pruning(tab)
      if is_by_key { tab.press("x") } else { tab.click(role(:button, "Prune a leaf")) }
      expect is_pruning(tab) and tab.has_text(css("main > header"), "Tap a leaf to prune it.")

      // By now the button's tooltip is showing.
      wait(2s)
      tab.press(key)
    }
  }

  tab.press("escape")
  expect not is_pruning(tab) and tab.has_text(css("main > header"), "Tap a leaf to dab honeydew.")
}

test "T prunes the leaf at the ring, and a refusal is a line that goes by itself" {
  set_time_limit(4m)
  (tab, stage) = open_page()
  under_ring = stage.world.town.canopy.place_at(stage.camera.point_under(stage.camera.window / 2))
  expect under_ring is some(place) and place.leaf != stage.world.town.nest
  for key in ["x", "t"] { tab.press(key) }
  expect not is_pruning(tab)
  for key in ["x", "t"] { tab.press(key) }
  expect is_announced(tab, "Only a green leaf can be pruned.") and is_pruning(tab)
  wait(6s)
  expect not is_announced(tab, "Only a green leaf can be pruned.") and is_pruning(tab)
}
