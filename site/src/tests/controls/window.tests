// What the window's shape does to the world, and that resizing or hiding it does nothing.
import shading { vec2 }
import test_tabs { wait }
import ../../stage/stage { Stage }
import ../../tally { Tally }
import ../helpers/page { figures, is_following, open_page }

test "a window that's very wide or very tall opens on the canopy of the most extreme shape" {
  (extreme, limit, leaves) =
    each((vec2(1500, 500), vec2(1100, 500), 52), (vec2(320, 800), vec2(400, 800), 53))
  canopy = Stage(1, extreme).world.town.canopy
  expect canopy == Stage(1, limit).world.town.canopy and canopy.leaves.size == leaves
}

type Upset = nothing | resizing | hiding

test "47 seconds of play give the same town, though the window is resized or the tab hidden"
    with test_tabs {
  set_time_limit(4m)
  (tab, _) = open_page()
  upset = each(Upset.nothing, :resizing, :hiding)
  tab.press("p")
  if upset == :hiding {
    tab.hide()
    wait(5m)
    tab.show()
  }

  wait(20s)
  if upset == :resizing { tab.resize(400, 700) }
  wait(27s)
  tab.press("p")
  expect is_following(tab)
  expect figures(tab) == Tally { ants: 92, teams: 5, silk: 85, streets: 14, rooms: 2 }
}
