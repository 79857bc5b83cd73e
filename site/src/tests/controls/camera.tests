// The button that has the camera follow the town. stage.tests has where the camera goes.
import shading { vec2 }
import test_tabs { BrowserTab, css, wait }
import ../helpers/page { drag, figures, is_following, open_page, play_for }
import ../helpers/picture { glance, leaf_out }

with test_tabs

fn look_at_corner(tab: BrowserTab) {
  for key in ["+", "left", "up"] {
    for _ in 0..8 { tab.press(key) }
  }
}

test "C glides back to the town while paused, and only moving the camera or C turns it off" {
  set_time_limit(6m)
  var (tab, stage) = open_page()
  tab.set_reduced_motion(false)
  expect is_following(tab)
  framed = glance(tab)
  look_at_corner(tab)
  expect not is_following(tab)
  corner = glance(tab)

  tab.press("c")
  on_the_way = glance(tab)
  expect is_following(tab)
  wait(2800ms)
  expect glance(tab) == framed and on_the_way != corner and on_the_way != framed

  from = stage.world.town.canopy.leaves[leaf_out(stage, 3)].center
  drag(tab, edit stage, from, from + vec2(10, 0))
  tab.pointer_up()
  expect is_following(tab)
  tab.click("Follow the town")
  expect not is_following(tab)
}

test "for a viewer who asks for less motion, the camera goes back at once" {
  set_time_limit(4m)
  (tab, _) = open_page()
  framed = glance(tab)
  look_at_corner(tab)
  expect glance(tab) != framed
  tab.press("c")
  expect glance(tab) == framed
}

test "a viewer who moves the camera and keeps their town sees the same world as one who does nothing" {
  set_time_limit(10m)
  var (busy, stage) = open_page()
  for _ in 0..2 {
    play_for(busy, edit stage, 30)
    busy.set_gpu_drawing(false)
    look_at_corner(busy)
    busy.scroll_by(css("canvas"), 0.0, 100.0)
    for key in ["c", "c", "c", "n"] { busy.press(key) }
    busy.click("Keep this town")
  }

  play_for(busy, edit stage, 10)
  busy.press("0")
  seen = (figures(busy), glance(busy))
  busy.close()

  var (idle, idle_stage) = open_page()
  play_for(idle, edit idle_stage, 70)
  idle.press("0")
  expect (figures(idle), glance(idle)) == seen
}
