// A town that has had a room is only lost if the viewer says so twice.
import test_tabs { BrowserTab, wait }
import ./app { open_paused, play_for, seconds_until }
import ./panel { figures }
import ./stage { Stage }

with test_tabs

// The page, paused, once its town has so many rooms.
fn open_town(rooms: Int) -> (BrowserTab, Stage) {
  var (tab, stage) = open_paused()
  seconds = seconds_until(stage, later => later.world.town.rooms.all.size >= rooms)
  play_for(tab, edit stage, seconds)
  tab.set_gpu_drawing(false)
  expect figures(tab)[4] == "{stage.world.town.rooms.all.size}"
  (tab, stage)
}

test "one press of N doesn't lose a town that has rooms" {
  set_time_limit(6m)
  (tab, _) = open_town(2)
  before = figures(tab)
  tab.press("n")
  wait(200ms)
  expect figures(tab) == before
}
