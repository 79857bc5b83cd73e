// A town that has had a room is only lost if the viewer says so twice.
import test_tabs { BrowserTab, css, wait }
import ./app { open_paused, play_for, seconds_until }
import ./controls { commands }
import ./panel { figures }
import ./stage { Stage }

with test_tabs

// The page, paused, once its town has so many rooms.
fn open_town(rooms: Int) -> (BrowserTab, Stage) {
  var (tab, stage) = open_paused()
  seconds = seconds_until(stage, later => later.world.town.rooms.all.size >= rooms)
  play_for(tab, edit stage, seconds)
  tab.set_gpu_drawing(false)
  expect figures(tab)[4] == "{stage.world.town.rooms.all.size}"
  (tab, stage)
}

test "one press of N doesn't lose a town that has rooms" {
  set_time_limit(6m)
  (tab, _) = open_town(2)
  before = figures(tab)
  tab.press("n")
  wait(200ms)
  expect figures(tab) == before
}

// Puts the page back as it was after some key or click, and expects the same town to be there. It
// may have played for a moment, but a new canopy has had no time to build rooms.
fn expect_town_kept(tab: BrowserTab) {
  wait(100ms)
  if tab.count(css("dialog")) > 0 { tab.press("escape") }
  if tab.attribute("Pause", "aria-pressed") != "true" { tab.click("Pause") }
  wait(100ms)
  expect figures(tab)[4] != "0"
}

test "no key loses a town that has rooms, even if it's held down" {
  set_time_limit(10m)
  (tab, _) = open_town(2)
  others = "+ - 0 enter space escape tab backspace delete left right up down"
  for key in commands.map(command => Text(command.keys))
      + others.words().list().map(word => Text(word)) {
    tab.key_down(key)
    wait(100ms)
    for _ in 0..3 { tab.key_repeat(key) }
    tab.key_up(key)
    expect_town_kept(tab)
  }
}

test "no button loses a town that has rooms, whether it's clicked or Enter is held on it" {
  set_time_limit(10m)
  (tab, _) = open_town(2)
  for k in 1..=tab.count(css("button")) {
    button = css("main > footer button:nth-child({k})")
    tab.click(button)
    expect_town_kept(tab)

    tab.focus(button)
    tab.key_down("enter")
    for _ in 0..2 { tab.key_repeat("enter") }
    tab.key_up("enter")
    expect_town_kept(tab)
  }
}
