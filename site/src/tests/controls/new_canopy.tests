// A town that has had a room is only lost if the viewer says so twice.
import shading { Vec2, vec2 }
import test_tabs { BrowserTab, css, wait }
import ../../controls { commands }
import ../../stage/stage { Stage }
import ../helpers/inputs { step_for }
import ../helpers/page { drag, drag_on, figures, open_page, play_for, seconds_until, waiting_line }
import ../helpers/picture { color_of, develop, glance, leaf_out }

with test_tabs

// The page, paused, once its town has so many rooms.
fn open_town(rooms: Int, width: Int = 800) -> (BrowserTab, Stage) {
  var (tab, stage) = open_page(width: width)
  seconds = seconds_until(stage, later => later.world.town.rooms.all.size >= rooms)
  play_for(tab, edit stage, seconds)
  tab.set_gpu_drawing(false)
  expect figures(tab).rooms == stage.world.town.rooms.all.size
  (tab, stage)
}

fn is_asking(tab: BrowserTab) -> Bool { tab.is_visible("This town will be lost.") }

test "before the first room, N and its button replace the canopy at once" {
  set_time_limit(4m)
  (tab, _) = open_page()
  before = glance(tab)
  expect figures(tab).rooms == 0
  if each(true, false) { tab.press("n") } else { tab.click("Grow a new canopy") }
  expect glance(tab) != before and not is_asking(tab)
}

test "a town that has rooms is kept by Enter and by Escape, and only lost by a yes" {
  set_time_limit(6m)
  (tab, _) = open_town(2)
  before = (figures(tab), glance(tab))
  tab.key_down("n")
  for _ in 0..3 { tab.key_repeat("n") }
  tab.key_up("n")
  tab.press("n")
  wait(200ms)
  expect is_asking(tab) and tab.is_focused("Keep this town")
  expect tab.texts(css("dialog button")).sorted() == ["Grow a new canopy", "Keep this town"]
  tab.press("enter")
  expect (figures(tab), glance(tab)) == before and not is_asking(tab)

  tab.press("n")
  expect is_asking(tab)
  tab.press("escape")
  expect (figures(tab), glance(tab)) == before and not is_asking(tab)

  tab.press("c")
  wait(100ms)
  expect tab.attribute("Follow the town", "aria-pressed") == "false"
  tab.click("Grow a new canopy")
  tab.click(css("dialog button", text: "Grow a new canopy"))
  expect glance(tab) != before.1 and figures(tab).rooms == 0 and not is_asking(tab)
  expect tab.attribute("Follow the town", "aria-pressed") == "true"

  // The new canopy has had no room.
  tab.press("n")
  expect not is_asking(tab)
}

test "the world goes on behind the question" {
  set_time_limit(6m)
  (tab, _) = open_town(1)
  tab.press("p")
  tab.press("n")
  before = figures(tab)
  wait(3s)
  expect figures(tab) != before and is_asking(tab)
}

// A twig hardly moves near its root, so this takes a canopy whose first room is farther out.
test "N still asks after a hard bend has torn the only room" {
  set_time_limit(8m)
  var (tab, stage) = open_town(1, width: 1100)
  expect figures(tab).rooms == 1
  (from, to) = drag_that_tears_every_room(stage)
  drag(tab, edit stage, from, to)
  play_for(tab, edit stage, 3)
  tab.pointer_up()
  expect figures(tab).rooms == 0
  tab.press("n")
  expect is_asking(tab)
}

fn drag_that_tears_every_room(stage: Stage) -> (Vec2, Vec2) {
  for wall in stage.world.town.rooms.all[0].walls {
    from = stage.world.town.canopy.leaves[wall.leaf].center
    for to in [from - vec2(35, 0), from + vec2(35, 0)] {
      var trial = copy stage
      drag_on(edit trial, from, to)
      step_for(edit trial, 3)
      if trial.world.town.rooms.all.is_empty() { return (from, to) }
    }
  }

  panic("no drag tears the room")
}

test "a drag that ends behind the question lets go of its twig" {
  set_time_limit(6m)
  var (tab, stage) = open_town(1)
  canopy = copy stage.world.town.canopy
  from = canopy.leaves[leaf_out(stage, 3)].center
  twig = canopy.twigs[canopy.twig_at(from) else panic("a leaf has a twig")]
  drag(tab, edit stage, from, from + vec2(5, 0))
  develop(tab)
  held = color_of(tab, stage, twig.point(0.3))

  tab.press("n")
  tab.pointer_up()
  tab.press("escape")
  develop(tab)
  expect color_of(tab, stage, twig.point(0.3)).r < held.r - 30
}

test "the question is still asked while the GPU is away" {
  set_time_limit(6m)
  (tab, _) = open_town(1)
  tab.lose_gpu(missing_for: 10s)
  wait(3s)
  expect tab.is_visible(waiting_line)
  tab.press("n")
  expect is_asking(tab)
}

// Puts the page back as it was after some key or click, and expects the same town to be there. It
// may have played for a moment, but a new canopy has had no time to build rooms.
fn expect_town_kept(tab: BrowserTab) {
  wait(100ms)
  if tab.count(css("dialog")) > 0 { tab.press("escape") }
  if tab.attribute("Pause", "aria-pressed") != "true" { tab.click("Pause") }
  wait(100ms)
  expect figures(tab).rooms != 0
}

test "no key loses a town that has rooms, even if it's held down" {
  set_time_limit(10m)
  (tab, _) = open_town(2)
  others = "+ - 0 enter space escape tab backspace delete left right up down"
  for key in commands.map(command => Text(command.keys))
      + others.words().list().map(word => Text(word)) {
    tab.key_down(key)
    wait(100ms)
    for _ in 0..3 { tab.key_repeat(key) }
    tab.key_up(key)
    expect_town_kept(tab)
  }
}

test "no button loses a town that has rooms, whether it's clicked or Enter is held on it" {
  set_time_limit(10m)
  (tab, _) = open_town(2)
  for k in 1..=tab.count(css("button")) {
    button = css("main > footer button:nth-child({k})")
    tab.click(button)
    expect_town_kept(tab)

    tab.focus(button)
    tab.key_down("enter")
    for _ in 0..2 { tab.key_repeat("enter") }
    tab.key_up("enter")
    expect_town_kept(tab)
  }
}
