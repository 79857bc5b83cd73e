// The words, figures and buttons that lie over the canopy.
import test_tabs { css, role, wait }
import ./tests/helpers/page { figures, open_page }

with test_tabs

test "the page says what to do, and counts what's in the world" {
  set_time_limit(120s)
  (tab, stage) = open_page(width: 640, height: 400)
  world = stage.world
  expect tab.is_visible("Streets That Fold Together")
  expect tab.is_visible("Tap a leaf to dab honeydew. Drag one to bend its twig. Scroll to zoom.")
  expect tab.texts(css("main > footer dt")) == ["Ants", "Teams", "Silk", "Streets", "Rooms"]

  counts = [
    world.workers.size + world.nurses.size,
    world.town.ledger.gaps.count(gap => gap.haulers > 0),
    world.nurses.sum(nurse => nurse.silk(world.town)),
    world.town.sites.count(site => site.seam.is_finished()),
    world.town.rooms.all.size,
  ]
  expect tab.texts(css("main > footer dd")) == counts.map(count => "{count}")
}

test "a viewer who asks for less motion starts paused, and can play and hurry" {
  set_time_limit(120s)
  (tab, _) = open_page(width: 640, height: 400)
  at_first = figures(tab)
  wait(5s)
  expect figures(tab) == at_first and tab.attribute("Pause", "aria-pressed") == "true"

  tab.click("Pause")
  tab.press("f")
  wait(8s)
  expect tab.attribute("Hurry", "aria-pressed") == "true"
  expect figures(tab).streets >= at_first.streets + 5

  grown = figures(tab).streets
  tab.click("Grow a new canopy")
  tab.click(css("dialog button", text: "Grow a new canopy"))
  wait(200ms)
  expect figures(tab).streets < grown
}

test "holding P down leaves the world paused" {
  set_time_limit(120s)
  (tab, _) = open_page(width: 640, height: 400, is_playing: true)
  tab.key_down("p")
  tab.key_repeat("p")
  tab.key_up("p")
  expect tab.attribute("Pause", "aria-pressed") == "true"
}

test "a key that's held down does nothing more than a press of it would" {
  set_time_limit(120s)
  (tab, _) = open_page(width: 640, height: 400)
  for key in ["n", "c", "x", "f", "p"] {
    tab.key_down(key)
    wait(100ms)
    pressed = tab.screen()
    tab.key_repeat(key)
    if key is "n" | "c" | "x" { wait(100ms) }
    expect tab.screen() == pressed
    tab.key_up(key)
  }
}

test "the help gives the rules and the keys" {
  set_time_limit(120s)
  (tab, _) = open_page(width: 640, height: 400, is_playing: true)
  tab.click("How it works")
  expect tab.is_visible("Ants cross between leaves only at a contact, a chain or a seam.")
  expect tab.has_text(role(:dialog), "Blow a gust")
  expect tab.has_text(css("dialog .shortcuts"), "Follow the town")
  expect tab.has_text(css("dialog .shortcuts"), "Prune a leaf")
  expect tab.has_text(role(:dialog), "To save a leaf that's turning, dab honeydew on it.")
  expect tab.has_text(role(:dialog), "A gust strips the turning leaves")
  expect tab.has_text(role(:dialog), "hangs on until they've walked off, and a dab can't save it.")
  tab.click("Close")
  expect not tab.is_visible(role(:dialog))
}

test "the help opens at its top, even where it has to scroll" {
  set_time_limit(120s)
  (tab, _) = open_page(width: 360, height: 400, is_playing: true)
  tab.click("How it works")
  wait(1s)
  expect tab.bounding_box(css("dialog h2")).y >= 0
}

test "the figures and the buttons fit a phone, and no two buttons touch" {
  set_time_limit(4m)
  width = each(320, 360, 365)
  (tab, _) = open_page(width: width, height: 400, has_touch: each(false, true), is_playing: true)
  buttons = tab.bounding_boxes(css("main > footer button"))
  expect buttons.size == 7 and buttons.all(box => min(box.width, box.height) >= 32)
  for k in 1..buttons.size {
    expect buttons[k].x >= buttons[k - 1].x + buttons[k - 1].width + 3.0
  }

  for box in tab.bounding_boxes(css("main > footer > *, main > footer button")) {
    expect box.x >= 0 and box.x + box.width <= F64(width)
  }
}
