// What the page does when it has no GPU, or loses it. The folder tests/ has the rest of the page.
import test_tabs { BrowserTab, css, open_tab, wait }
import ./tests/helpers/page { figures, open_page, waiting_line }
import ./tests/helpers/picture { bare_blades, color_of, develop, is_green }

with test_tabs

test "a browser without a GPU is told so" {
  set_time_limit(2m)
  tab = open_tab("/")
  wait(50ms)
  expect tab.is_visible("This page needs WebGPU.")
}

test "the same world is drawn again after the GPU is lost" {
  set_time_limit(3m)
  (tab, stage) = open_page()
  tab.lose_gpu(missing_for: 1s)
  wait(5s)
  develop(tab)
  expect is_green(color_of(tab, stage, bare_blades(stage)[0]))
}

fn alerts(tab: BrowserTab) -> List<Text> { tab.texts(css("main > [role=alert]")) }

test "while the GPU is away the page says that the town is kept, and then that town plays on" {
  set_time_limit(4m)
  (tab, _) = open_page()
  tab.press("p")
  wait(20s)
  before = figures(tab).streets
  tab.lose_gpu(missing_for: 10s)
  wait(5s)
  expect alerts(tab) == [waiting_line] and not tab.is_visible("This page needs WebGPU.")

  // A new town would have one street.
  wait(10s)
  expect alerts(tab).is_empty() and figures(tab).streets >= before > 3
  back = figures(tab)
  wait(3s)
  expect figures(tab) != back
}

// Everything that the page says in place of its panel, over so many seconds.
fn alerts_over(tab: BrowserTab, seconds: Int) -> List<Text> {
  var said = List<Text>()
  for _ in 0..seconds * 4 {
    wait(250ms)
    now = alerts(tab)
    expect now.is_empty() != tab.texts(css("main > footer dd")).is_empty()
    said.extend(now.filter(line => not said.has(line)))
  }

  said
}

test "a page only asks for WebGPU until it has had a GPU, however long and often that goes away" {
  set_time_limit(8m)
  (tab, _) = open_page()
  if each(false, true) {
    tab.lose_gpu(missing_for: 7s)
    tab.reload()
    expect alerts_over(tab, 10) == ["This page needs WebGPU."] and alerts(tab).is_empty()
  }

  for seconds in [3, 1, 21, 5, 0, 4] {
    tab.lose_gpu(missing_for: 1s * seconds)
    said = alerts_over(tab, seconds + 3)
    expect said == [waiting_line] or (seconds <= 2 and said.is_empty())
    expect alerts(tab).is_empty()
  }
}
