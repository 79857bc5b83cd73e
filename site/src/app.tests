import test_tabs { BrowserTab, TestColor, css, open_blank_tab, open_tab, wait }

with test_tabs

const window = vec2(640, 400)

fn open_canopy() -> BrowserTab {
  tab = open_blank_tab()
  tab.add_gpu()
  tab.resize(640, 400)
  tab.visit("/")
  wait(50ms)
  tab
}

// The color that the page shows at a point in the canopy.
fn color_of(tab: BrowserTab, stage: Stage, at: Vec2) -> TestColor {
  pixel = stage.camera.pixel_of(at)
  tab.color_at(css("canvas"), F64(pixel.x), F64(pixel.y))
}

test "leaves are drawn where they hang" {
  set_time_limit(120s)
  (tab, stage) = (open_canopy(), Stage(1, window))
  for id in stage.world.town.canopy.leaves_around(Vec2.zero())[9..12] {
    color = color_of(tab, stage, stage.world.town.canopy.leaves[id].place(vec2(0, 0.4)))
    expect color.g > 110 and color.g > color.r and color.g > color.b * 2
  }
}

test "a browser without a GPU is told so" {
  tab = open_tab("/")
  wait(50ms)
  expect tab.is_visible("This page needs WebGPU.")
}
