// How the sky, the wood, the leaves and the rooms look, by day and by night.
import shading { vec2 }
import test_tabs { BrowserTab, css }
import ../../stage/stage { Stage }
import ../helpers/page { figures, open_page, open_whole_town, play_for }
import ../helpers/picture { bare_blades, color_of, develop, is_bark, is_green, is_sky, open_air }
import ../helpers/worlds { is_glazed_at }

with test_tabs

test "leaves and wood hang against the sky" {
  set_time_limit(3m)
  (tab, stage) = open_page()
  develop(tab)
  canopy = stage.world.town.canopy
  for at in bare_blades(stage)[..3] { expect is_green(color_of(tab, stage, at)) }

  bare = List
      .filled_by(9, k => canopy.twigs[0].point(0.3 + F32(k) * 0.02))
      .first_where(at => canopy.place_at(at) is none)
    else panic("the bough is all hidden")
  expect is_bark(color_of(tab, stage, bare))
  for at in open_air(stage)[..3] { expect is_sky(color_of(tab, stage, at)) }
}

test "by night the sky is dark, and the rooms and their glass glow" {
  set_time_limit(8m)
  var (tab, stage) = open_page()
  play_for(tab, edit stage, 188)
  town = stage.world.town
  for at in open_air(stage)[..3] {
    sky = color_of(tab, stage, at)
    expect sky.b > sky.g > sky.r
  }

  hearts = town.rooms.all.filter(room => room.age > 5).map(room => room.center(town.canopy))
  clear = hearts.filter(at => town.canopy.twig_at(at) is none and at.y.abs() > 8)
  expect clear.size >= 2
  for at in clear[..2] {
    heart = color_of(tab, stage, at)
    expect max(heart.r, max(heart.g, heart.b)) > 190
  }

  glassy = town.rooms.glaze.find(1) else panic("no leaf is all glass")
  wild = town.rooms.glaze.find_last_where(glaze => glaze == 0) else panic("every leaf is sewn")
  expect greenest_on(tab, stage, glassy) > greenest_on(tab, stage, wild) + 30
}

fn greenest_on(tab: BrowserTab, stage: Stage, leaf: Size) -> Int {
  spots = [vec2(0.3, 0.4), vec2(-0.3, 0.5), vec2(0, -0.5), vec2(-0.4, -0.4)]
  spots.map(spot => color_of(tab, stage, stage.world.town.canopy.leaves[leaf].place(spot)).g).max()
    else 0
}

// world/rooms.tests follows this ring's seams.
test "a ring of seven shows sky, and then its rose window" {
  set_time_limit(20m)
  var (tab, stage) = open_whole_town(565)
  at = stage.camera.point_under(vec2(470, 480))
  sky = tab.color_at(css("canvas"), 470.0, 480.0)
  expect figures(tab).rooms == 55 and not is_glazed_at(stage.world, at)

  play_for(tab, edit stage, 5)
  expect figures(tab).rooms == 57
  play_for(tab, edit stage, 5)
  glass = tab.color_at(css("canvas"), 470.0, 480.0)
  expect sky.b < 120 and glass.b > 180 and glass.r < 60
  expect is_glazed_at(stage.world, at) and stage.world.town.canopy.place_at(at) is none
}
