// How leaves look as they turn, fall and bud, at the size that a whole town is shown.
import shading { Vec2, direction, sqrt, vec2 }
import test_tabs { BrowserTab, TestColor, wait }
import ../../canopy/leaf { Leaf }
import ../../stage/stage { Stage }
import ../../units { ticks_in }
import ../helpers/page {
  is_announced, is_pruning, open_whole_town, play_for, play_frames, press_x, tap_leaf,
}
import ../helpers/picture {
  brightness, color_of, develop, elbow_room, gilding_on, is_gold, is_in_view, is_pale, luma,
  on_gaster, unladen,
}

with test_tabs

// Points all over a leaf, within so much of the way to its edge.
fn spread_over(leaf: Leaf, reach: F32 = 0.8) -> List<Vec2> {
  List.filled_by(24, k => leaf.place(direction(F32(k) * 2.4) * (sqrt((F32(k) + 1) / 24) * reach)))
}

fn colors_at(tab: BrowserTab, stage: Stage, points: [Vec2]) -> List<TestColor> {
  clear = points.filter(at => elbow_room(stage, at) > 160)
  expect clear.size >= 4
  clear.map(at => color_of(tab, stage, at))
}

fn colors_on(tab: BrowserTab, stage: Stage, leaf: Size) -> List<TestColor> {
  colors_at(tab, stage, spread_over(stage.world.town.canopy.leaves[leaf]))
}

fn mean(colors: [TestColor], of: fn(TestColor) -> Int) -> Int { colors.sum(of) / colors.size }

fn redness(color: TestColor) -> Int { color.r - color.g }

// An ant is bright, and has a dark line on either side. Returns how many were looked at.
fn expect_ants_stand_out(tab: BrowserTab, stage: Stage, leaves: [Size]) -> Int {
  lone = unladen(stage).filter(body => {
    place = stage.world.town.canopy.place_at(on_gaster(body)) else return false
    leaves.has(place.leaf)
      and place.spot.length() < 0.75
      and elbow_room(stage, on_gaster(body), apart_from: body.id) > 200
  })

  for body in lone {
    middle = color_of(tab, stage, on_gaster(body))
    expect middle.r > 170 and redness(middle) > 50
    for side in [F32(-1), 1] {
      edge = [F32(1.2), 1.5].map(out => color_of(tab, stage, on_gaster(body, vec2(0, side * out))))
      expect edge.any(color => color.r < middle.r - 90)
    }
  }

  lone.size
}

const sewn_leaves: List<Size> = [43, 23, 34, 22, 12]
const wild_leaf = 54

test "by day and by night, a leaf turns gold, withers, tumbles away and buds again" {
  set_time_limit(20m)
  var (tab, stage) = open_whole_town(each(83, 185))
  tab.set_gpu_drawing(false)
  for leaf in sewn_leaves + [wild_leaf] {
    press_x(tab, edit stage)
    tap_leaf(tab, edit stage, leaf)
  }

  play_for(tab, edit stage, 15)
  (gold, green) = (colors_on(tab, stage, 43), colors_on(tab, stage, 42))
  expect mean(gold, redness) > 15 and mean(green, redness) < -15 and mean(gold, its => its.r) > 150
  expect expect_ants_stand_out(tab, stage, sewn_leaves) >= 1

  // Lead still parts the panes.
  hanging = copy stage.world.town.canopy.leaves[43]
  line = List.filled_by(60, k => hanging.place(vec2(F32(k - 30) / 50, 0.4)))
  lumas = colors_at(tab, stage, line).map(luma)
  expect (lumas.max() else 0) > (lumas.min() else 0) + 60

  play_for(tab, edit stage, 15)
  brown = colors_on(tab, stage, 43)
  expect mean(brown, redness) > 0 and mean(brown, luma) * 2 < mean(gold, luma)
  expect mean(brown, luma) + 30 < mean(green, luma)
  expect expect_ants_stand_out(tab, stage, sewn_leaves) >= 1
  town = copy stage.world.town
  stitches = town.ledger.gaps_around(43).flat_map(gap => {
    site = town.sites[gap]
    site.seam.sewn_pairs().map(pair => site.shores.middle(town.canopy, pair))
  })

  // The wild leaf fell at once. It's drawn where it has got to, and there's sky where it hung.
  play_for(tab, edit stage, 1)
  falling =
    stage.world.town.windfalls.first_where(its => its.id == wild_leaf) else panic("it hangs")
  in_flight =
    colors_at(tab, stage, spread_over(falling.leaf, reach: 0.6).map(at => falling.carry(at)))
  expect falling.seconds > 0.95 and in_flight.all(color => redness(color) > 10)
  expect colors_at(tab, stage, spread_over(falling.leaf)).count(color => color.b > color.r) >= 10

  play_for(tab, edit stage, 4)
  expect stage.world.town.ledger.lives.phase(43) == :fallen and stitches.size >= 12
  bare = stitches.filter(at => stage.world.town.canopy.place_at(at) is none)
  passing = stage.world.town.windfalls.map(its => its.carry(its.leaf.center))
  hole = (bare + spread_over(town.canopy.leaves[43], reach: 0.6)).filter(
    at => passing.all(other => (other - at).length() > 12)
  )
  left = colors_at(tab, stage, hole)
  expect not left.any(is_gold) and left.count(is_pale) * 4 < left.size

  play_for(tab, edit stage, 20)
  bud = stage.world.town.canopy.leaves[wild_leaf]
  expect 0.49 < bud.size.x / falling.leaf.size.x < 0.51
  expect (bud.midrib(-1) - falling.leaf.midrib(-1)).length() < 1
  beside = stage.world.town.canopy.leaves_around(bud.center)[1]
  expect mean(colors_on(tab, stage, wild_leaf), brightness)
    > mean(colors_on(tab, stage, beside), brightness) + 50
}

test "while paused, the nest and a seventh leaf are refused, and pruning and reviving show at once" {
  set_time_limit(15m)
  var (tab, stage) = open_whole_town(150)
  leaves: List<Size> = [15, 22, 23, 42, 43, 51]
  before = (leaves + [34]).map(leaf => gilding_on(tab, stage, leaf))
  tab.set_gpu_drawing(false)
  press_x(tab, edit stage)
  tap_leaf(tab, edit stage, 44)
  expect is_announced(tab, "That's the nest, which can't be pruned.") and is_pruning(tab)

  for leaf in leaves {
    tap_leaf(tab, edit stage, leaf)
    expect not is_pruning(tab)
    press_x(tab, edit stage)
  }

  tap_leaf(tab, edit stage, 34)
  expect is_announced(tab, "Six leaves are already turning or growing back.") and is_pruning(tab)
  develop(tab)
  for k, leaf in leaves { expect gilding_on(tab, stage, leaf) >= before[k] + 5 }
  expect gilding_on(tab, stage, 34) == before[6]

  // The drop may cover three of the points.
  tab.set_gpu_drawing(false)
  press_x(tab, edit stage)
  tap_leaf(tab, edit stage, 15)
  develop(tab)
  expect gilding_on(tab, stage, 15) <= before[0] + 3
}

fn is_golden(colors: [TestColor]) -> Bool {
  mean(colors, redness) > 15
    and mean(colors, its => its.r) > 150
    and mean(colors, its => its.g) > 110
}

// What shows on the only leaf that's in the air.
fn colors_in_flight(tab: BrowserTab, stage: Stage) -> List<TestColor> {
  [flying] = stage.world.town.windfalls else panic("one leaf has fallen")
  colors_at(tab, stage, spread_over(flying.leaf, reach: 0.6).map(at => flying.carry(at)))
}

test "a gust waits out a pause, and then blows a golden leaf off to the right" {
  set_time_limit(15m)
  var (tab, stage) = open_whole_town(150)
  tab.set_gpu_drawing(false)
  press_x(tab, edit stage)
  tap_leaf(tab, edit stage, 8)
  play_for(tab, edit stage, 10)
  tab.set_gpu_drawing(false)
  tab.press("g")
  stage.apply(:gust)
  wait(5s)
  develop(tab)
  expect mean(colors_on(tab, stage, 8), redness) > 0

  play_frames(tab, edit stage, 69, :usual)
  develop(tab)
  hanging = colors_at(tab, stage, spread_over(stage.world.town.canopy.leaves[8], reach: 0.6))
  expect is_golden(hanging) and stage.world.town.windfalls.is_empty()
  play_frames(tab, edit stage, 3, :usual)
  develop(tab)
  let_go = colors_in_flight(tab, stage)
  expect stage.world.town.ticks == ticks_in(163) + 36 and is_golden(let_go)
  expect (mean(let_go, luma) - mean(hanging, luma)).abs() < 10

  play_frames(tab, edit stage, 38, :usual)
  develop(tab)
  flying = stage.world.town.windfalls[0]
  (hung, at) = (flying.leaf.center, flying.carry(flying.leaf.center))
  expect is_in_view(stage, at) and at.y > hung.y and at.x >= hung.x + 20
  expect is_golden(colors_in_flight(tab, stage))
  expect mean(colors_at(tab, stage, spread_over(flying.leaf, reach: 0.6)), redness) < 0
}
