// How a held twig looks, at the size that a whole town is shown. The world is paused, so the same
// pixels can be read before a twig is held and while it is.
import shading { Vec2, direction }
import test_tabs { BrowserTab, TestColor }
import ../../stage/stage { Stage }
import ../../units
import ../helpers/page { drag, first_afternoon, first_midnight, open_whole_town }
import ../helpers/picture { brightness, color_of, develop, elbow_room, is_in_view }

with test_tabs

// Two points on either side of a twig's core, where nothing hides it.
fn bare_flanks(stage: Stage, id: Size) -> List<Vec2> {
  canopy = stage.world.town.canopy
  for k in 10..60 {
    along = F32(k) / 100
    at = canopy.twigs[id].point(along)
    aside = direction(canopy.twigs[id].heading(along)).perpendicular() * (1 - along * 0.7)
    is_bare = [at - aside * 1.5, at, at + aside * 1.5].all(its => canopy.place_at(its) is none)
    if is_bare and is_clear(stage, at) { return [at - aside * 0.6, at + aside * 0.6] }
  }

  []
}

// Points a pixel apart along a twig's core, where it runs behind the town's glass.
fn behind_glass(stage: Stage, id: Size) -> List<Vec2> {
  (town, twig) = (stage.world.town, stage.world.town.canopy.twigs[id])
  count = (twig.length * 7).to_int_clamped(0, 1000)
  List.filled_by(count, k => twig.point(F32(k) / F32(count))).filter(at => {
    place = town.canopy.place_at(at) else return false
    town.rooms.glaze[place.leaf] > 0.4 and place.spot.length() < 0.9 and is_clear(stage, at)
  })
}

// Whether a point is in view, and away from ants, drops, seams and the bough.
fn is_clear(stage: Stage, at: Vec2) -> Bool {
  town = stage.world.town
  bough = town.canopy.twigs[0]
  things = town.honeydew.drops.map(drop => town.canopy.locate(drop.place))
    + [bough.point(bough.nearest_to(at))]
  stitches = town.sites.flat_map(
    site => site.seam.sewn_pairs().map(pair => site.shores.middle(town.canopy, pair))
  )
  is_in_view(stage, at)
    and elbow_room(stage, at) > 200
    and things.all(thing => (thing - at).length() > 5)
    and stitches.all(stitch => (stitch - at).length() > 1.8)
}

// The colors at some points, before a twig is held and while it is.
fn look(
  tab: BrowserTab,
  take stage: Stage,
  id: Size,
  points: [Vec2],
) -> List<(TestColor, TestColor)> {
  develop(tab)
  before = points.map(at => color_of(tab, stage, at))
  tab.set_gpu_drawing(false)
  canopy = copy stage.world.town.canopy
  grip = canopy.leaves
      .map(leaf => leaf.center)
      .filter(at => canopy.twig_at(at) == id)
      .min_by(at => units.hundredths(at.length()))
    else panic("it has leaves")
  drag(tab, edit stage, grip, grip + shading.vec2(3, 3))
  develop(tab)
  colors = List.filled_by(points.size, k => (before[k], color_of(tab, stage, points[k])))
  tab.set_gpu_drawing(false)
  tab.pointer_up()
  colors
}

fn expect_rounded_and_lit(flanks: [(TestColor, TestColor)]) {
  held = flanks.map(((_, now)) => brightness(now)).sorted()
  expect held[1] > held[0] + 120
  expect flanks.all(((before, _)) => held[1] > brightness(before) + 250)
}

// Returns how many edges of panes the twig runs behind.
fn expect_seen_through_panes(points: [Vec2], colors: [(TestColor, TestColor)]) -> Int {
  expect colors.sum(((before, now)) => now.r - before.r) >= colors.size * 40
  var edges = 0
  for k in 1..points.size {
    if (points[k] - points[k - 1]).length() > 0.2 { continue }
    (before, now) = (colors[k].0.g - colors[k - 1].0.g, colors[k].1.g - colors[k - 1].1.g)
    if before.abs() < 30 { continue }
    expect now * before * 2 >= before * before
    edges += 1
  }

  edges
}

test "a held twig is bright, rounded wood, and shows through the glass without hiding its panes" {
  set_time_limit(10m)
  (tab, stage) = open_whole_town(first_afternoon)
  twig = List
      .filled_by(stage.world.town.canopy.twigs.size - 1, k => Size(k + 1))
      .filter(id => not bare_flanks(stage, id).is_empty())
      .max_by(id => behind_glass(stage, id).size)
    else panic("every twig is hidden")
  (flanks, core) = (bare_flanks(stage, twig), behind_glass(stage, twig))
  colors = look(tab, stage, twig, flanks + core)
  expect_rounded_and_lit(colors[..2])
  expect expect_seen_through_panes(core, colors[2..]) >= 4
}

test "at midnight, whichever twig is held is rounded and lit, and hides no pane" {
  set_time_limit(20m)
  (tab, stage) = open_whole_town(first_midnight)
  var bare_twigs = 0, edges = 0
  for twig in 1..stage.world.town.canopy.twigs.size {
    (flanks, core) = (bare_flanks(stage, twig), behind_glass(stage, twig))
    if (flanks + core).is_empty() { continue }
    colors = look(tab, stage, twig, flanks + core)
    edges += expect_seen_through_panes(core, colors[flanks.size..])
    if flanks.is_empty() { continue }
    expect_rounded_and_lit(colors[..2])
    bare_twigs += 1
  }

  expect bare_twigs >= 3 and edges >= 10
}
