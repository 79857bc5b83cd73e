// Reading the page's picture. The test's own stage says where to look.
import shading { Vec2, vec2 }
import test_tabs { BrowserTab, TestColor, css, wait }
import ../../ants/body { Body }
import ../../stage/stage { Stage }
import ../../units { hundredths }
import ./worlds { bodies_of }

// Drawing in software is slow, so it's only on while a test looks.
pub fn develop(tab: BrowserTab) {
  tab.set_gpu_drawing(true)
  wait(100ms)
}

pub fn color_at(tab: BrowserTab, pixel: Vec2) -> TestColor {
  tab.color_at(css("canvas"), F64(pixel.x), F64(pixel.y))
}

// The color of a point in the canopy.
pub fn color_of(tab: BrowserTab, stage: Stage, at: Vec2) -> TestColor {
  color_at(tab, stage.camera.pixel_of(at))
}

// The picture's colors at a few pixels, which are enough to tell whether the camera has moved.
pub fn glance(tab: BrowserTab) -> List<TestColor> {
  develop(tab)
  colors =
    List.filled_by(4, k => tab.color_at(css("canvas"), F64(100 + k * 170), F64(130 + k * 70)))
  tab.set_gpu_drawing(false)
  colors
}

// How many points along a leaf's midrib are gold.
pub fn gilding_on(tab: BrowserTab, stage: Stage, leaf: Size) -> Int {
  its = stage.world.town.canopy.leaves[leaf]
  List
    .filled_by(15, k => its.place(vec2(F32(k - 7) / 9, 0)))
    .count(at => is_gold(color_of(tab, stage, at)))
}

// ## Colors

pub fn brightness(color: TestColor) -> Int { color.r + color.g + color.b }

// How bright a color looks, from 0 to 255.
pub fn luma(color: TestColor) -> Int { (color.r * 30 + color.g * 59 + color.b * 11) / 100 }

pub fn is_green(color: TestColor) -> Bool {
  color.g > 100 and color.g > color.r and color.g > color.b * 2
}

pub fn is_amber(color: TestColor) -> Bool {
  color.r > 170 and color.r > color.g * 3 / 2 and color.b < 70
}

pub fn is_gold(color: TestColor) -> Bool { color.r > 220 and color.g > 170 and color.b < 140 }
pub fn is_pale(color: TestColor) -> Bool { min(color.r, min(color.g, color.b)) > 165 }
pub fn is_dark(color: TestColor) -> Bool { brightness(color) < 300 }
pub fn is_bark(color: TestColor) -> Bool { color.r > color.g > color.b and color.r < 130 }

pub fn is_lit_wood(color: TestColor) -> Bool {
  color.r > color.g > color.b and brightness(color) > 450
}

pub fn is_sky(color: TestColor) -> Bool { color.b > color.r and color.b * 2 > color.g }

// ## Where to look

pub fn is_in_view(stage: Stage, at: Vec2) -> Bool {
  (pixel, window) = (stage.camera.pixel_of(at), stage.camera.window)
  0 <= pixel.x < window.x and 0 <= pixel.y < window.y
}

// The leaf that's so many places out from the nest.
pub fn leaf_out(stage: Stage, rank: Size) -> Size {
  canopy = stage.world.town.canopy
  canopy.leaves_around(canopy.leaves[stage.world.town.nest()].center)[rank]
}

// How far a point is from the middle of the nearest ant, other than the one that's being looked at.
pub fn elbow_room(stage: Stage, at: Vec2, apart_from: Size? = none) -> Int {
  others = bodies_of(stage.world).filter(body => body.id != apart_from)
  others.map(body => hundredths((body.at - at).length())).min() else 0
}

// Points in the open air that are in view, well away from every leaf and twig.
pub fn open_air(stage: Stage) -> List<Vec2> {
  canopy = stage.world.town.canopy
  List
    .filled_by(200, k => stage.camera.point_under(vec2(F32(k % 20) * 40, 110 + F32(k / 20) * 32)))
    .filter(
      at => canopy.twig_at(at) is none
        and canopy.leaves.all(leaf => (leaf.rim[leaf.nearest_peg(at)] - at).length() > 2)
    )
    .filter(at => (canopy.twigs[0].point(canopy.twigs[0].nearest_to(at)) - at).length() > 5)
}

// Points in view on the outer leaves, leaving out any leaf that has honeydew on it.
pub fn bare_blades(stage: Stage) -> List<Vec2> {
  town = stage.world.town
  List
    .filled_by(9, k => leaf_out(stage, 9 + k))
    .filter(leaf => town.honeydew.drops.all(drop => drop.place.leaf != leaf))
    .map(leaf => town.canopy.leaves[leaf].place(vec2(0.1, 0.5)))
    .filter(at => is_in_view(stage, at))
}

pub fn unladen(stage: Stage) -> List<Body> {
  stage.world.workers.filter(ant => not ant.is_laden).map(ant => ant.body)
}

// A point on an ant's gaster. An `offset` of length 1 is on its edge.
pub fn on_gaster(body: Body, offset: Vec2 = Vec2.zero()) -> Vec2 {
  body.at + (vec2(-0.82, 0) + offset * vec2(0.49, 0.35)).rotate(body.facing)
}
