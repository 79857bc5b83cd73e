// How ants, their loads and their trails look, and how they stand out in a whole town.
import shading { Vec2, direction, vec2 }
import test_tabs
import ../../ants/body { Body }
import ../../canopy/leaf { on_outline }
import ../../stage/stage { Stage }
import ../../town/trails
import ../helpers/page {
  first_afternoon, first_midnight, open_page, open_whole_town, play_for, seconds_until,
}
import ../helpers/picture {
  color_of, develop, elbow_room, is_amber, is_gold, is_pale, luma, on_gaster, unladen,
}
import ../helpers/worlds { bodies_of }

with test_tabs

// The point so far `ahead` of an ant's middle, for whichever of these has it least hidden by
// others.
fn clearest(stage: Stage, bodies: [Body], ahead: F32) -> Vec2 {
  best = bodies.max_by(
    body => elbow_room(stage, body.at + body.facing * ahead, apart_from: body.id)
  ) else panic("there's no such ant")
  best.at + best.facing * ahead
}

test "workers, their loads, larvae, chains and stitches are drawn where they are" {
  set_time_limit(3m)
  (tab, stage) = open_page()
  develop(tab)
  (town, workers) = (stage.world.town, stage.world.workers)
  unladen = workers.filter(ant => not ant.is_laden).map(ant => ant.body)
  expect is_amber(color_of(tab, stage, clearest(stage, unladen, -0.8)))
  laden = workers.filter(ant => ant.is_laden).map(ant => ant.body)
  expect is_gold(color_of(tab, stage, clearest(stage, laden, -1)))
  nurses = stage.world.nurses.map(nurse => nurse.body)
  expect is_pale(color_of(tab, stage, clearest(stage, nurses, 1.7)))

  hanging = workers.filter(
    ant => ant.job is :hauling(_) and not ant.is_laden and town.canopy.place_at(ant.body.at) is none
  )
  expect is_amber(color_of(tab, stage, clearest(stage, hanging.map(ant => ant.body), -0.8)))

  // Threads are fine, so this looks all around a stitch for one.
  stitches = town.sites.flat_map(
    site => site.seam.stitches
      .filter(stitch => stitch.is_sewn)
      .map(stitch => site.shores.middle(town.canopy, stitch.pair))
  )
  stitch = stitches.max_by(at => elbow_room(stage, at)) else panic("nothing is sewn")
  expect List
    .filled_by(8, k => stitch + direction(F32(k) * 0.8) * 0.3)
    .any(at => is_pale(color_of(tab, stage, at)))
}

test "the queen sits in the nest, twice a worker's size, with a gaster of old gold" {
  set_time_limit(6m)
  var (tab, stage) = open_page()
  seconds = seconds_until(
    stage,
    later => [F32(1.6), -2].all(ahead => elbow_room(later, along_nest(later, ahead)) > 200),
  )
  play_for(tab, edit stage, seconds)
  expect is_amber(color_of(tab, stage, along_nest(stage, 1.5)))
  gaster = color_of(tab, stage, along_nest(stage, -2))
  expect gaster.r > gaster.g > 180 and gaster.b < 100
}

fn along_nest(stage: Stage, ahead: F32) -> Vec2 {
  nest = stage.world.town.canopy.leaves[stage.world.town.nest()]
  nest.center + nest.facing * ahead
}

test "foragers leave gold dust" {
  set_time_limit(6m)
  var (tab, stage) = open_page()
  seconds = seconds_until(stage, later => well_trodden(later).size >= 40)
  play_for(tab, edit stage, seconds)
  expect well_trodden(stage)[..40].any(at => is_gold(color_of(tab, stage, at)))
}

// Points where the scent is strong, and where no ant, drop or road could be taken for it.
fn well_trodden(stage: Stage) -> List<Vec2> {
  town = stage.world.town
  var points = List<Vec2>()
  for id, leaf in town.canopy.leaves {
    if town.honeydew.drops.any(drop => drop.place.leaf == id) or id == town.nest() { continue }
    for k in 0..3000 {
      spot = direction(F32(k) * 2.4) * (F32(k) / 5000).sqrt()
      is_strong = trails.scent_at(town.trails.scent, id, on_outline(spot)) > 0.4
      if is_strong and elbow_room(stage, leaf.place(spot)) > 200 { points.push(leaf.place(spot)) }
    }
  }

  points
}

// ## At the size that a whole town is shown

fn is_in_gaster(body: Body, at: Vec2, share: F32) -> Bool {
  from_middle = at - on_gaster(body)
  own = vec2(from_middle.dot(body.facing), body.facing.cross(from_middle))
  (own / vec2(0.49, 0.35)).length() < share
}

test "at the first midnight, each lone ant is plainly brighter than the unglazed leaf that it's on" {
  set_time_limit(10m)
  (tab, stage) = open_whole_town(first_midnight)
  town = stage.world.town
  lone = unladen(stage).filter(body => {
    place = town.canopy.place_at(on_gaster(body)) else return false
    town.rooms.glaze[place.leaf] < 0.3
      and place.spot.length() < 0.8
      and elbow_room(stage, on_gaster(body), apart_from: body.id) > 200
  })

  expect lone.size >= 3
  for body in lone {
    beside = [-4, 4].map(out => luma(color_of(tab, stage, on_gaster(body, vec2(0, F32(out))))))
    expect luma(color_of(tab, stage, on_gaster(body))) > (beside.max() else 0) + 60
  }
}

// Lines from the middle of one ant's gaster to the middle of a gaster that it lies over, where no
// third ant's body covers them. Later workers are drawn over earlier ones, and nurses over all.
fn overlaps(stage: Stage) -> List<(Vec2, Vec2)> {
  var lines = List<(Vec2, Vec2)>()
  all = bodies_of(stage.world)
  for upper in unladen(stage) {
    for lower in unladen(stage).filter(body => body.id < upper.id) {
      for k in 0..9 {
        outward = direction(1.57 + F32(k) * 0.39)
        (edge, past) = (on_gaster(upper, outward), on_gaster(upper, outward * 2))
        if not is_in_gaster(lower, edge, 1) or not is_in_gaster(lower, past, 0.6) { continue }
        others = all.filter(body => body.id > lower.id and body.id != upper.id)
        if others.any(body => (body.at - edge).length() < 2.2) { continue }
        lines.push((on_gaster(upper), past))
        break
      }
    }
  }

  lines
}

test "where two ants overlap, by day or by night, an outline parts the upper from the lower" {
  set_time_limit(10m)
  (tab, stage) = open_whole_town(each(first_afternoon, first_midnight))
  lines = overlaps(stage)
  expect lines.size >= 1
  for (upper, lower) in lines {
    reds = List.filled_by(11, k => color_of(tab, stage, upper.mix(lower, F32(k) / 10)).r)
    outline = reds.min() else 0
    expect outline < 150 and min(reds[0], reds[10]) > outline + 70
  }
}
