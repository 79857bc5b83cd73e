// How ants stand out, at the size that a whole town is shown.
import shading { Vec2, direction, vec2 }
import test_tabs
import ../../ants/body { Body }
import ../../stage { Stage }
import ../helpers/page { first_afternoon, first_midnight, open_whole_town }
import ../helpers/picture { color_of, elbow_room, luma, on_gaster, unladen }
import ../helpers/worlds { bodies_of }

with test_tabs

fn is_in_gaster(body: Body, at: Vec2, share: F32) -> Bool {
  from_middle = at - on_gaster(body)
  own = vec2(from_middle.dot(body.facing), body.facing.cross(from_middle))
  (own / vec2(0.49, 0.35)).length() < share
}

test "at the first midnight, each lone ant is plainly brighter than the unglazed leaf that it's on" {
  set_time_limit(10m)
  (tab, stage) = open_whole_town(first_midnight)
  town = stage.world.town
  lone = unladen(stage).filter(body => {
    place = town.canopy.place_at(on_gaster(body)) else return false
    town.rooms.glaze[place.leaf] < 0.3
      and place.spot.length() < 0.8
      and elbow_room(stage, on_gaster(body), apart_from: body.id) > 200
  })

  expect lone.size >= 3
  for body in lone {
    beside = [-4, 4].map(out => luma(color_of(tab, stage, on_gaster(body, vec2(0, F32(out))))))
    expect luma(color_of(tab, stage, on_gaster(body))) > (beside.max() else 0) + 60
  }
}

// Lines from the middle of one ant's gaster to the middle of a gaster that it lies over, where no
// third ant's body covers them. Later workers are drawn over earlier ones, and nurses over all.
fn overlaps(stage: Stage) -> List<(Vec2, Vec2)> {
  var lines = List<(Vec2, Vec2)>()
  all = bodies_of(stage.world)
  for upper in unladen(stage) {
    for lower in unladen(stage).filter(body => body.id < upper.id) {
      for k in 0..9 {
        outward = direction(1.57 + F32(k) * 0.39)
        (edge, past) = (on_gaster(upper, outward), on_gaster(upper, outward * 2))
        if not is_in_gaster(lower, edge, 1) or not is_in_gaster(lower, past, 0.6) { continue }
        others = all.filter(body => body.id > lower.id and body.id != upper.id)
        if others.any(body => (body.at - edge).length() < 2.2) { continue }
        lines.push((on_gaster(upper), past))
        break
      }
    }
  }

  lines
}

test "where two ants overlap, by day or by night, an outline parts the upper from the lower" {
  set_time_limit(10m)
  (tab, stage) = open_whole_town(each(first_afternoon, first_midnight))
  lines = overlaps(stage)
  expect lines.size >= 1
  for (upper, lower) in lines {
    reds = List.filled_by(11, k => color_of(tab, stage, upper.mix(lower, F32(k) / 10)).r)
    outline = reds.min() else 0
    expect outline < 150 and min(reds[0], reds[10]) > outline + 70
  }
}
