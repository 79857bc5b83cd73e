// How stitches flash and snap, and how roads show their traffic.
import shading { Vec2, direction, vec2 }
import test_tabs
import ../../paint/glint { cover_at }
import ../../stage/stage { Stage }
import ../helpers/inputs { step_for }
import ../helpers/page { drag, drag_on, open_page, play_for, seconds_until }
import ../helpers/picture {
  brightness, color_of, elbow_room, is_dark, is_gold, is_in_view, is_pale, leaf_out,
}

with test_tabs

test "a new stitch flashes" {
  set_time_limit(4m)
  var (tab, stage) = open_page()
  seconds = seconds_until(stage, later => 0.1 < (later.world.town.glints.last()?.age else 1) < 0.3)
  play_for(tab, edit stage, seconds)
  flash = stage.world.town.glints.last() else panic("there's no flash")
  for arm in [vec2(0.7, 0), vec2(-0.7, 0), vec2(0, 0.7), vec2(0, -0.7)] {
    expect brightness(color_of(tab, stage, flash.at + arm)) > 520
  }
}

test "a snapped stitch's ends fly apart" {
  set_time_limit(6m)
  var (tab, stage) = open_page()
  play_for(tab, edit stage, 40)
  (from, to, seconds) = tearing_drag(stage)
  drag(tab, edit stage, from, to)
  play_for(tab, edit stage, seconds)
  for at in flying_ends(stage) { expect is_pale(color_of(tab, stage, at)) }
}

// A drag after which, so many seconds later, a stitch's ends are in the air.
fn tearing_drag(stage: Stage) -> (Vec2, Vec2, Int) {
  for rank in 0..20 {
    from = stage.world.town.canopy.leaves[leaf_out(stage, rank)].center
    for to in [from - vec2(35, 0), from + vec2(35, 0)] {
      if not is_in_view(stage, to) or not (110 < stage.camera.pixel_of(from).y < 400) { continue }
      var trial = copy stage
      drag_on(edit trial, from, to)
      for seconds in 1..=2 {
        step_for(edit trial, 1)
        if flying_ends(trial).size >= 5 { return (from, to, seconds) }
      }
    }
  }

  panic("no drag tears a seam")
}

// The pixels that a snapped stitch's ends should cover. These are too far out for a new stitch's
// flash, and on a leaf, where there's no sky to be taken for them.
fn flying_ends(stage: Stage) -> List<Vec2> {
  (town, camera) = (stage.world.town, stage.camera)
  snap = town.glints.last_where(glint => glint.is_snap) else return []
  corner = camera.pixel_of(snap.at).map(shading.floor) - vec2(29.5, 29.5)
  List
    .filled_by(3600, k => camera.point_under(corner + vec2(F32(k % 60), F32(k / 60))))
    .filter(at => cover_at(snap, at, camera.view().size.y / camera.window.y) > 0.5)
    .filter(at => (at - snap.at).length() > 1.2 and town.canopy.place_at(at) is not none)
    .filter(at => is_in_view(stage, at))
}

test "a busy road is gold, and a quiet one is dark" {
  set_time_limit(6m)
  var (tab, stage) = open_page()
  seconds = seconds_until(
    stage,
    later => road_with(later, 30, 1000) is not none and road_with(later, 0, 6) is not none,
  )
  play_for(tab, edit stage, seconds)
  busy = (road_with(stage, 30, 1000) else []).map(at => color_of(tab, stage, at))
  quiet = (road_with(stage, 0, 6) else []).map(at => color_of(tab, stage, at))

  // Threads cross the road, so it only shows at some of these points.
  expect busy.any(is_gold) and not busy.any(is_dark)
  expect quiet.any(is_dark) and not quiet.any(is_gold)
}

// Points all around a stitch that no ant hides, on a road whose traffic is in this range.
// They keep clear of its verges, which are always dark.
fn road_with(stage: Stage, least: F32, most: F32) -> List<Vec2>? {
  town = stage.world.town
  stitch = try town.sites
    .filter(site => site.seam.is_finished() and least <= site.traffic <= most)
    .map(site => site.shores.middle(town.canopy, site.gate))
    .first_where(at => is_in_view(stage, at) and elbow_room(stage, at) > 250)
  List.filled_by(20, k => stitch + direction(F32(k) * 2.4) * (F32(k) / 500).sqrt())
}
