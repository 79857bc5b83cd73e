// The town reaches every leaf, however far out it lies.
import shading { Vec2 }
import ../../town/town { Town }
import ../../units { hundredths, ticks_in }
import ../../world { World }
import ../helpers/worlds { dab_leaf, is_one_town, run_for, stitches_ever, town_leaves }

fn shape_of(seed: Int) -> F32 { [F32(1.6), 0.5, 1, 2.2][(seed - 1) % 4] }

// How long a canopy takes to become one town if it's left alone, unless that's over 15 minutes.
// This looks after every stitch, since a town may be whole for only a step, and then sheds leaves.
fn seconds_to_one_town(seed: Int) -> Int? {
  var world = World(seed, shape_of(seed))
  for seconds in 1..=15 * 60 {
    for _ in 0..ticks_in(1) {
      before = stitches_ever(world)
      world.step()
      if stitches_ever(world) > before and is_one_town(world) { return seconds }
    }
  }

  none
}

test "80 canopies each become one town within 15 minutes, and half of them within eight and a half" {
  set_time_limit(120m)
  times = List.filled_by(80, k => (k + 1, seconds_to_one_town(k + 1)))
  expect times.filter(((_, time)) => time is none) == []
  expect times.count(((_, time)) => time is some(seconds) and seconds <= 510) >= 40
}

test "left alone for nine minutes, ants can walk to nine leaves in ten, and have built 35 rooms" {
  set_time_limit(4m)
  (seed, aspect) = each((1, F32(1.6)), (4, F32(0.5)), (5, F32(1)), (6, F32(2.2)))
  var world = World(seed, aspect)
  run_for(edit world, 540)

  town = world.town
  joined =
    town.canopy.leaves_around(Vec2.zero()).count(leaf => town.routes.joins(town.nest(), leaf))
  expect joined * 10 >= town.canopy.leaves.size * 9
  expect town.rooms.all.size >= 35
}

// The farthest that any leaf grew from its nearest neighbor.
fn loneliness(seed: Int) -> Int {
  town = Town(seed, shape_of(seed))
  var nearest = List.filled(town.canopy.leaves.size, F32.infinity())
  for site in town.sites {
    for leaf in [site.shores.first, site.shores.second] {
      nearest[leaf] = min(nearest[leaf], site.width(town.canopy))
    }
  }

  nearest.map(hundredths).max() else 0
}

test "of 5,000 canopies, the eight with the loneliest leaves each become one town" {
  set_time_limit(10m)
  loneliest = List.filled_by(5000, k => (-loneliness(k + 1), k + 1)).sorted()[..8]
  times = loneliest.map(((_, seed)) => (seed, seconds_to_one_town(seed)))
  expect times.filter(((_, time)) => time is none) == []
}

test "honeydew on a leaf that the town has drawn away from gets it sewn" {
  set_time_limit(4m)
  var world = World(44, 1.6)
  run_for(edit world, 300)
  outlier = 29
  for _ in 0..4 {
    expect dab_leaf(edit world, outlier)
    run_for(edit world, 30)
  }

  expect town_leaves(world).has(outlier)
}
