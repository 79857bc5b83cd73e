// Towns that are left alone. tests/world/leaf_life.tests follows single leaves.
import ../tests/helpers/diorama { Diorama, left_leaf, right_leaf }
import ../tests/helpers/worlds { is_one_town, run_until, stitches_ever, town_leaves }
import ../units { hundredths }
import ../world { World }

fn just_turned(town: Town) -> List<LeafId> {
  lives = town.ledger.lives.all
  town.all_leaves().filter(leaf => lives[leaf].phase == :turning and lives[leaf].elapsed == 0)
}

// Plays on for one beat, and gives the leaves that turn at its end. None may turn sooner.
fn next_beat(edit world: World) -> List<LeafId> {
  for _ in 1..ticks_in(30) {
    world.step()
    expect just_turned(world.town).is_empty()
  }

  world.step()
  just_turned(world.town)
}

test "once the town is whole, the oldest leaf with only green neighbors turns every 30 seconds" {
  set_time_limit(3m)
  var world = World(1, 1.6)
  while not is_one_town(world) { world.step() }
  expect world.town.ticks == 23_920
  expect next_beat(edit world) == [15]

  // These figures are from before leaves could turn.
  silk = world.town.ledger.silk
  expect (silk.gathered, silk.sewn, silk.lost, world.town.rooms.all.size) == (642, 428, 25, 60)
  expect world.workers.sum(ant => hundredths(ant.body.at.length())) == 1_089_680
  expect world.town.canopy.leaves.sum(leaf => hundredths(leaf.center.length())) == 254_105

  expect next_beat(edit world) == [51]
  expect next_beat(edit world) == [34]
}

test "the clock starts even if the town is whole for only one step" {
  set_time_limit(3m)
  var world = World(21, 1.6)
  for _ in 0..30_092 { world.step() }
  expect is_one_town(world)
  world.step()
  expect not is_one_town(world) and world.town.clock_start == 30_092
}

test "in a town that's never whole, the first leaf turns after fifteen and a half minutes" {
  set_time_limit(2m)
  var row = Diorama([right_leaf(), left_leaf(1), left_leaf(60)], [(0, 1)])
  row.finish_seam(0)
  note_street(edit row.town, 0)
  row.play(ticks_in(15 * 60 + 30) - 1)
  expect row.town.ledger.lives.all.all(life => life.phase == :green)
  row.play(1)
  expect just_turned(row.town) == [1]
}

test "in its second quarter hour, a town sheds 20 leaves, sews 300 stitches and holds together" {
  set_time_limit(10m)
  (seed, aspect) = each((1, F32(1.6)), (2, F32(0.5)), (3, F32(1)), (4, F32(2.2)))
  var world = World(seed, aspect), falls = 0
  run_until(edit world, 900.0)
  sewn_before = stitches_ever(world)
  while world.town.ticks < ticks_in(30 * 60) {
    world.step()
    falls += world.town.ledger.lives.all.count(life => life.phase == :fallen and life.elapsed == 0)
    if world.town.ticks == ticks_in(29 * 60) {
      expect town_leaves(world).size * 4 >= world.town.canopy.leaves.size * 3
    }
  }

  expect falls >= 20 and stitches_ever(world) - sewn_before >= 300
}
