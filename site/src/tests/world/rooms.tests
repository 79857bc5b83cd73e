// Which rings of seams are rooms, in a town that's left alone. Times are from the world's first
// step.
import ../../rules/gap { LeafId }
import ../../units { ticks_in }
import ../../world { World }
import ../helpers/worlds { run_until }

// Whether finished seams join each of these leaves to the next, and the last to the first.
fn is_ring(world: World, leaves: [LeafId]) -> Bool {
  List.filled_by(leaves.size, k => [leaves[k], leaves[(k + 1) % leaves.size]]).all(pair => {
    world.town.sites.any(site => {
      site.seam.is_finished() and pair.has(site.shores.first) and pair.has(site.shores.second)
    })
  })
}

fn rooms_in(world: World, ring: [LeafId]) -> Int {
  expect is_ring(world, ring)
  world.town.rooms.all.count(room => ring.all(leaf => room.walls.any(wall => wall.leaf == leaf)))
}

test "a ring of seven is a room once the leaf inside it hangs by a seam" {
  set_time_limit(4m)
  var world = World(1, 1.6)
  ring: List<LeafId> = [15, 36, 35, 33, 32, 43, 44]
  run_until(edit world, 565.0)
  expect rooms_in(world, ring) == 0 and world.town.rooms.all.size == 55
  run_until(edit world, 570.0)
  expect rooms_in(world, ring) == 1 and world.town.rooms.all.size == 57
}

test "a ring of three stays a room as its leaves close over it, and a ring of nine is none" {
  set_time_limit(10m)
  var world = World(1, 1.6)
  run_until(edit world, 1400.0)
  expect rooms_in(world, [30, 35, 37]) == 1

  run_until(edit world, 1450.0)
  for _ in 0..ticks_in(32) {
    expect rooms_in(world, [0, 1, 2]) == 1
    world.step()
  }

  run_until(edit world, 1500.0)
  expect rooms_in(world, [21, 23, 51, 50, 48, 53, 54, 28, 29]) == 0
  expect world.town.rooms.all.size == 40
}
