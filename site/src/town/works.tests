import ../canopy/leaf { Leaf }
import ../rules/recruiting
import ../tests/helpers/diorama { Diorama, left_leaf, right_leaf }
import ../tests/helpers/haulers { add_haulers, gap_by_nest, pass, report_stations }

test "a team makes a chain, and then hauls the leaves into contact" {
  var town = Town(1, 1.6)
  gap = gap_by_nest(town, 2)
  add_haulers(edit town, gap, 6)
  report_stations(edit town)
  expect town.ledger.gaps[gap].way() == :chain
  pass(edit town, 12)
  expect town.ledger.gaps[gap].way() == :contact
}

test "an ant that can't reach across moves nothing, stops drawing recruits, and gives up" {
  var town = Town(1, 1.6), left_alone = Town(1, 1.6)
  gap = gap_by_nest(town, 3)
  nest_center = town.canopy.leaves[town.nest()].center
  add_haulers(edit town, gap, 1)
  pass(edit town, 2)
  expect recruiting.choose(calls(town, town.nest(), nest_center))?.gap == gap

  pass(edit town, 6)
  pass(edit left_alone, 8)
  expect town.canopy == left_alone.canopy
  expect recruiting.choose(calls(town, town.nest(), nest_center)) is none

  pass(edit town, 5)
  expect town.sites[gap].team is none and town.ledger.ants[0].hold is none
  expect not is_workable(town, gap)
}

test "the leaves spring apart when a team lets go without sewing them" {
  var town = Town(1, 1.6)
  gap = gap_by_nest(town, 2)
  add_haulers(edit town, gap, 6)
  pass(edit town, 12)
  disband(edit town, gap, 0)
  pass(edit town, 4)
  expect town.ledger.gaps[gap].way() is none
}

test "a team is heard across a gap only if there's a way over" {
  var town = Town(1, 1.6)
  gap = gap_by_nest(town, 3)
  far = town.sites[gap].shores.other_than(town.nest())
  add_haulers(edit town, gap, 1)
  pass(edit town, 1)
  expect calls(town, far, town.canopy.leaves[far].center).is_empty()

  add_haulers(edit town, gap, 2)
  pass(edit town, 1)
  expect calls(town, far, town.canopy.leaves[far].center).map(call => call.strength) == [3]
}

test "no team is founded where a third leaf is in the way" {
  var town = Town(1, 1.6)
  gap = gap_by_nest(town, 2)
  middle = town.sites[gap].shores.middle(town.canopy, town.sites[gap].gate)
  stray = town.canopy.leaves_around(middle).last() else panic("there are leaves")
  town.canopy.leaves[stray] = Leaf(middle, 0, shading.vec2(8, 4))
  ant = town.ledger.hatch(town.nest())
  expect not take_hold(edit town, ant, gap)
}

test "ants try a wide gap only if no narrow ones lead round it" {
  var town = Town(each(1, 2, 3), 1.6)
  town.step()
  wide =
    List.filled_by(town.sites.size, gap => gap).filter(gap => town.ledger.gaps[gap].width >= 720)
  expect wide.size > 10 and not wide.any(gap => is_workable(town, gap))

  var pair = Diorama([right_leaf(), left_leaf(each(F32(7.2), 15))], [(0, 1)])
  pair.play(1)
  expect is_workable(pair.town, 0) and pair.town.wishes.first_gap(0, 1) == 0
}
