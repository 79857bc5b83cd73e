import random
import ../units { tick, ticks_in }

fn grow(seed: Int, aspect: F32 = 1.6) -> Canopy {
  var rng = random.new(seed)
  Canopy(edit rng, aspect)
}

fn run_for(edit canopy: Canopy, seconds: Int) {
  for k in 0..ticks_in(seconds) { canopy.step(F32(k) * tick) }
}

test "a canopy of any shape is full of leaves, and none starts on another" {
  canopy = grow(each(1, 2, 3), each(0.5, 1.0, 2.2))
  expect 35 <= canopy.leaves.size <= 75
  for shores in canopy.neighbors {
    expect canopy.leaves[shores.first].press_on(canopy.leaves[shores.second], 0) is none
  }
}

test "a leaf that's pulled pivots on its stalk, and springs back" {
  var canopy = grow(1)
  resting = copy canopy.leaves[20]
  for k in 0..ticks_in(2) {
    canopy.leaves[20].push(resting.midrib(0.8), resting.facing.perpendicular() * 4)
    canopy.step(F32(k) * tick)
  }

  tip_moved = (canopy.leaves[20].midrib(1) - resting.midrib(1)).length()
  base_moved = (canopy.leaves[20].midrib(-1) - resting.midrib(-1)).length()
  expect tip_moved > 3 and base_moved < tip_moved / 4

  run_for(edit canopy, 5)
  expect (canopy.leaves[20].midrib(1) - resting.midrib(1)).length() < 1.5
}

test "a bent twig carries its leaves along, and they come back with it" {
  var canopy = grow(1)
  resting = canopy.leaves[20].center
  twig = canopy.twig_at(resting) else panic("a leaf has a twig")
  sideways = (resting - canopy.twigs[twig].root).normalize_or_zero().perpendicular()
  canopy.twigs[twig].hold(resting, resting + sideways * 8)
  run_for(edit canopy, 3)
  expect (canopy.leaves[20].center - resting).dot(sideways) > 3

  canopy.twigs[twig].held_at = 0
  run_for(edit canopy, 5)
  expect (canopy.leaves[20].center - resting).length() < 1
}

test "leaves are neighbors unless they grew more than 30 units apart" {
  leaves = [F32(0), 30, 60.01].map(x => Leaf(vec2(x, 0), 0, vec2(10, 5)))
  expect find_neighbors(leaves) == [Shores { first: 0, second: 1 }]
}

// Leaves that lie tip to base along the x axis, with these gaps between them. The first is in the
// middle of the canopy.
fn row_of_sprouts(gaps: [F32]) -> List<Sprout> {
  List.filled_by(gaps.size + 1, k => {
    center = vec2(F32(k) * 16 + gaps[..k].sum(), 0)
    Sprout { twig: 1, home: center, leaf: Leaf(center, 0, vec2(8, 4)) }
  })
}

test "a leaf or two that would be six units from the rest never grow, but three do" {
  (gaps, grown): (List<F32>, Int) = each(
    ([2, 2, 5.9], 4),
    ([2, 2, 6], 3),
    ([2, 2, 40], 3),
    ([2, 6, 2], 2),
    ([2, 6, 6], 2),
    ([2, 6, 2, 2], 5),
  )
  sprouts = row_of_sprouts(gaps)
  expect without_strays(sprouts) == sprouts[..grown]
}

test "a bare stalk touches nothing, and its bud eases aside a leaf that has taken its place" {
  var canopy = grow(1)
  before = copy canopy.leaves[20]
  canopy.leaves[20].grow_to(0)
  expect canopy.place_at(before.center) is none and canopy.place_at(before.midrib(-1)) is none

  // A neighbor comes to rest over the near half of the hole.
  other = canopy.leaves_around(before.center).first_where(id => id != 20) else panic("it has one")
  canopy.stalks[other].reach += (before.center - canopy.leaves[other].center) * 0.7
  var alone = Canopy { ..canopy, neighbors: canopy.neighbors.filter(shores => not shores.has(20)) }

  run_for(edit canopy, 10)
  run_for(edit alone, 10)
  expect canopy.leaves[other] == alone.leaves[other]
  expect (before.press_on(canopy.leaves[other], 0)?.clear_by.length() else 0) > 3

  for k in 1..=ticks_in(30) {
    was = canopy.leaves[other].center
    canopy.leaves[20].grow_to(F32(k) / F32(ticks_in(30)))
    canopy.step(10 + F32(k) * tick)
    expect (canopy.leaves[other].center - was).length() < 2 * tick
  }

  expect canopy.leaves[20].size == before.size
  expect (canopy.leaves[20].press_on(canopy.leaves[other], 0)?.clear_by.length() else 0) < 0.5
}

test "a gust peaks once, 3.5 seconds in, however often another is asked for while it blows" {
  var canopy = grow(1), peaks = List<Int>()
  is_insistent = each(false, true)
  for k in 1..=ticks_in(12) {
    if k == 1 or (is_insistent and k <= ticks_in(7)) { canopy.start_gust() }
    if canopy.is_gust_peaking() { peaks.push(k) }
    canopy.step(F32(k) * tick)
  }

  expect peaks == [210]
}
