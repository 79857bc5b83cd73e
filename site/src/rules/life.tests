fn wait(edit lives: Lives, steps: Int, is_clear: Bool = true) {
  for _ in 0..steps {
    for leaf in 0..lives.all.size { lives.step(leaf, is_clear) }
  }
}

test "a leaf turns for 30 seconds, falls once it's clear, and is green again 40 seconds later" {
  var lives = Lives(2, 0)
  lives.note_street(1)
  expect lives.turn(1) is none
  wait(edit lives, 1799)
  expect lives.phase(1) == :turning
  wait(edit lives, 3600, is_clear: false)
  expect lives.phase(1) == :withered
  wait(edit lives, 600)
  expect lives.phase(1) == :fallen and lives.all[1].growth() == 0
  wait(edit lives, 1800)
  expect lives.phase(1) == :bud and 0.99 < lives.all[1].growth() < 1
  wait(edit lives, 1)
  expect lives.phase(1) == :green and lives.all[1].growth() == 1

  expect lives.all[1].age is none and lives.all[1].leaves_a_hole()
  lives.note_street(1)
  expect not lives.all[1].leaves_a_hole()
}

test "a leaf that revives starts its age again, if it had one" {
  var lives = Lives(3, 0)
  lives.note_street(1)
  expect lives.turn(1) is none and lives.turn(2) is none
  if each(true, false) {
    wait(edit lives, 1800 + 3600, is_clear: false)
  } else {
    wait(edit lives, 1799)
    for leaf in [1, 2] { lives.revive(leaf) }
  }

  expect lives.all[1..] == [Life { age: 0 }, Life {}]
}

test "the nest, a leaf that isn't green, and a seventh leaf are refused" {
  var lives = Lives(9, 8)
  for leaf in 0..6 { expect lives.turn(leaf) is none }
  expect lives.turn(8) == :nest and lives.turn(0) == :not_green and lives.turn(6) == :too_many
  lives.revive(0)
  expect lives.turn(6) is none
}

test "the oldest leaf is next, apart from the nest, wild leaves and those beside a turning one" {
  row: List<(LeafId, LeafId)> = [(0, 1), (1, 2), (2, 3), (3, 4), (4, 5), (5, 6)]
  var lives = Lives(7, 0)
  expect lives.oldest(row) is none
  for (a, b) in [(0, 3), (4, 2), (5, 1)] {
    lives.note_street(a)
    lives.note_street(b)
    wait(edit lives, 1)
  }

  for leaf in [3, 1, 5] {
    expect lives.oldest(row) == leaf and lives.turn(leaf) is none
  }

  expect lives.oldest(row) is none
}

test "a gust strips a leaf however far it has turned, and leaves every other as it is" {
  var lives = Lives(2, 0)
  steps = each(0, 1, 900, 1799, 1800, 1801, 2401, 4201)
  expect lives.turn(1) is none
  wait(edit lives, steps)
  before = copy lives
  expect not lives.strip(0) and lives.strip(1) == (steps < 1800)
  if steps >= 1800 {
    expect lives == before
    return
  }

  expect lives.phase(1) == :withered and lives.all[1].ripeness() == before.all[1].ripeness()
  wait(edit lives, 1)
  expect lives.all[1] == Life { phase: :fallen, has_fallen: true }
}

test "a stripped leaf that's never clear revives, and the next time withers as usual" {
  var lives = Lives(2, 0)
  expect lives.turn(1) is none and lives.strip(1)
  wait(edit lives, 3600, is_clear: false)
  expect lives.all[1] == Life {} and lives.turn(1) is none
  wait(edit lives, 1800)
  expect lives.phase(1) == :withered and lives.all[1].ripeness() == 1
}
