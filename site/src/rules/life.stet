// A leaf's life: it turns, withers and falls, and its stalk buds again. Times are in steps, of
// which a second has 60.
import ./gap { LeafId }

const turning_ticks = 1800
const withered_ticks = 3600
const fallen_ticks = 600
const budding_ticks = 1800

// The most leaves that may be anything but green at once.
const most_not_green = 6

pub type Phase = green | turning | withered | fallen | bud

// Ants step onto such a leaf and work at its gaps, and it takes honeydew.
pub fn Phase.is_alive(self) -> Bool { self is :green | :turning }

// Such a leaf has no contacts.
pub fn Phase.is_absent(self) -> Bool { self is :fallen | :bud }

// `elapsed` counts the steps in this phase. `age` counts those since the leaf's first finished
// seam, or since it revived, and is none if it has never had such a seam. A leaf that a gust has
// withered had been turning for `stripped_after` steps.
pub data Life {
  phase: Phase = :green,
  elapsed: Size = 0,
  age: Size? = none,
  has_fallen: Bool = false,
  stripped_after: Size? = none,
}

// The same leaf one step later. It `is_clear` if no ant has any hold on it.
pub fn Life.next(self, is_clear: Bool) -> Life {
  // README.md's seconds are written out, so that the claim fails if a time above drifts.
  spec spent = @elapsed + 1
  claim result.phase == match @phase {
    :green => Phase.green
    :turning => if spent < 30 * 60 { Phase.turning } else { :withered }
    :withered if is_clear => :fallen
    :withered => if spent < 60 * 60 { Phase.withered } else { :green }
    :fallen => if spent < 10 * 60 { Phase.fallen } else { :bud }
    :bud => if spent < 30 * 60 { Phase.bud } else { :green }
  }

  claim result.elapsed == (if result.phase == @phase { spent } else { 0 })

  older = Life { ..self, elapsed: @elapsed + 1, age: @age.map(age => age + 1) }
  match @phase {
    :turning if older.elapsed >= turning_ticks => older.entering(:withered)
    :withered if is_clear => Life { phase: :fallen, has_fallen: true }
    :withered if older.elapsed >= withered_ticks => @revived()
    :fallen if older.elapsed >= fallen_ticks => older.entering(:bud)
    :bud if older.elapsed >= budding_ticks => older.entering(:green)
    else => older
  }
}

fn Life.entering(self, phase: Phase) -> Life { Life { ..self, phase, elapsed: 0 } }

fn Life.revived(self) -> Life {
  Life { ..@entering(:green), age: @age.map(_ => 0), stripped_after: none }
}

// The same leaf at a gust's height. One that's turning withers, so it falls as soon as it's clear.
pub fn Life.stripped(self) -> Life {
  if @phase == :turning { Life { ..@entering(:withered), stripped_after: @elapsed } } else { self }
}

pub fn Life.is_stripped(self) -> Bool { @stripped_after is not none }

// How far it has turned, from 0 while it's green to 1 once it has withered by itself.
pub fn Life.ripeness(self) -> F32 {
  match @phase {
    :turning => F32(@elapsed) / F32(turning_ticks)
    :withered => F32(@stripped_after else turning_ticks) / F32(turning_ticks)
    :green | :fallen | :bud => 0
  }
}

// How large it is, as a share of its full length.
pub fn Life.growth(self) -> F32 {
  match @phase {
    :fallen => 0
    :bud => F32(@elapsed + 1) / F32(budding_ticks + 1)
    :green | :turning | :withered => 1
  }
}

// Whether a leaf has fallen here, and the new one has yet to have a finished seam.
pub fn Life.leaves_a_hole(self) -> Bool { @has_fallen and @age is none }

// Why a leaf can't start turning.
pub type Refusal = nest | not_green | too_many

// The life of each leaf. `nest` is the queen's.
pub type Lives { pub readonly all: List<Life>, pub readonly nest: LeafId }
  // The nest never turns.
  claim @nest < @all.size and @all[@nest].phase == :green
  // The canopy never goes bare.
  claim @all.count(life => life.phase != :green) <= 6
  // A gust leaves no mark on a leaf that has revived or grown back.
  claim every life in @all { life.phase == :withered or not life.is_stripped() }

pub fn Lives.new(leaf_count: Size, nest: LeafId) -> Lives {
  require nest < leaf_count
  claim result.nest == nest and result.all == List.filled(leaf_count, Life {})

  Lives { all: List.filled(leaf_count, Life {}), nest }
}

pub fn Lives.phase(self, leaf: LeafId) -> Phase { @all[leaf].phase }

// Whether every leaf but one is as it was.
pub spec fn only_differs(leaf: LeafId, before: Lives, after: Lives) -> Bool {
  after.nest == before.nest
    and after.all.size == before.all.size
    and every other in 0..before.all.size { other == leaf or after.all[other] == before.all[other] }
}

pub spec fn may_turn(lives: Lives, leaf: LeafId) -> Bool {
  leaf < lives.all.size
    and leaf != lives.nest
    and lives.all[leaf].phase == :green
    and lives.all.count(life => life.phase != :green) < 6
}

// Starts a leaf turning, or says why it can't.
pub fn Lives.turn(edit self, leaf: LeafId) -> Refusal? {
  require leaf < @all.size
  spec was = old @all[leaf]
  claim (result == :nest) == (leaf == @nest)
  claim (result == :not_green) == (was.phase != :green)
  claim (result is none) == may_turn(old self, leaf)
  claim @all[leaf]
    == (if result is none { Life { ..was, phase: :turning, elapsed: 0 } } else { was })
  claim only_differs(leaf, old self, self)

  if leaf == @nest { return :nest }
  if @phase(leaf) != :green { return :not_green }
  if @all.count(life => life.phase != :green) >= most_not_green { return :too_many }
  @all[leaf] = @all[leaf].entering(:turning)
  none
}

// Makes a turning leaf green again. Any other is left as it is.
pub fn Lives.revive(edit self, leaf: LeafId) {
  require leaf < @all.size
  spec was = old @all[leaf]
  claim if was.phase == :turning {
    @all[leaf].phase == :green and @all[leaf].age == (if was.age is none { none } else { some(0) })
  } else {
    @all[leaf] == was
  }

  claim only_differs(leaf, old self, self)

  if @phase(leaf) == :turning { @all[leaf] = @all[leaf].revived() }
}

// A gust is at its height. Says whether it has stripped this leaf.
pub fn Lives.strip(edit self, leaf: LeafId) -> Bool {
  require leaf < @all.size
  claim result == (old @all[leaf].phase == :turning)
  claim @all[leaf] == (old @all[leaf]).stripped() and only_differs(leaf, old self, self)

  is_turning = @phase(leaf) == :turning
  @all[leaf] = @all[leaf].stripped()
  is_turning
}

// A seam has been finished on this leaf. Only its first makes a difference.
pub fn Lives.note_street(edit self, leaf: LeafId) {
  require leaf < @all.size
  claim @all[leaf] == Life { ..old @all[leaf], age: old @all[leaf].age else 0 }
  claim only_differs(leaf, old self, self)

  if @all[leaf].age is none { @all[leaf].age = 0 }
}

pub fn Lives.step(edit self, leaf: LeafId, is_clear: Bool) {
  require leaf < @all.size
  claim @all[leaf] == (old @all[leaf]).next(is_clear) and only_differs(leaf, old self, self)

  @all[leaf] = @all[leaf].next(is_clear)
}

// The leaf whose time has come, if any. `neighbors` has each pair of leaves once.
pub fn Lives.oldest(self, neighbors: [(LeafId, LeafId)]) -> LeafId? {
  require every pair in neighbors { pair.0 < @all.size and pair.1 < @all.size }
  claim (result is none) == not (any leaf in 0..@all.size { @is_due(leaf, neighbors) })
  claim if result is some(chosen) {
    chosen < @all.size and @is_due(chosen, neighbors) and every other in 0..@all.size {
      not @is_due(other, neighbors) or not @goes_before(other, chosen)
    }
  }

  var oldest: LeafId? = none, most = -1
  for leaf, life in @all {
    invariant if oldest is some(best) {
      best < leaf and @is_due(best, neighbors) and @all[best].age == some(most)
    } else {
      most == -1
    }

    invariant every other in 0..leaf {
      not @is_due(other, neighbors) or (oldest is some(best) and not @goes_before(other, best))
    }

    age = life.age else continue
    if age <= most or leaf == @nest or life.phase != :green { continue }
    is_by_another = neighbors.any(((a, b)) => {
      (a == leaf and @phase(b) != :green) or (b == leaf and @phase(a) != :green)
    })

    if not is_by_another { (oldest, most) = (leaf, age) }
  }

  oldest
}

spec fn Lives.is_due(self, leaf: LeafId, neighbors: [(LeafId, LeafId)]) -> Bool {
  leaf < @all.size
    and leaf != @nest
    and @all[leaf].phase == :green
    and @all[leaf].age is not none
    and every other in 0..@all.size {
      @all[other].phase == :green
        or not (neighbors.has((leaf, other)) or neighbors.has((other, leaf)))
    }
}

spec fn Lives.goes_before(self, a: LeafId, b: LeafId) -> Bool {
  require a < @all.size and b < @all.size

  (first, second) = (@all[a].age else 0, @all[b].age else 0)
  first > second or (first == second and a < b)
}

spec fn after_steps(start: Life, clearings: [Bool]) -> Life {
  last = clearings.last() else return start
  after_steps(start, clearings[..clearings.size - 1]).next(last)
}

// Each leaf that falls grows back, in just 40 seconds, whatever the ants do.
pub proof fn grows_back(clearings: [Bool]) {
  require clearings.size <= 40 * 60

  spec end = after_steps(Life { phase: :fallen, has_fallen: true }, clearings)
  claim if clearings.size < 10 * 60 {
    end == Life { phase: :fallen, elapsed: clearings.size, has_fallen: true }
  } else if clearings.size < 40 * 60 {
    end == Life { phase: :bud, elapsed: clearings.size - 10 * 60, has_fallen: true }
  } else {
    end == Life { phase: :green, has_fallen: true }
  }

  if clearings.size > 0 { grows_back(clearings[..clearings.size - 1]) }
}

// What becomes of a leaf in the step of a gust's height.
pub proof fn strips_only_turning_leaves(life: Life, is_clear: Bool) {
  // A count of steps would take 38 million years to overflow.
  require life.elapsed < 1 << 56 and (life.age else 0) < 1 << 56

  spec end = life.stripped().next(is_clear)

  // With no ants it falls, however little it has turned, and is just where `grows_back` starts.
  claim if life.phase == :turning and is_clear { end == Life { phase: :fallen, has_fallen: true } }
  claim if life.phase == :turning and not is_clear {
    end.phase == :withered and end.stripped_after == life.elapsed
  }

  claim if life.phase != :turning { end == life.next(is_clear) }

  // A gust never brings down a green leaf or a bud.
  claim if life.phase is :green | :bud { end.phase is :green | :bud }
}
