// The ledger says which leaf each ant is on, what lies between the leaves, where the silk is, and
// how far each leaf is through its life. Other modules can only change it through these methods, so
// its rules hold however the ants behave.
import ./gap { Gap, GapId, LeafId, is_touching, is_whole, touching_width }
import ./life { Lives, Phase, Refusal, may_turn, only_differs }
import ./silk { LarvaId, Silk }

pub type AntId = Size

// `hold` is the gap that the ant is hauling at, if any. An ant that has taken hold or stepped over
// a gap `clings_to` the leaf on the far side as well, until it has come down on its own.
pub data Post { leaf: LeafId, hold: GapId? = none, clings_to: LeafId? = none }

fn Post.needs(self, leaf: LeafId) -> Bool { @leaf == leaf or @clings_to == leaf }

pub type Ledger {
  pub readonly gaps: List<Gap>,
  pub readonly ants: List<Post>,
  pub readonly silk: Silk,
  pub readonly lives: Lives,
}
  // A chain is made of real ants, and none of them is in two chains at once.
  claim every id in 0..@gaps.size { @gaps[id].haulers == @ants.count(ant => ant.hold == id) }
  // No chain outlasts its ants.
  claim every gap in @gaps { gap.air is none or gap.haulers > 0 }
  // An ant can only haul at the edge of the leaf that it's on.
  claim every ant in @ants {
    if ant.hold is some(id) { id < @gaps.size and @gaps[id].borders(ant.leaf) }
  }
  // There's one stitch in the canopy for each unit of silk that has been sewn.
  claim @gaps.sum(gap => gap.stitches) == @silk.sewn
  // No ant is on a leaf that's gone or still a bud, hangs from one, or is partway off one.
  claim every ant in @ants {
    is_there(@lives, ant.leaf) and (if ant.clings_to is some(far) { is_there(@lives, far) })
  }
  // A hauler hangs from the leaf across its gap, so no team outlasts either leaf.
  claim every ant in @ants {
    if ant.hold is some(id) {
      id < @gaps.size and ant.clings_to == @gaps[id].beyond(ant.leaf)
    }
  }
  // No stitch outlasts either of its leaves.
  claim every gap in @gaps {
    gap.stitches == 0 or (is_there(@lives, gap.leaves.0) and is_there(@lives, gap.leaves.1))
  }

spec fn is_there(lives: Lives, leaf: LeafId) -> Bool {
  leaf < lives.all.size and lives.all[leaf].phase is not (:fallen | :bud)
}

pub spec fn is_green_or_turning(lives: Lives, leaf: LeafId) -> Bool {
  leaf < lives.all.size and lives.all[leaf].phase is :green | :turning
}

pub spec fn both_live(lives: Lives, gap: Gap) -> Bool {
  is_green_or_turning(lives, gap.leaves.0) and is_green_or_turning(lives, gap.leaves.1)
}

// Whether a list is as it was, apart from one item.
spec fn same_except<T: Equal>(index: Size, before: [T], after: [T]) -> Bool {
  before.size == after.size
    and every other in 0..before.size { other == index or after[other] == before[other] }
}

pub fn Ledger.new(larva_count: Size, lives: Lives) -> Ledger {
  claim result.gaps.is_empty() and result.ants.is_empty() and result.silk.gathered == 0
  claim result.lives == lives

  Ledger { gaps: [], ants: [], silk: Silk(larva_count), lives }
}

pub fn Ledger.add_gap(edit self, leaves: (LeafId, LeafId), width: Size) {
  claim @gaps == old @gaps + [Gap { leaves, width, narrowest: width }]
  claim @ants == old @ants
  claim @silk == old @silk

  @gaps.push(Gap { leaves, width, narrowest: width })
}

pub fn Ledger.hatch(edit self, leaf: LeafId) -> AntId {
  require @is_alive(leaf)
  claim @ants == old @ants + [Post { leaf }] and result == old @ants.size
  claim @gaps == old @gaps
  claim @silk == old @silk

  @ants.push(Post { leaf })
  @ants.size - 1
}

// The leaves move, so the canopy reports each gap's widths at every step.
pub fn Ledger.measure(edit self, gap: GapId, width: Size, narrowest: Size) {
  require gap < @gaps.size
  claim @gaps[gap] == Gap { ..old @gaps[gap], width, narrowest }
  claim same_except(gap, old @gaps, @gaps)
  claim @ants == old @ants and @silk == old @silk

  @gaps[gap].width = width
  @gaps[gap].narrowest = narrowest
}

// The haulers move too, so their bodies are measured at every step.
pub fn Ledger.measure_chain(edit self, gap: GapId, air: Size) {
  require gap < @gaps.size and @gaps[gap].haulers > 0
  claim @gaps[gap] == Gap { ..old @gaps[gap], air }
  claim same_except(gap, old @gaps, @gaps)
  claim @ants == old @ants and @silk == old @silk

  @gaps[gap].air = air
}

// ## Leaves

// Whether ants may step onto a leaf.
pub fn Ledger.is_alive(self, leaf: LeafId) -> Bool { @lives.phase(leaf).is_alive() }

// Whether ants may work at a gap.
pub fn Ledger.is_alive_at(self, gap: GapId) -> Bool {
  @is_alive(@gaps[gap].leaves.0) and @is_alive(@gaps[gap].leaves.1)
}

pub fn Ledger.gaps_around(self, leaf: LeafId) -> List<GapId> {
  List.filled_by(@gaps.size, id => Size(id)).filter(id => @gaps[id].borders(leaf))
}

// The leaf whose time has come, if any. Two leaves are neighbors if they share a gap.
pub fn Ledger.oldest_leaf(self) -> LeafId? { @lives.oldest(@gaps.map(gap => gap.leaves)) }

// Starts a leaf turning, or says why it can't.
pub fn Ledger.turn(edit self, leaf: LeafId) -> Refusal? {
  require leaf < @lives.all.size
  claim (result is none) == may_turn(old @lives, leaf) and only_differs(leaf, old @lives, @lives)
  claim @lives.phase(leaf) == (if result is none { Phase.turning } else { old @lives.phase(leaf) })
  claim @gaps == old @gaps and @ants == old @ants and @silk == old @silk

  @lives.turn(leaf)
}

pub fn Ledger.revive(edit self, leaf: LeafId) {
  require leaf < @lives.all.size
  spec was = old @lives.phase(leaf)
  claim @lives.phase(leaf) == (if was == :turning { Phase.green } else { was })
  claim only_differs(leaf, old @lives, @lives)
  claim @gaps == old @gaps and @ants == old @ants and @silk == old @silk

  @lives.revive(leaf)
}

// A gust is at its height. Says whether it has stripped this leaf, which still has to `age` to
// fall.
pub fn Ledger.strip(edit self, leaf: LeafId) -> Bool {
  require leaf < @lives.all.size
  spec was = old @lives.all[leaf]
  claim result == (was.phase == :turning)
  claim @lives.all[leaf] == was.stripped() and only_differs(leaf, old @lives, @lives)
  claim @gaps == old @gaps and @ants == old @ants and @silk == old @silk

  @lives.strip(leaf)
}

pub fn Ledger.note_street(edit self, leaf: LeafId) {
  claim @gaps == old @gaps and @ants == old @ants and @silk == old @silk

  @lives.note_street(leaf)
}

// Takes a leaf one step further through its life. If it falls, its stitches snap.
pub fn Ledger.age(edit self, leaf: LeafId) {
  require leaf < @lives.all.size
  spec was = old @lives.all[leaf]
  spec is_clear = every ant in old @ants { ant.leaf != leaf and ant.clings_to != leaf }
  spec falls = was.phase == :withered and is_clear
  claim @lives.all[leaf] == was.next(is_clear) and only_differs(leaf, old @lives, @lives)
  claim @ants == old @ants and @gaps.size == old @gaps.size

  // The fall costs just that leaf's stitches.
  claim every id, gap in old @gaps {
    @gaps[id] == (if falls { cut_from(leaf, gap) } else { gap })
  }

  claim @silk.lost == old @silk.lost + (old @silk.sewn - @silk.sewn)
  claim only_loses(old @silk, @silk)

  is_falling = @lives.phase(leaf) == :withered and not @ants.any(ant => ant.needs(leaf))
  if is_falling { @snap_around(leaf) }
  @lives.step(leaf, is_falling)
}

spec fn cut_from(leaf: LeafId, gap: Gap) -> Gap {
  if gap.borders(leaf) { Gap { ..gap, stitches: 0 } } else { gap }
}

// Whether all that has changed is that some sewn silk is lost.
spec fn only_loses(before: Silk, after: Silk) -> Bool {
  after.gathered == before.gathered
    and after.larder == before.larder
    and after.larvae == before.larvae
}

fn Ledger.snap_around(edit self, leaf: LeafId) {
  claim @gaps == (old @gaps).map(gap => cut_from(leaf, gap))
  claim @ants == old @ants and @lives == old @lives and only_loses(old @silk, @silk)

  for id in 0..@gaps.size {
    invariant @ants == old @ants and @lives == old @lives and only_loses(old @silk, @silk)
    invariant @gaps.size == old @gaps.size
    invariant every other, gap in old @gaps {
      @gaps[other] == (if other < id { cut_from(leaf, gap) } else { gap })
    }

    if not @gaps[id].borders(leaf) { continue }
    @silk.lose(@gaps[id].stitches)
    @gaps[id].stitches = 0
  }
}

// ## Ants

// The gap by which an ant could step straight from one leaf to another, as things stand now.
pub fn Ledger.way_between(self, from: LeafId, to: LeafId) -> GapId? {
  claim (result is none)
    == not (is_green_or_turning(@lives, to) and @gaps.any(gap => leads(gap, from, to)))
  claim if result is some(id) { id < @gaps.size and leads(@gaps[id], from, to) }

  if not @is_alive(to) { return none }
  @gaps.find_where(gap => gap.borders(from) and gap.beyond(from) == to and gap.way() is not none)
}

spec fn leads(gap: Gap, from: LeafId, to: LeafId) -> Bool {
  (gap.leaves == (from, to) or gap.leaves == (to, from)) and gap.way() is not none
}

// Takes an ant over a gap, if there's a way. The edges are `apart` by this much where it stands,
// and a contact anywhere else is no use to it. Nothing else moves an ant to another leaf.
pub fn Ledger.cross(edit self, ant: AntId, gap: GapId, apart: Size) -> Bool {
  require ant < @ants.size and gap < @gaps.size
  spec before = old @ants[ant]
  spec over = old @gaps[gap]
  spec has_chain = is_whole(over.air) and (old @ants).any(other => other.hold == gap)
  spec has_way = is_touching(apart) or has_chain or over.stitches > 0
  spec may_land = is_green_or_turning(old @lives, over.beyond(before.leaf))
  claim result == (has_way and may_land and over.borders(before.leaf) and before.hold is none)
  claim @ants[ant].leaf == (if result { over.beyond(before.leaf) } else { before.leaf })
  claim @ants[ant].clings_to == (if result { some(before.leaf) } else { before.clings_to })
  claim @ants[ant].hold == before.hold and same_except(ant, old @ants, @ants)
  claim @gaps == old @gaps and @silk == old @silk

  Post { leaf, hold, .. } = @ants[ant]
  if hold is not none or not @gaps[gap].borders(leaf) { return false }
  far = @gaps[gap].beyond(leaf)
  if @gaps[gap].way_at(apart) is none or not @is_alive(far) { return false }
  @ants[ant] = Post { leaf: far, clings_to: leaf }
  true
}

// The ant has come down on its own leaf, unless it's still hauling.
pub fn Ledger.land(edit self, ant: AntId) {
  require ant < @ants.size
  spec before = old @ants[ant]
  claim @ants[ant] == (if before.hold is none { Post { leaf: before.leaf } } else { before })
  claim same_except(ant, old @ants, @ants) and @gaps == old @gaps and @silk == old @silk

  if @ants[ant].hold is none { @ants[ant].clings_to = none }
}

// Adds an ant to the haulers at a gap, if it's free to, it's standing beside that gap, and neither
// leaf has withered.
pub fn Ledger.take_hold(edit self, ant: AntId, gap: GapId) -> Bool {
  require ant < @ants.size and gap < @gaps.size
  spec is_beside = old @gaps[gap].borders(@ants[ant].leaf)
  claim result == (old @ants[ant].hold is none and is_beside and both_live(@lives, @gaps[gap]))
  claim if result { @ants[ant].hold == gap } else { identical(self, old self) }
  claim if result {
    @gaps[gap] == Gap { ..old @gaps[gap], haulers: @gaps[gap].haulers }
  }

  claim @ants[ant].leaf == old @ants[ant].leaf and same_except(ant, old @ants, @ants)
  claim same_except(gap, old @gaps, @gaps) and @silk == old @silk

  if @ants[ant].hold is not none or not @gaps[gap].borders(@ants[ant].leaf) { return false }
  if not @is_alive_at(gap) { return false }
  @ants[ant].hold = gap
  @ants[ant].clings_to = @gaps[gap].beyond(@ants[ant].leaf)
  @gaps[gap].haulers += 1
  true
}

// The ant may have been a link, so the chain is no way over until it has been measured again.
pub fn Ledger.let_go(edit self, ant: AntId) {
  require ant < @ants.size
  claim @ants[ant] == Post { ..old @ants[ant], hold: none } and same_except(ant, old @ants, @ants)
  claim if old @ants[ant].hold is some(gap) {
    @gaps[gap] == Gap { ..old @gaps[gap], haulers: @gaps[gap].haulers, air: none }
      and same_except(gap, old @gaps, @gaps)
  } else {
    @gaps == old @gaps
  }

  claim @silk == old @silk

  gap = @ants[ant].hold else return
  @ants[ant].hold = none
  @gaps[gap].haulers -= 1
  @gaps[gap].air = none
}

// ## Silk

// Sews one stitch, where the two edges are `apart` by this much.
pub fn Ledger.stitch(edit self, larva: LarvaId, gap: GapId, apart: Size) -> Bool {
  require larva < @silk.larvae.size and gap < @gaps.size
  claim result
    == (is_touching(apart) and old @silk.larvae[larva] > 0 and both_live(@lives, @gaps[gap]))
  claim if not result { identical(self, old self) }
  claim if result { @gaps[gap].stitches == old @gaps[gap].stitches + 1 }
  claim if result { @silk.larvae[larva] == old @silk.larvae[larva] - 1 }
  claim @silk.sewn == old @silk.sewn + (if result { 1 } else { 0 })
  claim same_except(larva, old @silk.larvae, @silk.larvae)
  claim @silk.gathered == old @silk.gathered and @silk.larder == old @silk.larder
  claim only_stitches_differ(gap, old @gaps, @gaps) and @ants == old @ants

  if apart > touching_width or @silk.larvae[larva] == 0 or not @is_alive_at(gap) { return false }
  @silk.spin(larva)
  @gaps[gap].stitches += 1
  true
}

// A stitch that snaps is gone for good.
pub fn Ledger.snap(edit self, gap: GapId) {
  require gap < @gaps.size and @gaps[gap].stitches > 0
  claim @gaps[gap].stitches == old @gaps[gap].stitches - 1 and @silk.lost == old @silk.lost + 1
  claim @silk.larvae == old @silk.larvae and @silk.larder == old @silk.larder
  claim only_stitches_differ(gap, old @gaps, @gaps) and @ants == old @ants

  @gaps[gap].stitches -= 1
  @silk.lose(1)
}

spec fn only_stitches_differ(gap: GapId, before: [Gap], after: [Gap]) -> Bool {
  gap < before.size
    and same_except(gap, before, after)
    and after[gap] == Gap { ..before[gap], stitches: after[gap].stitches }
}

pub fn Ledger.store_sip(edit self) {
  claim @silk.gathered == old @silk.gathered + (if old @silk.larder < 90 { 1 } else { 0 })
  claim @silk.larvae == old @silk.larvae and @silk.lost == old @silk.lost
  claim @gaps == old @gaps and @ants == old @ants

  @silk.store()
}

pub fn Ledger.feed(edit self, larva: LarvaId) {
  require larva < @silk.larvae.size
  claim @silk.larvae[larva] == min(10, old @silk.larvae[larva] + old @silk.larder)
  claim same_except(larva, old @silk.larvae, @silk.larvae)
  claim @silk.gathered == old @silk.gathered and @silk.lost == old @silk.lost
  claim @gaps == old @gaps and @ants == old @ants

  @silk.feed(larva)
}
