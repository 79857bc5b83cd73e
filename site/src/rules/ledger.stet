// The ledger says which leaf each ant is on, what lies between the leaves, and where the silk is.
// Other modules can only change it through these methods, so its rules hold however the ants
// behave.
import ./gap { Gap, GapId, LeafId, is_touching, is_whole, touching_width }
import ./silk { LarvaId, Silk }

pub type AntId = Size

// `hold` is the gap that the ant is hauling at, if any.
pub data Post { leaf: LeafId, hold: GapId? = none }

pub type Ledger {
  pub readonly gaps: List<Gap>,
  pub readonly ants: List<Post>,
  pub readonly silk: Silk,
}
  // A chain is made of real ants, and none of them is in two chains at once.
  claim every id in 0..@gaps.size { @gaps[id].haulers == @ants.count(ant => ant.hold == id) }
  // No chain outlasts its ants.
  claim every gap in @gaps { gap.air is none or gap.haulers > 0 }
  // An ant can only haul at the edge of the leaf that it's on.
  claim every ant in @ants {
    if ant.hold is some(id) { id < @gaps.size and @gaps[id].borders(ant.leaf) }
  }
  // There's one stitch in the canopy for each unit of silk that has been sewn.
  claim @gaps.sum(gap => gap.stitches) == @silk.sewn

// Whether a list is as it was, apart from one item.
spec fn same_except<T: Equal>(index: Size, before: [T], after: [T]) -> Bool {
  before.size == after.size
    and every other in 0..before.size { other == index or after[other] == before[other] }
}

pub fn Ledger.new(larva_count: Size) -> Ledger {
  claim result.gaps.is_empty() and result.ants.is_empty() and result.silk.gathered == 0

  Ledger { gaps: [], ants: [], silk: Silk(larva_count) }
}

pub fn Ledger.add_gap(edit self, leaves: (LeafId, LeafId), width: Size) {
  claim @gaps == old @gaps + [Gap { leaves, width, narrowest: width }]
  claim @ants == old @ants
  claim @silk == old @silk

  @gaps.push(Gap { leaves, width, narrowest: width })
}

pub fn Ledger.hatch(edit self, leaf: LeafId) -> AntId {
  claim @ants == old @ants + [Post { leaf }] and result == old @ants.size
  claim @gaps == old @gaps
  claim @silk == old @silk

  @ants.push(Post { leaf })
  @ants.size - 1
}

// The leaves move, so the canopy reports each gap's widths at every step.
pub fn Ledger.measure(edit self, gap: GapId, width: Size, narrowest: Size) {
  require gap < @gaps.size
  claim @gaps[gap] == Gap { ..old @gaps[gap], width, narrowest }
  claim same_except(gap, old @gaps, @gaps)
  claim @ants == old @ants and @silk == old @silk

  @gaps[gap].width = width
  @gaps[gap].narrowest = narrowest
}

// The haulers move too, so their bodies are measured at every step.
pub fn Ledger.measure_chain(edit self, gap: GapId, air: Size) {
  require gap < @gaps.size and @gaps[gap].haulers > 0
  claim @gaps[gap] == Gap { ..old @gaps[gap], air }
  claim same_except(gap, old @gaps, @gaps)
  claim @ants == old @ants and @silk == old @silk

  @gaps[gap].air = air
}

// ## Ants

// The gap by which an ant could step straight from one leaf to another, as things stand now.
pub fn Ledger.way_between(self, from: LeafId, to: LeafId) -> GapId? {
  claim (result is none) == not @gaps.any(gap => leads(gap, from, to))
  claim if result is some(id) { id < @gaps.size and leads(@gaps[id], from, to) }

  @gaps.find_where(gap => gap.borders(from) and gap.beyond(from) == to and gap.way() is not none)
}

spec fn leads(gap: Gap, from: LeafId, to: LeafId) -> Bool {
  (gap.leaves == (from, to) or gap.leaves == (to, from)) and gap.way() is not none
}

// Takes an ant over a gap, if there's a way. The edges are `apart` by this much where it stands,
// and a contact anywhere else is no use to it. Nothing else moves an ant to another leaf.
pub fn Ledger.cross(edit self, ant: AntId, gap: GapId, apart: Size) -> Bool {
  require ant < @ants.size and gap < @gaps.size
  spec before = old @ants[ant]
  spec over = old @gaps[gap]
  spec has_chain = is_whole(over.air) and (old @ants).any(other => other.hold == gap)
  spec has_way = is_touching(apart) or has_chain or over.stitches > 0
  claim result == (has_way and over.borders(before.leaf) and before.hold is none)
  claim @ants[ant].leaf == (if result { over.beyond(before.leaf) } else { before.leaf })
  claim @ants[ant].hold == before.hold and same_except(ant, old @ants, @ants)
  claim @gaps == old @gaps and @silk == old @silk

  Post { leaf, hold } = @ants[ant]
  if hold is not none or not @gaps[gap].borders(leaf) { return false }
  if @gaps[gap].way_at(apart) is none { return false }
  @ants[ant].leaf = @gaps[gap].beyond(leaf)
  true
}

// Adds an ant to the haulers at a gap, if it's free to and is standing beside that gap.
pub fn Ledger.take_hold(edit self, ant: AntId, gap: GapId) -> Bool {
  require ant < @ants.size and gap < @gaps.size
  claim result == (old @ants[ant].hold is none and old @gaps[gap].borders(@ants[ant].leaf))
  claim if result { @ants[ant].hold == gap } else { identical(self, old self) }
  claim if result {
    @gaps[gap] == Gap { ..old @gaps[gap], haulers: @gaps[gap].haulers }
  }

  claim @ants[ant].leaf == old @ants[ant].leaf and same_except(ant, old @ants, @ants)
  claim same_except(gap, old @gaps, @gaps) and @silk == old @silk

  if @ants[ant].hold is not none or not @gaps[gap].borders(@ants[ant].leaf) { return false }
  @ants[ant].hold = gap
  @gaps[gap].haulers += 1
  true
}

// The ant may have been a link, so the chain is no way over until it has been measured again.
pub fn Ledger.let_go(edit self, ant: AntId) {
  require ant < @ants.size
  claim @ants[ant] == Post { ..old @ants[ant], hold: none } and same_except(ant, old @ants, @ants)
  claim if old @ants[ant].hold is some(gap) {
    @gaps[gap] == Gap { ..old @gaps[gap], haulers: @gaps[gap].haulers, air: none }
      and same_except(gap, old @gaps, @gaps)
  } else {
    @gaps == old @gaps
  }

  claim @silk == old @silk

  gap = @ants[ant].hold else return
  @ants[ant].hold = none
  @gaps[gap].haulers -= 1
  @gaps[gap].air = none
}

// ## Silk

// Sews one stitch, where the two edges are `apart` by this much.
pub fn Ledger.stitch(edit self, larva: LarvaId, gap: GapId, apart: Size) -> Bool {
  require larva < @silk.larvae.size and gap < @gaps.size
  claim result == (is_touching(apart) and old @silk.larvae[larva] > 0)
  claim if not result { identical(self, old self) }
  claim if result { @gaps[gap].stitches == old @gaps[gap].stitches + 1 }
  claim if result { @silk.larvae[larva] == old @silk.larvae[larva] - 1 }
  claim @silk.sewn == old @silk.sewn + (if result { 1 } else { 0 })
  claim same_except(larva, old @silk.larvae, @silk.larvae)
  claim @silk.gathered == old @silk.gathered and @silk.larder == old @silk.larder
  claim only_stitches_differ(gap, old @gaps, @gaps) and @ants == old @ants

  if apart > touching_width or @silk.larvae[larva] == 0 { return false }
  @silk.spin(larva)
  @gaps[gap].stitches += 1
  true
}

// A stitch that snaps is gone for good.
pub fn Ledger.snap(edit self, gap: GapId) {
  require gap < @gaps.size and @gaps[gap].stitches > 0
  claim @gaps[gap].stitches == old @gaps[gap].stitches - 1 and @silk.lost == old @silk.lost + 1
  claim @silk.larvae == old @silk.larvae and @silk.larder == old @silk.larder
  claim only_stitches_differ(gap, old @gaps, @gaps) and @ants == old @ants

  @gaps[gap].stitches -= 1
  @silk.lose()
}

spec fn only_stitches_differ(gap: GapId, before: [Gap], after: [Gap]) -> Bool {
  gap < before.size
    and same_except(gap, before, after)
    and after[gap] == Gap { ..before[gap], stitches: after[gap].stitches }
}

pub fn Ledger.store_sip(edit self) {
  claim @silk.gathered == old @silk.gathered + (if old @silk.larder < 90 { 1 } else { 0 })
  claim @silk.larvae == old @silk.larvae and @silk.lost == old @silk.lost
  claim @gaps == old @gaps and @ants == old @ants

  @silk.store()
}

pub fn Ledger.feed(edit self, larva: LarvaId) {
  require larva < @silk.larvae.size
  claim @silk.larvae[larva] == min(10, old @silk.larvae[larva] + old @silk.larder)
  claim same_except(larva, old @silk.larvae, @silk.larvae)
  claim @silk.gathered == old @silk.gathered and @silk.lost == old @silk.lost
  claim @gaps == old @gaps and @ants == old @ants

  @silk.feed(larva)
}
