// The colony's silk, from the honeydew that it's made of to the seams that it ends up in. A sip of
// honeydew becomes one unit of silk.

pub const larva_capacity = 10
pub const larder_capacity = 90

pub type LarvaId = Size
pub type Spool = Int where 0 <= it <= larva_capacity

// `gathered` counts all that ever went into the larder, and `lost` all that has snapped.
pub type Silk {
  pub readonly gathered: Size = 0,
  pub readonly larder: Size = 0,
  pub readonly larvae: List<Spool>,
  pub readonly sewn: Size = 0,
  pub readonly lost: Size = 0,
}
  // Silk never comes from nowhere, and never goes missing.
  claim @larder + @larvae.sum() + @sewn + @lost == @gathered

pub fn Silk.new(larva_count: Size) -> Silk {
  claim result.gathered == 0 and result.sewn == 0 and result.larvae.size == larva_count

  Silk { larvae: List.filled(larva_count, 0) }
}

// Puts a sip in the larder. When that's full, the queen has it instead.
pub fn Silk.store(edit self) {
  claim @larder == old @larder + (if old @larder < larder_capacity { 1 } else { 0 })
  claim @larvae == old @larvae and @sewn == old @sewn and @lost == old @lost

  if @larder >= larder_capacity { return }
  @larder += 1
  @gathered += 1
}

// Fills a larva from the larder, as far as that goes.
pub fn Silk.feed(edit self, larva: LarvaId) {
  require larva < @larvae.size
  claim @larvae[larva] == min(larva_capacity, old @larvae[larva] + old @larder)
  claim @gathered == old @gathered and @sewn == old @sewn and @lost == old @lost

  meal = min(@larder, larva_capacity - @larvae[larva])
  @larder -= meal
  @larvae[larva] += meal
}

pub fn Silk.spin(edit self, larva: LarvaId) {
  require larva < @larvae.size and @larvae[larva] > 0

  @larvae[larva] -= 1
  @sewn += 1
}

pub fn Silk.lose(edit self, stitches: Size) {
  require stitches <= @sewn

  @sewn -= stitches
  @lost += stitches
}
