// When leaves start to turn, and what their withering, fall and budding do to the town.
import shading { Vec2 }
import ../canopy/canopy { Canopy }
import ../canopy/windfall { Windfall }
import ../rules/gap { GapId, LeafId }
import ../rules/ledger { Ledger }
import ../rules/life { Life }
import ../units { ticks_in }
import ./routes { Link, Routes }
import ./sewing
import ./site { Site }
import ./town { Town }
import ./works

// The clock starts when the town is first whole, or else at this step. On each beat, a leaf turns.
pub const latest_start = ticks_in(15 * 60)
const ticks_per_beat = ticks_in(30)

// Takes each leaf one step through its life, and says whether any has entered a new phase.
pub fn step(edit town: Town) -> Bool {
  claim before Ledger.strip() { last Canopy.is_gust_peaking returned true }

  var has_changed = false
  for leaf in 0..town.canopy.leaves.size {
    // This comes first, so that a stripped leaf with no ants falls in the same step.
    if town.canopy.is_gust_peaking() and town.ledger.strip(leaf) {
      wither(edit town, leaf)
      has_changed = true
    }

    was = town.ledger.lives.all[leaf]
    town.ledger.age(leaf)
    life = town.ledger.lives.all[leaf]
    if was.phase.is_absent() { town.canopy.leaves[leaf].grow_to(life.growth()) }
    if life.phase == was.phase { continue }

    has_changed = true
    match life.phase {
      :withered => wither(edit town, leaf)
      :fallen => fall(edit town, leaf, was)
      :green if was.phase == :bud => clear_sites(edit town, leaf)
      else => continue
    }
  }

  if town.ticks > town.clock_start and (town.ticks - town.clock_start) % ticks_per_beat == 0 {
    // If six leaves have turned already, the beat is skipped.
    if town.ledger.oldest_leaf() is some(leaf) { _ = town.ledger.turn(leaf) }
  }

  has_changed
}

fn wither(edit town: Town, leaf: LeafId) {
  for gap in town.ledger.gaps_around(leaf) { works.disband(edit town, gap, 0) }
  town.honeydew.wipe(leaf)
}

// The ledger has already lost the stitches, and moved on from the `life` that the leaf had.
fn fall(edit town: Town, leaf: LeafId, life: Life) {
  for gap in town.ledger.gaps_around(leaf) { sewing.show_snaps(edit town, gap) }
  town.windfalls.push(Windfall {
    id: leaf,
    leaf: town.canopy.leaves[leaf],
    life,
    glaze: town.rooms.glaze[leaf],
  })

  clear_sites(edit town, leaf)
  town.trails.wipe(leaf)
  town.rooms.unglaze(leaf)
  town.canopy.leaves[leaf].grow_to(0)
}

// Leaves its gaps as they'd be in a new canopy.
fn clear_sites(edit town: Town, leaf: LeafId) {
  for gap in town.ledger.gaps_around(leaf) {
    town.sites[gap] = Site(town.canopy, town.sites[gap].shores)
  }
}

// The places where leaves have fallen, and the new ones have yet to be sewn in.
pub fn holes(town: Town) -> List<Vec2> {
  town.all_leaves()
    .filter(leaf => town.ledger.lives.all[leaf].leaves_a_hole())
    .map(leaf => town.canopy.leaves[leaf].grown_center())
}

// A seam has just been finished at this gap.
pub fn note_street(edit town: Town, gap: GapId) {
  shores = town.sites[gap].shores
  town.ledger.note_street(shores.first)
  town.ledger.note_street(shores.second)
  if town.ticks < town.clock_start and is_whole(town) { town.clock_start = town.ticks }
}

// Whether finished seams join every leaf.
fn is_whole(town: Town) -> Bool {
  var streets = List<Link>()
  for gap, site in town.sites {
    if site.seam.is_finished() { streets.push(Link { gap, shores: site.shores, cost: 1 }) }
  }

  by_street = Routes(town.canopy.leaves.size, streets)
  town.all_leaves().all(leaf => by_street.joins(town.nest(), leaf))
}
