import ../tests/helpers/haulers { add_haulers, gap_by_nest, pass }
import ../units { ticks_in }

// A town in which a team has taken hold, and larva 0 is full.
fn town_with_team() -> (Town, GapId) {
  var town = Town(1, 1.6)
  gap = gap_by_nest(town, 2)
  town.ledger.feed(0)
  add_haulers(edit town, gap, 8)
  (town, gap)
}

// Sews as a nurse would, with a try each second.
fn sew_up(edit town: Town, gap: GapId) {
  for _ in 0..40 {
    pass(edit town, 1)
    index = next_stitch(town, gap) else return
    town.ledger.feed(0)
    _ = sew(edit town, 0, gap, index)
  }
}

test "nothing is sewn until the team has closed the gap" {
  var (town, gap) = town_with_team()
  expect not sew(edit town, 0, gap, 2)
  expect town.ledger.silk.sewn == 0 and not town.sites[gap].seam.is_begun()
}

test "a finished seam frees its team, and holds without it" {
  var (town, gap) = town_with_team()
  sew_up(edit town, gap)
  site = town.sites[gap]
  expect site.seam.is_finished() and town.ledger.silk.sewn == site.seam.stitches.size
  expect town.ledger.ants.all(ant => ant.hold is none)

  pass(edit town, 10)
  expect town.ledger.gaps[gap].way() == :seam
  expect site.seam.stitches.all(stitch => site.shores.width(town.canopy, stitch.pair) < 0.01)
}

test "a seam that's wrenched apart snaps, and its silk is lost" {
  var (town, gap) = town_with_team()
  sew_up(edit town, gap)
  (sewn, far) = (town.ledger.silk.sewn, town.sites[gap].shores.other_than(town.nest()))
  away =
    (town.canopy.leaves[far].center - town.canopy.leaves[town.nest()].center).normalize_or_zero()
  var has_glinted = false
  for _ in 0..ticks_in(3) {
    town.canopy.leaves[far].push(town.canopy.leaves[far].center, away * 300)
    town.step()
    has_glinted = has_glinted or town.glints.any(glint => glint.is_snap)
  }

  expect has_glinted
  expect town.ledger.silk.lost == sewn and town.sites[gap].seam.stitches.is_empty()
}
