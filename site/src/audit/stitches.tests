// Rule 3: stitches, and the silk that they're made of.
import ../world { World }
import ./record { Before, Seen }

pub fn check_stitches(before: Before, world: World, edit seen: Seen) {
  for gap, site in world.town.sites {
    sewn = site.seam.stitches.count(stitch => stitch.is_sewn)
    expect world.town.ledger.gaps[gap].stitches == sewn
    expect world.town.ledger.gaps[gap].haulers == (site.team?.crew.size else 0)
    for index, stitch in site.seam.stitches {
      if not stitch.is_sewn or before.sewn[gap].get(index) == true { continue }
      (first, second) = site.shores.ends(world.town.canopy, stitch.pair)
      expect (first - second).length() <= 0.5
      expect world.nurses.any(nurse => (nurse.body.at - first).length() < 3)
      seen.stitches += 1
    }
  }
}
