// How stitches are sewn, hold, and snap. A seam and the ledger are only ever changed together.
import shading { Vec2 }
import ../rules/gap { GapId }
import ../rules/ledger { both_live }
import ../rules/silk { LarvaId }
import ../units { hundredths }
import ./seam { Seam, Stitch }
import ./seasons
import ./town { Town }
import ./works

// A stitch snaps when the two edges that it holds are stretched by this much between them.
const breaking_stretch: F32 = 8

pub const glint_seconds: F32 = 0.9

// A stitch that has just been sewn or has just snapped, for the viewer to see.
pub data Glint { at: Vec2, is_snap: Bool, age: F32 = 0 }

// The open stitch whose edges are closest, so that a seam closes like a zipper.
pub fn next_stitch(town: Town, gap: GapId) -> Size? {
  site = town.sites[gap]
  var next: Size? = none, least = F32.infinity()
  for index, stitch in site.seam.stitches {
    width = site.shores.width(town.canopy, stitch.pair)
    if not stitch.is_sewn and width < least { (next, least) = (index, width) }
  }

  next
}

// Sews a stitch if the ledger allows it. The team's work is done when its seam is.
pub fn sew(edit town: Town, larva: LarvaId, gap: GapId, index: Size) -> Bool {
  require gap < town.sites.size and index < town.sites[gap].seam.stitches.size
  require gap < town.ledger.gaps.size and larva < town.ledger.silk.larvae.size
  spec before = old town.sites[gap].seam.stitches[index]
  spec width = old town.sites[gap].shores.width(town.canopy, before.pair)
  spec silk = old town.ledger.silk.larvae[larva]
  spec is_alive = both_live(old town.ledger.lives, old town.ledger.gaps[gap])
  claim result == (not before.is_sewn and width <= 0.5 and silk > 0 and is_alive)
  claim if result {
    town.sites[gap].seam.stitches[index] == Stitch { ..before, is_sewn: true }
  }

  // One unit of silk buys one stitch, and the ledger has it at this gap.
  claim every other, stitch in old town.sites[gap].seam.stitches {
    other == index or town.sites[gap].seam.stitches[other] == stitch
  }

  claim if result {
    town.ledger.gaps[gap].stitches == old town.ledger.gaps[gap].stitches + 1
  }

  claim if result { town.ledger.silk.larvae[larva] == silk - 1 }
  claim if not result { identical(town, old town) }

  edit site = town.sites[gap]
  stitch = site.seam.stitches[index]
  apart = hundredths(site.shores.width(town.canopy, stitch.pair))
  if stitch.is_sewn or not town.ledger.stitch(larva, gap, apart) { return false }

  site.seam.stitches[index].is_sewn = true
  town.glints.push(Glint { at: site.shores.middle(town.canopy, stitch.pair), is_snap: false })
  if edit site.team is some(team) { team.take_heart() }
  if site.seam.is_finished() {
    works.disband(edit town, gap, 1)
    seasons.note_street(edit town, gap)
  }

  true
}

// Holds every stitch closed for one more step, unless it's under too much strain.
pub fn bind(edit town: Town) {
  for gap in 0..town.sites.size {
    if town.ledger.gaps[gap].stitches == 0 { continue }
    site = town.sites[gap]
    for stitch in site.seam.stitches {
      if stitch.is_sewn {
        site.shores.draw_in(edit town.canopy, stitch.pair, F32.infinity())
      }
    }

    strained = site.seam.stitches.find_where(stitch => {
      stitch.is_sewn and site.shores.stretch(town.canopy, stitch.pair) > breaking_stretch
    })

    if strained is some(index) { snap(edit town, gap, index) }
  }
}

// Sends the ends of a seam's stitches flying, as one of its leaves falls.
pub fn show_snaps(edit town: Town, gap: GapId) {
  site = town.sites[gap]
  for pair in site.seam.sewn_pairs() {
    town.glints.push(Glint { at: site.shores.middle(town.canopy, pair), is_snap: true })
  }
}

fn snap(edit town: Town, gap: GapId, index: Size) {
  edit site = town.sites[gap]
  town.ledger.snap(gap)
  site.seam.stitches[index].is_sewn = false
  at = site.shores.middle(town.canopy, site.seam.stitches[index].pair)
  town.glints.push(Glint { at, is_snap: true })
  if not site.seam.is_begun() and site.team is none { site.seam = Seam {} }
}
