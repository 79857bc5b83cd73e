// A seam is a row of places for stitches, in order along two edges. A team plans one when it takes
// hold, and it's finished once every stitch is sewn.
import ../canopy/canopy { Canopy }
import ../canopy/shores { Pair, Shores }

const fewest_stitches = 3
const most_stitches = 4

// A seam runs on for as long as the gap is no more than this much wider than at its start.
const flare: F32 = 1.9

pub data Stitch { pair: Pair, is_sewn: Bool = false }

// A gap that nobody is working on, and that has no silk, has a seam with no stitches.
pub data Seam { stitches: List<Stitch> = [] }

// Plans a seam outward from a pair of pegs, or gives none if too few of them are free.
pub fn Seam.plan(canopy: Canopy, shores: Shores, start: Pair, is_free: fn(Pair) -> Bool) -> Seam? {
  if not is_free(start) { return none }
  widest = shores.width(canopy, start) + flare
  var low = 0, high = 0
  while high - low + 1 < most_stitches {
    (below, above) = (start.shifted(low - 1), start.shifted(high + 1))
    to_below = if is_free(below) { shores.width(canopy, below) } else { F32.infinity() }
    to_above = if is_free(above) { shores.width(canopy, above) } else { F32.infinity() }
    if min(to_below, to_above) > widest { break }
    if to_below < to_above { low -= 1 } else { high += 1 }
  }

  if high - low + 1 < fewest_stitches { return none }
  Seam { stitches: List.filled_by(high - low + 1, k => Stitch { pair: start.shifted(low + k) }) }
}

pub fn Seam.is_begun(self) -> Bool { @stitches.any(stitch => stitch.is_sewn) }

pub fn Seam.is_finished(self) -> Bool { @is_begun() and @stitches.all(stitch => stitch.is_sewn) }

// The sewn stitch that's at the seam's middle, or failing that the first.
pub fn Seam.middle_stitch(self) -> Pair? {
  middle = try @stitches.get(@stitches.size / 2)
  if middle.is_sewn { middle.pair } else { @stitches.first_where(stitch => stitch.is_sewn)?.pair }
}

pub fn Seam.sewn_pairs(self) -> List<Pair> {
  @stitches.filter(stitch => stitch.is_sewn).map(stitch => stitch.pair)
}

pub fn Seam.open_pairs(self) -> List<Pair> {
  @stitches.filter(stitch => not stitch.is_sewn).map(stitch => stitch.pair)
}
