// A team of ants that hauls two leaves together. It stands in files on its home leaf. The first
// file climbs out as a chain until it reaches the far edge, and then they all heave.
import shading { Vec2, direction, random, sin }
import ../canopy/canopy { Canopy }
import ../canopy/leaf { Spot, spot_of }
import ../canopy/shores { Pair, Shores }
import ../rules/gap { Gap, LeafId }
import ../rules/ledger { AntId }
import ../rules/progress { Progress }
import ../units { hundredths, tick, ticks_in }
import ./chain { ant_length }
import ./seam { Seam }

// These are how fast an ant can draw an edge in, and how much faster a team pulls after a second.
const ant_strength: F32 = 6.5
const heave_rate: F32 = 2.6

// A team that has got nowhere for so many seconds gives up. One that has closed its gap holds on
// for longer, since silk may be on its way.
const stubborn_seconds = 11
const holding_seconds = 26

// `files` are the pegs that it holds, a pair for each stitch of its seam. `depth` is how many ants
// make up a file.
pub type Team {
  pub readonly home: LeafId,
  pub readonly files: List<Pair>,
  pub readonly crew: List<AntId> = [],
  pub readonly effort: F32 = 0,
  pub readonly progress: Progress,
  depth: Int = 2,
}

pub fn Team.new(canopy: Canopy, shores: Shores, seam: Seam, home: LeafId) -> Team {
  var files = seam.stitches.map(stitch => stitch.pair)
  files.sort_with((a, b) => shores.width(canopy, a) < shores.width(canopy, b))
  Team { home, files, progress: Progress(open_width(canopy, shores, seam)) }
}

fn open_width(canopy: Canopy, shores: Shores, seam: Seam) -> Size {
  hundredths(seam.open_pairs().sum(pair => shores.width(canopy, pair)))
}

pub fn Team.enlist(edit self, ant: AntId) {
  if @crew.size < @grips() { @progress.renew() }
  @crew.push(ant)
}

pub fn Team.is_bystander(self, ant: AntId) -> Bool { (@crew.find(ant) else 0) >= @grips() }

pub fn Team.dismiss(edit self, ant: AntId) { @crew.retain(member => member != ant) }

// How many ants there's room for on the edge.
fn Team.grips(self) -> Int { @files.size * @depth }

fn Team.places_filled(self) -> Int { min(@crew.size, @grips()) }

pub fn Team.is_progressing(self) -> Bool { @progress.is_recent() }

pub fn Team.take_heart(edit self) { @progress.renew() }

pub fn Team.has_given_up(self, gap: Gap) -> Bool {
  @progress.stalled_for > ticks_in(if gap.is_closed() { holding_seconds } else { stubborn_seconds })
}

pub fn Team.haul(edit self, edit canopy: Canopy, shores: Shores, seam: Seam, gap: Gap, time: F32) {
  filled = @places_filled()
  @depth = max(@depth, gap.ants_to_span())
  strength = F32(@places_filled()) * ant_strength
  @effort = if gap.way_at_gate() is none { 0 } else { min(@effort + heave_rate * tick, strength) }

  open = seam.open_pairs()
  heave = @effort * (1 + sin(time * 4.5 + F32(@home)) * 0.22) * tick
  for pair in open { shores.draw_in(edit canopy, pair, heave / F32(open.size)) }

  @progress.step(open_width(canopy, shores, seam), @effort > 0)

  // A wider gap takes longer files, which bystanders may have filled.
  if @places_filled() > filled { @progress.renew() }
}

// Where a member stands, as a spot on the home leaf and a reach from it, and the way that it faces.
pub data Station { spot: Spot, reach: Vec2, facing: Vec2 }

pub fn Team.station(self, canopy: Canopy, shores: Shores, ant: AntId) -> Station {
  order = @crew.find(ant) else panic("only a member has a station")
  if order >= @grips() { return @bystander(canopy, shores, ant) }

  (file, rank) = (order / @depth, order % @depth)
  (leaf, peg) = (canopy.leaves[@home], shores.peg_on(@home, @files[file]))
  across = shores.across_from(canopy, @home, @files[file])
  inward = (leaf.center - leaf.rim[peg]).normalize_or_zero()
  forward = (across - inward * 0.8).normalize_or_zero()

  // The leader's jaws are at the far edge, if its file is long enough. The rest hold on behind it,
  // and back on to their own leaf as the gap closes.
  jaws = min(across.length(), F32(min(@crew.size - file * @depth, @depth)) * ant_length)
  out = jaws + 0.2 - (F32(rank) + 0.5) * ant_length
  reach = forward * max(out, -1.5 * leaf.size.y)
  Station { spot: spot_of(peg), reach, facing: forward }
}

// Those that there's no room for crowd behind the files.
fn Team.bystander(self, canopy: Canopy, shores: Shores, ant: AntId) -> Station {
  peg = shores.peg_on(@home, @files[0])
  spot = direction(F32(ant) * 2.4) * (0.15 + random(ant) * 0.5) - spot_of(peg) * 0.15
  leaf = canopy.leaves[@home]
  Station {
    spot,
    reach: Vec2.zero(),
    facing: (leaf.rim[peg] - leaf.place(spot)).normalize_or_zero(),
  }
}
