// Rule 1: whether a team is making progress. The audit keeps a diary of each team, from the real
// edges, stitches and ants, and holds the team's word to that at every step.
import ../../rules/gap { GapId }
import ../../world { World }
import ./chains { is_bridged }
import ./record { Before, Seen, crew_of, haulers_at }

// `widths` has the unsewn width at each step since the team began to heave, or last narrowed its
// gap. `to_beat` is where that last narrowing left it, or the least that it has since been without
// any heaving. `depth` is how many ants a file has places for.
data Diary {
  progressed_at: Int,
  widths: List<F32>,
  to_beat: F32,
  to_win_back: F32 = 200,
  filled: Int = 0,
  depth: Int = 2,
}

pub type Diaries { by_gap: Map<GapId, Diary> = Map() }

pub fn Diaries.new() -> Diaries { Diaries {} }

pub fn Diaries.check(edit self, before: Before, world: World, edit seen: Seen) {
  now = world.town.ticks
  @by_gap.retain((gap, _) => world.town.sites[gap].team is not none)
  for gap, site in world.town.sites {
    team = site.team else continue
    width = unsewn_width(before, world, gap)
    edit diary =
      @by_gap.get_or_insert(gap, Diary { progressed_at: now, widths: [width], to_beat: width })
    has_filled = diary.note_places(before, world, gap)
    has_narrowed = diary.note_width(width, team.effort > 0)
    if has_filled or has_narrowed or has_new_stitch(before, world, gap) {
      diary.progressed_at = now
    }

    expect team.progress.stalled_for == now - diary.progressed_at
    expect team.is_progressing() == (now - diary.progressed_at < 6 * 60)
    if has_narrowed { seen.narrowings += 1 }
    if now - diary.progressed_at == 6 * 60 { seen.stalls += 1 }
  }
}

// In hundredths, over the places that had no stitch when the team heaved or was founded.
fn unsewn_width(before: Before, world: World, gap: GapId) -> F32 {
  site = world.town.sites[gap]
  var width: F32 = 0
  for index, stitch in site.seam.stitches {
    (first, second) = site.shores.ends(world.town.canopy, stitch.pair)
    was_sewn = if before.teams[gap] is none { stitch.is_sewn } else { before.sewn[gap][index] }
    if not was_sewn { width += (first - second).length() }
  }

  (width * 100).ceil()
}

// Says whether the team has narrowed its gap.
fn Diary.note_width(edit self, width: F32, is_heaving: Bool) -> Bool {
  if not is_heaving {
    (@widths, @to_beat) = ([width], min(@to_beat, width))
    return false
  }

  @widths.push(width)
  if @to_beat - width < 40 {
    if @widths.all(earlier => earlier - width < @to_win_back) { return false }
    @to_win_back += 200
  }

  (@widths, @to_beat) = ([width], width)
  true
}

// Says whether a place has been filled. There's a file for each stitch of the seam, which is long
// enough to span the widest that the gap has been.
fn Diary.note_places(edit self, before: Before, world: World, gap: GapId) -> Bool {
  site = world.town.sites[gap]
  filled = min(crew_of(before, world, gap, :maybe).size, site.seam.stitches.size * @depth)
  @depth = max(@depth, (site.width(world.town.canopy) / 2).ceil().to_int_clamped())
  filled > replace(edit @filled, filled)
}

fn has_new_stitch(before: Before, world: World, gap: GapId) -> Bool {
  for index, stitch in world.town.sites[gap].seam.stitches {
    if stitch.is_sewn and before.sewn[gap].get(index) != true { return true }
  }

  false
}

// A team heaves exactly if it had a hold on both leaves in the step before: by a stitch, by edges
// that touch where it works, or by its bodies.
pub fn check_heaving(earlier: World, world: World) {
  canopy = earlier.town.canopy
  for gap, site in earlier.town.sites {
    if site.team is none { continue }
    team = world.town.sites[gap].team else continue
    (first, second) = (canopy.leaves[site.shores.first], canopy.leaves[site.shores.second])
    is_heaving = team.effort > 0
    has_hold = site.seam.is_begun()
      or site.width(canopy) <= 0.5
      or is_bridged(first, second, haulers_at(earlier, gap), if is_heaving { 1.02 } else { 0.98 })
    expect is_heaving == has_hold
  }
}
