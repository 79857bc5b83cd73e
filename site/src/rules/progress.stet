// Whether a team is making progress. A width here is that of all its seam's unsewn places together.

// A team that has got nowhere for so many steps stops drawing recruits.
const hopeful_ticks = 360

// A team narrows its gap by gaining new ground, or by winning back what it lost. Each recovery has
// to be this much greater than the last, or the sway of its own heaving would keep a stuck team
// hopeful for ever.
const least_gain = 40
const least_recovery = 200

// `stalled_for` counts the steps since the last progress. `mark` is the width when the team last
// narrowed its gap, unless that has since closed further by itself. `widest` is the most that it
// has been since then, or since the team began to heave.
pub type Progress {
  pub readonly stalled_for: Size = 0,
  mark: Size,
  widest: Size,
  recoveries: Size = 0,
}
  claim @mark <= @widest

pub fn Progress.new(width: Size) -> Progress {
  claim result.stalled_for == 0 and result.mark == width and result.widest == width
  claim result.setback() == 200

  Progress { mark: width, widest: width }
}

pub fn Progress.is_recent(self) -> Bool {
  // README.md says six seconds, and a second is 60 steps.
  claim result == (@stalled_for < 6 * 60)

  @stalled_for < hopeful_ticks
}

// The team has filled a place in its files, or gained a stitch.
pub fn Progress.renew(edit self) {
  claim self == Progress { ..old self, stalled_for: 0 }

  @stalled_for = 0
}

// One step has passed, and left the gap at this width.
pub fn Progress.step(edit self, width: Size, is_heaving: Bool) {
  spec has_gained = is_heaving and width + 40 <= old @mark
  spec has_recovered = is_heaving and not has_gained and width + old @setback() <= old @widest
  claim @stalled_for == (if has_gained or has_recovered { 0 } else { old @stalled_for + 1 })
  claim @recoveries == old @recoveries + (if has_recovered { 1 } else { 0 })
  claim if has_gained or has_recovered {
    @mark == width and @widest == width
  } else if is_heaving {
    @mark == old @mark and @widest == max(old @widest, width)
  } else {
    @mark == min(old @mark, width) and @widest == width
  }

  @stalled_for += 1
  @widest = max(@widest, width)
  if not is_heaving {
    // A gap that the breeze narrows is no progress of the team's.
    (@mark, @widest) = (min(@mark, width), width)
  } else if @mark - width >= least_gain {
    self = Progress { mark: width, widest: width, recoveries: @recoveries }
  } else if (@widest - width) / least_recovery > @recoveries {
    self = Progress { mark: width, widest: width, recoveries: @recoveries + 1 }
  }
}

// What the team has to win back: two units the first time, four the next, and so on.
spec fn Progress.setback(self) -> Int { 200 * (@recoveries + 1) }

spec fn after_heaving(start: Progress, widths: [Size]) -> Progress {
  require start.stalled_for + widths.size < 1 << 56  // The count has to fit in a Size.
  claim result.stalled_for <= start.stalled_for + widths.size

  last = widths.last() else return start
  var progress = after_heaving(start, widths[..widths.size - 1])
  progress.step(last, true)
  progress
}

// A stuck team never goes on drawing recruits, though its gap sways open by under two units.
pub proof fn swaying_is_no_progress(start: Size, widths: [Size]) {
  require widths.size < 1 << 56 and every width in widths { start <= width < start + 200 }

  spec end = after_heaving(Progress(start), widths)
  claim end.stalled_for == widths.size and end.mark == start and end.widest < start + 200

  if widths.size > 0 { swaying_is_no_progress(start, widths[..widths.size - 1]) }
}

// Whatever went before, a team that hauls in enough, or gains new ground, makes progress on the
// way.
pub proof fn hauling_in_is_progress(start: Progress, widths: [Size]) {
  require widths.size > 0 and start.stalled_for + widths.size < 1 << 56

  spec end = after_heaving(start, widths)
  spec last = widths[widths.size - 1]
  claim if last + start.setback() <= widths[0] { end.stalled_for < widths.size }
  claim if last + 40 <= start.mark { end.stalled_for < widths.size }
  claim end.stalled_for < widths.size
    or (end.widest >= widths[0] and end.mark == start.mark and end.recoveries == start.recoveries)

  if widths.size > 1 { hauling_in_is_progress(start, widths[..widths.size - 1]) }
}

// One step of a team's life.
data Heave { width: Size, is_heaving: Bool }

// A team's record after some steps, and how many of them counted as narrowing.
spec fn after_steps(start: Size, steps: [Heave]) -> (Progress, Int) {
  require steps.size < 1 << 56
  claim result.0.stalled_for <= steps.size

  last = steps.last() else return (Progress(start), 0)
  var (progress, narrowings) = after_steps(start, steps[..steps.size - 1])
  progress.step(last.width, last.is_heaving)
  (progress, narrowings + (if progress.stalled_for == 0 { 1 } else { 0 }))
}

// No stuck team draws recruits for ever. However widely its gap sways, and however often it loses
// its hold, it only gets credit for so many narrowings. The limit doesn't grow with time.
pub proof fn hope_runs_out(low: Size, sway: Size, start: Size, steps: [Heave]) {
  require steps.size < 1 << 56 and low <= start <= low + sway
  require every step in steps { low <= step.width <= low + sway }

  spec end = after_steps(start, steps).0
  spec narrowings = after_steps(start, steps).1
  claim narrowings * 40 <= (sway / 200 + 1) * (sway + 40)

  // Each gain lowers the mark. Only a recovery raises it, and there's only room for so many.
  claim narrowings * 40 + (end.mark - low) <= end.recoveries * (sway + 40) + sway
  claim end.recoveries * 200 <= sway and low <= end.mark and end.widest <= low + sway

  if steps.size > 0 { hope_runs_out(low, sway, start, steps[..steps.size - 1]) }
}
