// Stitches. Each is a few crossed threads, and in a finished seam they lie on a ribbon of silk.
import shading { Quad, Rgba, Vec2, rgb, smoothstep }
import ../town/site { Site }
import ../town/town { Town }
import ./light { Light }
import ./shapes { distance_to_segment, distance_to_whole_number }

const thread_reach: F32 = 0.85
const road_radius: F32 = 0.62

// The stretch of a seam that one stitch holds.
pub data Thread { from: Vec2, to: Vec2, is_road: Bool }

pub fn threads(town: Town) -> List<Thread> {
  var all = List<Thread>()
  for site in town.sites { add_seam(edit all, town, site) }
  all
}

fn add_seam(edit all: List<Thread>, town: Town, site: Site) {
  for stitch in site.seam.stitches {
    if not stitch.is_sewn { continue }
    middle = site.shores.middle(town.canopy, stitch.pair)
    all.push(Thread {
      from: middle.mix(site.shores.middle(town.canopy, stitch.pair.shifted(-1)), 0.5),
      to: middle.mix(site.shores.middle(town.canopy, stitch.pair.shifted(1)), 0.5),
      is_road: site.seam.is_finished(),
    })
  }
}

pub fn Thread.quad(self) -> Quad { Quad.stroke(@from, @to, thread_reach + 0.3) }

// The ribbons are all drawn first, so that none covers its neighbor's threads.
pub fn Thread.ribbon_at(self, at: Vec2, light: Light) -> Rgba? {
  if not @is_road { return none }
  inside = road_radius - distance_to_segment(at, @from, @to)
  (rgb(0.42, 0.36, 0.2) * @lighting(at, light)).with_alpha(light.coverage(inside))
}

pub fn Thread.color_at(self, at: Vec2, light: Light) -> Rgba? {
  span = @to - @from
  along = (at - @from).dot(span) / max(span.length_squared(), 1e-6)
  across = span.normalize_or_zero().cross(at - @from) / thread_reach
  if along < 0 or along > 1 { return none }

  slant = across * 0.5
  off_thread =
    min(distance_to_whole_number(along * 2 + slant), distance_to_whole_number(along * 2 - slant))
  coverage = light.coverage(0.065 - off_thread * span.length() * 0.45)
  (rgb(1.5, 1.45, 1.25) * @lighting(at, light)).with_alpha(
    coverage * smoothstep(1.05, 0.9, across.abs())
  )
}

// Silk is so pale that it still shows by night.
fn Thread.lighting(self, at: Vec2, light: Light) -> shading.Rgb {
  light.behind(at) * 0.7 + rgb(0.3, 0.3, 0.3)
}
