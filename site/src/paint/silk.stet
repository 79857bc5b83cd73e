// Stitches. Each is a few crossed threads. In a finished seam they lie on a dark road, which warms
// to gold as the traffic on it grows.
import gpu
import graphics { RenderPass }
import shading { Quad, Rgba, Vec2, rgb, smoothstep }
import ../town/site { Site }
import ../town/town { Town }
import ./light { Light }
import ./shapes { distance_to_segment, distance_to_whole_number }

const thread_reach: F32 = 0.72
const road_radius: F32 = 0.6
const quiet_road = rgb(0.02, 0.03, 0.02)
const busy_road = rgb(1.4, 0.5, 0.01)

// The stretch of a seam that one stitch holds.
data Thread { from: Vec2, to: Vec2, is_road: Bool, traffic: F32 }

// The roads are all drawn first, so that none covers its neighbor's threads.
pub fn draw(edit pass: RenderPass, town: Town, light: Light) {
  all = gpu.Buffer.of(threads(town))
  pass.draw_quads(
    all,
    :alpha,
    thread => thread.quad(),
    (pixel, thread) => thread.road_at(pixel.position_2d(), light),
  )
  pass.draw_quads(
    all,
    :alpha,
    thread => thread.quad(),
    (pixel, thread) => thread.color_at(pixel.position_2d(), light),
  )
}

fn threads(town: Town) -> List<Thread> {
  var all = List<Thread>()
  for site in town.sites { add_seam(edit all, town, site) }
  all
}

fn add_seam(edit all: List<Thread>, town: Town, site: Site) {
  for stitch in site.seam.stitches {
    if not stitch.is_sewn { continue }
    middle = site.shores.middle(town.canopy, stitch.pair)
    all.push(Thread {
      from: middle.mix(site.shores.middle(town.canopy, stitch.pair.shifted(-1)), 0.5),
      to: middle.mix(site.shores.middle(town.canopy, stitch.pair.shifted(1)), 0.5),
      is_road: site.seam.is_finished(),
      traffic: site.traffic,
    })
  }
}

fn Thread.quad(self) -> Quad { Quad.stroke(@from, @to, thread_reach + 0.3) }

fn Thread.road_at(self, at: Vec2, light: Light) -> Rgba? {
  if not @is_road { return none }
  inside = road_radius - distance_to_segment(at, @from, @to)
  warmth = smoothstep(6, 30, @traffic) * smoothstep(0.08, 0.4, inside)
  quiet_road.mix(busy_road, warmth).with_alpha(light.coverage(inside))
}

fn Thread.color_at(self, at: Vec2, light: Light) -> Rgba? {
  span = @to - @from
  along = (at - @from).dot(span) / max(span.length_squared(), 1e-6)
  across = span.normalize_or_zero().cross(at - @from) / thread_reach
  if along < 0 or along > 1 { return none }

  off_thread = min(
    distance_to_whole_number(along * 2 + across * 0.5),
    distance_to_whole_number(along * 2 - across * 0.5),
  )
  coverage = light.coverage(0.055 - off_thread * span.length() * 0.45)

  // Silk is so pale that it still shows by night.
  lit = light.behind(at) * 0.8 + rgb(0.4, 0.4, 0.4)
  lit.with_alpha(coverage * smoothstep(1.05, 0.9, across.abs()))
}
