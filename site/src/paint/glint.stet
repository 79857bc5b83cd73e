// A flash where a stitch is pulled tight, and flying ends where one snaps.
import gpu
import graphics { RenderPass }
import math { tau }
import shading { Quad, Rgba, Vec2, direction, exp, random, rgb, sin, smoothstep, sqrt }
import ../town/sewing { Glint, glint_seconds }
import ./light { Light }
import ./shapes { distance_to_segment }

const radius: F32 = 5
const loose_ends = 5

pub fn draw(edit pass: RenderPass, glints: [Glint], light: Light) {
  pass.draw_quads(
    gpu.Buffer.of(glints),
    :alpha,
    glint => Quad.square(glint.at, radius),
    (pixel, glint) => color_at(glint, pixel.position_2d(), light),
  )
}

fn color_at(glint: Glint, at: Vec2, light: Light) -> Rgba {
  (offset, progress) = (at - glint.at, glint.age / glint_seconds)
  shape = if glint.is_snap { flying_ends(offset, progress, light) } else { star(offset, progress) }
  rgb(2.2, 2.1, 1.7).with_alpha(shape * smoothstep(1, 0.4, progress))
}

fn star(offset: Vec2, progress: F32) -> F32 {
  size = 2.2 * (1 - progress * 0.7)
  exp((offset.x * offset.y).abs() * -9) * smoothstep(size, 0, offset.length()).powi(2)
}

fn flying_ends(offset: Vec2, progress: F32, light: Light) -> F32 {
  var nearest = radius
  for k in 0..loose_ends {
    outward = direction((F32(k) + random(k)) * tau / F32(loose_ends))
    middle = outward * (sqrt(progress) * (2.2 + random(k + 9) * 1.8))
    half = outward.rotate(direction(progress * 5 * (random(k + 20) - 0.5))) * 0.55
    curl = half.perpendicular() * (sin((offset - middle).dot(half) * 12) * 0.2)
    nearest = min(nearest, distance_to_segment(offset + curl, middle - half, middle + half))
  }

  light.coverage(0.06 - nearest)
}
