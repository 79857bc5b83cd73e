// An ant, seen against the light: amber where it's plump, and dark along its edges.
import shading { Quad, Rgb, Rgba, Vec2, mix, rgb, sin, smoothstep, vec2 }
import ../ants/body { Body }
import ../rules/silk { larva_capacity }
import ../world { World }
import ./light { Light }
import ./shapes { distance_to_segment }

const shell = rgb(0.1, 0.012, 0.002)
const amber = rgb(1.05, 0.2, 0.012)
const honey = rgb(3.6, 1.9, 0.2)

// Each leg on the right side, as its knee and its foot. The ant faces along x.
const legs: [(Vec2, Vec2); 3] = [
  (vec2(0.48, 0.42), vec2(0.85, 0.72)),
  (vec2(0.1, 0.52), vec2(-0.05, 0.98)),
  (vec2(-0.25, 0.5), vec2(-0.88, 0.86)),
]

// `larva` is the girth of the larva in its jaws, which is 0 if it has none.
pub data Figure {
  at: Vec2,
  facing: Vec2,
  stride: F32,
  size: F32 = 1.05,
  larva: F32 = 0,
  is_laden: Bool = false,
}

pub fn figures(world: World) -> List<Figure> {
  world.workers.map(worker => Figure { ..figure_of(worker.body), is_laden: worker.is_laden })
    + world.nurses.map(nurse => {
      fullness = F32(nurse.silk(world.town)) / F32(larva_capacity)
      Figure { ..figure_of(nurse.body), larva: 0.2 + fullness * 0.18 }
    })
}

fn figure_of(body: Body) -> Figure {
  Figure { at: body.at, facing: body.facing, stride: body.stride }
}

pub fn Figure.quad(self) -> Quad {
  Quad {
    center: @at,
    across: @facing * (@size * 2.4),
    down: @facing.perpendicular() * (@size * 1.2),
  }
}

pub fn Figure.color_at(self, at: Vec2, light: Light) -> Rgba? {
  here = vec2((at - @at).dot(@facing), @facing.cross(at - @at)) / @size
  if @larva > 0 and larva_at(here - vec2(1.6, 0), @larva, light) is some(color) { return color }

  inside = @depth_in_body(here) * @size
  limbs = light.coverage((0.045 - @distance_to_limbs(here, light.time)) * @size)
  coverage = max(light.coverage(inside), limbs)
  if coverage == 0 { return none }

  flesh = if @is_laden and here.x < -0.3 { honey } else { amber }
  color = shell.mix(flesh, 0.14 + smoothstep(0.02, 0.24, inside) * 0.86)
  eye = smoothstep(0.09, 0.05, (vec2(here.x, here.y.abs()) - vec2(0.84, 0.17)).length())
  (color * (1 - eye) * (light.sun * 0.6 + rgb(0.3, 0.3, 0.1))).with_alpha(coverage)
}

// A pale, ringed grub, which lies along x.
pub fn larva_at(offset: Vec2, girth: F32, light: Light) -> Rgba? {
  inside = depth_in_oval(offset, vec2(0.66, girth))
  if light.coverage(inside) < 0.2 { return none }
  rings = 0.9 + sin(offset.x * 26) * 0.1
  pale = rgb(0.5, 0.36, 0.2).mix(rgb(1.7, 1.6, 1.35), smoothstep(0, 0.14, inside) * rings)
  (pale * (light.sun * 0.6 + rgb(0.4, 0.4, 0.3))).with_alpha(light.coverage(inside))
}

// The head, the slender thorax and the gaster.
fn Figure.depth_in_body(self, here: Vec2) -> F32 {
  head = depth_in_oval(here - vec2(0.76, 0), vec2(0.3, 0.25))
  thorax = max(
    depth_in_oval(here - vec2(0.2, 0), vec2(0.34, 0.17)),
    0.07 - distance_to_segment(here, vec2(-0.5, 0), vec2(0.6, 0)),
  )
  swelling: F32 = if @is_laden { 1.35 } else { 1 }
  gaster = depth_in_oval(here - vec2(-0.76, 0), vec2(0.45, 0.32) * swelling)
  max(head, max(thorax, gaster))
}

pub fn depth_in_oval(offset: Vec2, radii: Vec2) -> F32 { (1 - (offset / radii).length()) * radii.y }

// An ant walks on two tripods, so each leg swings against its neighbors and its opposite.
fn Figure.distance_to_limbs(self, here: Vec2, time: F32) -> F32 {
  mirrored = vec2(here.x, here.y.abs())
  var swing = vec2(sin(@stride * 4) * here.y.sign() * 0.26, 0)
  var nearest: F32 = 9
  for (knee, foot) in legs {
    nearest =
      min(nearest, distance_to_limb(mirrored, vec2(0.15, 0), knee + swing * 0.5, foot + swing))
    swing = -swing
  }

  feeling = vec2(1.62, 0.36 + sin(time * 7 + @stride + here.y.sign()) * 0.14)
  min(nearest, distance_to_limb(mirrored, vec2(0.92, 0.08), vec2(1.12, 0.46), feeling) + 0.01)
}

fn distance_to_limb(at: Vec2, hip: Vec2, knee: Vec2, foot: Vec2) -> F32 {
  min(distance_to_segment(at, hip, knee), distance_to_segment(at, knee, foot) + 0.012)
}
