// An ant: amber, by night as by day, and outlined like a pane of glass.
import gpu
import graphics { RenderPass }
import shading { Quad, Rgb, Rgba, Vec2, clamp, direction, rgb, sin, smoothstep, sqrt, vec2 }
import ../ants/body { Body }
import ../ants/nurse { Nurse }
import ../ants/worker { Worker }
import ../rules/silk { larva_capacity }
import ../town/town { Town }
import ../world { World }
import ./light { Light }
import ./shapes { distance_to_segment }

const shell = rgb(0.035, 0.005, 0.002)
const amber = rgb(1.15, 0.2, 0.012)
const honey = rgb(3, 1.5, 0.12)
const old_gold = rgb(0.9, 0.75, 0.05)

// Each leg on the right side, as its knee and its foot. The ant faces along x.
const legs: [(Vec2, Vec2); 3] = [
  (vec2(0.48, 0.42), vec2(0.85, 0.72)),
  (vec2(0.1, 0.52), vec2(-0.05, 0.98)),
  (vec2(-0.25, 0.5), vec2(-0.88, 0.86)),
]

// `belly` is the gaster's color, and `swelling` its size. `larva` is the girth of the larva in the
// ant's jaws, which is 0 if it has none. Its outline is so many times the usual `boldness`.
data Figure {
  at: Vec2,
  facing: Vec2,
  stride: F32,
  size: F32 = 1.08,
  belly: Rgb = amber,
  swelling: F32 = 1,
  larva: F32 = 0,
  boldness: F32 = 1,
}

// All the legs go under all the bodies, or in a crowd they'd scribble over them.
pub fn draw(edit pass: RenderPass, world: World, light: Light) {
  all = gpu.Buffer.of(figures(world))
  pass.draw_quads(
    all,
    :alpha,
    figure => figure.quad(),
    (pixel, figure) => figure.limbs_at(pixel.position_2d(), light),
  )

  pass.draw_quads(
    all,
    :alpha,
    figure => figure.quad(),
    (pixel, figure) => figure.color_at(pixel.position_2d(), light),
  )
}

fn figures(world: World) -> List<Figure> {
  var all: List<Figure> = [queen(world.town)]
  for worker in world.workers { all.push(worker_figure(worker, world.town)) }
  for nurse in world.nurses { all.push(nurse_figure(nurse, world.town)) }
  all
}

// Amber is close to gold and russet, so an ant on a turning leaf is outlined more boldly.
fn plain_figure(body: Body, town: Town) -> Figure {
  ripeness = town.ledger.lives.all[body.leaf(town)].ripeness()
  boldness = 1 + smoothstep(0, 0.3, ripeness) * 0.7
  Figure { at: body.at, facing: body.facing, stride: body.stride, boldness }
}

fn worker_figure(worker: Worker, town: Town) -> Figure {
  plain = plain_figure(worker.body, town)
  if worker.is_laden { Figure { ..plain, belly: honey, swelling: 1.35 } } else { plain }
}

fn nurse_figure(nurse: Nurse, town: Town) -> Figure {
  fullness = F32(nurse.silk(town)) / F32(larva_capacity)
  Figure { ..plain_figure(nurse.body, town), larva: 0.2 + fullness * 0.18 }
}

// The queen only marks the nest. She shifts her feet, but never leaves her place.
fn queen(town: Town) -> Figure {
  (leaf, fidget) = (town.canopy.leaves[town.nest()], sin(town.time() * 0.5))
  facing = leaf.facing.rotate(direction(fidget * 0.2))
  Figure { at: leaf.center, facing, stride: fidget, size: 2.1, belly: old_gold, swelling: 1.4 }
}

fn Figure.quad(self) -> Quad {
  Quad {
    center: @at,
    across: @facing * (@size * 2.6),
    down: @facing.perpendicular() * (@size * 1.2),
  }
}

// A point in the ant's own measure, in which it faces along x.
fn Figure.own(self, at: Vec2) -> Vec2 {
  vec2((at - @at).dot(@facing), @facing.cross(at - @at)) / @size
}

fn Figure.limbs_at(self, at: Vec2, light: Light) -> Rgba {
  inside = (0.045 - @distance_to_limbs(@own(at), light.time)) * @size
  (shell.mix(amber, 0.08 + light.night * 0.08) * lighting(light)).with_alpha(light.coverage(inside))
}

fn Figure.color_at(self, at: Vec2, light: Light) -> Rgba {
  here = @own(at)
  inside = @depth_in_body(here) * @size
  flesh = if here.x < -0.3 { @belly } else { amber }
  eye = smoothstep(0.09, 0.05, (vec2(here.x, here.y.abs()) - vec2(0.84, 0.17)).length())
  plumpness = 0.75 + smoothstep(0, 0.25 * @size, inside) * 0.35
  ant = @outlined(flesh * (plumpness * (1 - eye)), inside, light)
  if @larva == 0 { ant } else { @with_larva(ant, here - vec2(1.6, 0), light) }
}

// The outline parts an ant from bright glass, and from any ant that's under it. It's a pixel and a
// half wide when a whole town fills a laptop's window, and finer beside the ant in a closer view.
fn Figure.outlined(self, color: Rgb, inside: F32, light: Light) -> Rgba {
  width = clamp(light.view.size.length() / 1000, 0.08, 0.21) * @boldness

  // Light bleeds across a soft edge more than dark does, so both edges lean toward the dark.
  (flesh, beyond) = (light.coverage(inside), light.coverage(-inside - width))
  shell.mix(color * lighting(light), flesh * sqrt(flesh)).with_alpha(1 - beyond * beyond)
}

// By night, ants catch the town's lamplight.
fn lighting(light: Light) -> Rgb {
  light.sun * 0.55 + rgb(0.42, 0.38, 0.2) + rgb(1.2, 1.3, 0.6) * light.night
}

// A pale, ringed grub.
fn Figure.with_larva(self, under: Rgba, offset: Vec2, light: Light) -> Rgba {
  inside = depth_in_oval(offset, vec2(0.66, @larva))
  rings = 0.85 + sin(offset.x * 26) * 0.15
  pale = rgb(0.2, 0.13, 0.07).mix(rgb(1.6, 1.6, 1.7), smoothstep(0, 0.14, inside) * rings)
  grub = @outlined(pale, inside, light)
  under.mix(grub.rgb().opaque(), grub.a)
}

// The head, the slender thorax and the gaster.
fn Figure.depth_in_body(self, here: Vec2) -> F32 {
  head = depth_in_oval(here - vec2(0.76, 0), vec2(0.3, 0.25))
  thorax = depth_in_oval(here - vec2(0.2, 0), vec2(0.34, 0.17))
  waist = 0.07 - distance_to_segment(here, vec2(-0.5, 0), vec2(0.6, 0))
  gaster = depth_in_oval(here + vec2(0.31 + 0.45 * @swelling, 0), vec2(0.45, 0.32) * @swelling)
  max(max(head, thorax), max(waist, gaster))
}

// Outside the oval this is nearly a true distance, so that an outline is as wide at the ends.
fn depth_in_oval(offset: Vec2, radii: Vec2) -> F32 {
  out = (offset / radii).length()
  (1 - out) * (if out > 1 { out / (offset / radii / radii).length() } else { radii.y })
}

// An ant walks on two tripods, so each leg swings against its neighbors and its opposite.
fn Figure.distance_to_limbs(self, here: Vec2, time: F32) -> F32 {
  mirrored = vec2(here.x, here.y.abs())
  var swing = vec2(sin(@stride * 4) * here.y.sign() * 0.26, 0)
  var nearest: F32 = 9
  for (knee, foot) in legs {
    nearest =
      min(nearest, distance_to_limb(mirrored, vec2(0.15, 0), knee + swing * 0.5, foot + swing))
    swing = -swing
  }

  feeling = vec2(1.62, 0.36 + sin(time * 7 + @stride + here.y.sign()) * 0.14)
  min(nearest, distance_to_limb(mirrored, vec2(0.92, 0.08), vec2(1.12, 0.46), feeling) + 0.01)
}

fn distance_to_limb(at: Vec2, hip: Vec2, knee: Vec2, foot: Vec2) -> F32 {
  min(distance_to_segment(at, hip, knee), distance_to_segment(at, knee, foot) + 0.012)
}
