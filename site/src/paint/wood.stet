// The bough, the twigs and the stalks, which are drawn as short tapered limbs.
import gpu
import graphics { RenderPass }
import shading { Quad, Rgb, Rgba, Vec2, direction, mix, noise, rgb, smoothstep, sqrt, vec2 }
import ../canopy/canopy { Canopy }
import ../canopy/outline { base_peg }
import ../canopy/twig { Twig }
import ./light { Light }
import ./shapes { along_segment }

const bark = rgb(0.05, 0.028, 0.018)
const green_wood = rgb(0.3, 0.33, 0.03)
const lit_wood = rgb(2.1, 0.85, 0.18)
const limbs_per_twig = 14
const limbs_per_stalk = 4

// A shadow on a leaf is blurred by this much, and a held twig's gleam by less.
const shadow_blur: F32 = 1.2
const gleam_blur: F32 = 0.4

// A twig that `is_held` lights up, to show what the viewer has hold of.
pub data Limb {
  from: Vec2,
  to: Vec2,
  from_radius: F32,
  to_radius: F32,
  color: Rgb,
  is_held: Bool = false,
}

pub fn limbs(canopy: Canopy, lit_twig: Size?) -> List<Limb> {
  var all = List<Limb>()
  for id, stalk in canopy.stalks {
    leaf = canopy.leaves[id]
    root = canopy.twigs[stalk.twig].point(stalk.along)
    add_stalk(edit all, root, leaf.rim[base_peg], leaf.facing)
  }

  for id, twig in reverse canopy.twigs {
    add_twig(edit all, twig, if id == 0 { 2.1 } else { 1 }, lit_twig == id)
  }

  all
}

fn add_twig(edit all: List<Limb>, twig: Twig, radius: F32, is_held: Bool) {
  for k in 0..limbs_per_twig {
    (start, end) = (F32(k) / F32(limbs_per_twig), F32(k + 1) / F32(limbs_per_twig))
    all.push(Limb {
      from: twig.point(start),
      to: twig.point(end),
      from_radius: radius * (1 - start * 0.7),
      to_radius: radius * (1 - end * 0.7),
      color: bark.mix(green_wood, start.powi(4) * 0.12),
      is_held,
    })
  }
}

// A stalk curves so that it runs straight on into the leaf's midrib.
fn add_stalk(edit all: List<Limb>, root: Vec2, base: Vec2, facing: Vec2) {
  knee = base - facing * ((base - root).length() * 0.45)
  var from = root
  for k in 1..=limbs_per_stalk {
    t = F32(k) / F32(limbs_per_stalk)
    to = root.mix(knee, t).mix(knee.mix(base + facing * 0.4, t), t)
    radius = 0.36 - t * 0.12
    color = bark.mix(green_wood, t)
    all.push(Limb { from, to, from_radius: radius + 0.03, to_radius: radius, color })
    from = to
  }
}

pub fn draw(edit pass: RenderPass, all: gpu.Buffer<Limb>, light: Light) {
  pass.draw_quads(
    all,
    :alpha,
    limb => limb.quad(),
    (pixel, limb) => limb.color_at(pixel.position_2d(), light),
  )
}

// What the wood casts on the leaves in front of it: red is its shadow, and green a held twig's
// gleam.
pub fn draw_shadows(edit pass: RenderPass, all: gpu.Buffer<Limb>) {
  pass.draw_quads(
    all,
    :max,
    limb => limb.quad(),
    (pixel, limb) => limb.shadow_at(pixel.position_2d()),
  )
}

fn Limb.quad(self) -> Quad { Quad.stroke(@from, @to, @from_radius + shadow_blur) }

// The radius here, and how far a point is from the limb's core.
fn Limb.section(self, at: Vec2) -> (F32, F32) {
  along = along_segment(at, @from, @to)
  (mix(@from_radius, @to_radius, along), (at - @from.mix(@to, along)).length())
}

// Where a point is across the limb, from -1 on one side to 1 on the other.
fn Limb.across(self, at: Vec2) -> F32 {
  (at - @from).cross((@to - @from).normalize_or_zero()) / @section(at).0
}

// Wood is seen against the light, so it's dark but for a bright rim, unless it's held.
fn Limb.color_at(self, at: Vec2, light: Light) -> Rgba {
  (radius, off_core) = @section(at)
  across = @across(at)
  grain = noise(at * 0.5 + direction(1) * (across * 3))
  lit = if @is_held {
    lit_wood * (roundness(across) * (0.6 + grain * 0.8))
  } else {
    @color * light.behind(at) * (0.3 + grain * 0.5 + min(across.powi(4), 1) * 1.6)
  }

  lit.with_alpha(light.coverage(radius - off_core))
}

// How bright a rod is, from one side to the other, when it's lit from the first.
fn roundness(across: F32) -> F32 {
  outward = vec2(across, sqrt(max(1 - across * across, 0)))
  0.07 + max(outward.dot(vec2(-0.6, 0.8)), 0).powi(3)
}

fn Limb.shadow_at(self, at: Vec2) -> Rgba {
  (radius, off_core) = @section(at)
  shadow = smoothstep(shadow_blur, -shadow_blur, off_core - radius) * min(radius, 1)
  gleam = smoothstep(gleam_blur, -gleam_blur, off_core - radius) * (0.35 + roundness(@across(at)))
  rgb(shadow, if @is_held { gleam } else { 0 }, 0).opaque()
}
