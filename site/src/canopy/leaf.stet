// A leaf is a stiff body with a soft edge. A pull on the edge stretches it, and the stretched edge
// drags the body after it.
import math { tau }
import shading { Vec2, direction, vec2 }
import ../units { tick }
import ./outline { Peg, dot_count, peg_count }

// In each step, a stretched peg springs back by `recoil`, and draws its neighbors along by `drape`.
const recoil: F32 = 0.05
const drape: F32 = 0.3
const edge_stiffness: F32 = 0.9
const air_drag: F32 = 2.6

// A place on a leaf, however that's turned or stretched. It lies in a disc of radius 1, whose
// circumference is the leaf's edge.
pub type Spot = Vec2

// `size` is half of the leaf's length and width, and a bud's is less than its `full_size`. `give`
// is how far each peg has been pulled from where it would rest, and `rim` is where that leaves it.
pub type Leaf {
  pub readonly size: Vec2,
  pub readonly full_size: Vec2,
  pub readonly center: Vec2,
  pub readonly angle: F32,
  pub readonly facing: Vec2,
  pub readonly give: List<Vec2>,
  pub readonly rim: List<Vec2>,
  velocity: Vec2 = Vec2.zero(),
  spin: F32 = 0,
}

pub fn Leaf.new(center: Vec2, angle: F32, size: Vec2) -> Leaf {
  facing = direction(angle)
  rim = outline.pegs.map(peg => center + (peg * size).rotate(facing))
  Leaf {
    size,
    full_size: size,
    center,
    angle,
    facing,
    rim,
    give: List.filled(peg_count, Vec2.zero()),
  }
}

// A point on the midrib, from -1 at the base to 1 at the tip.
pub fn Leaf.midrib(self, x: F32) -> Vec2 { @center + @facing * (x * @size.x) }

// ## Growing

// How large it is, as a share of its full length.
pub fn Leaf.growth(self) -> F32 { @size.x / @full_size.x }

// A leaf that has fallen leaves only a point at the end of its stalk.
pub fn Leaf.is_gone(self) -> Bool { @size.x == 0 }

// Changes its size, and keeps its base where it is. Nothing holds the edge of such a leaf.
pub fn Leaf.grow_to(edit self, growth: F32) {
  size = @full_size * growth
  resized = Leaf(@midrib(-1) + @facing * size.x, @angle, size)
  self = Leaf { ..resized, full_size: @full_size, velocity: @velocity, spin: @spin }
}

// Where its center would be if it were fully grown.
pub fn Leaf.grown_center(self) -> Vec2 { @midrib(-1) + @facing * @full_size.x }

// ## Moving

// Applies a force at a point for one step.
pub fn Leaf.push(edit self, at: Vec2, force: Vec2) {
  @velocity += force * tick
  @twist((at - @center).cross(force))
}

pub fn Leaf.twist(edit self, torque: F32) {
  @spin += torque * tick * 4 / @full_size.length_squared()
}

// Moves one peg at once. The rest of the leaf follows over the next steps.
pub fn Leaf.tug(edit self, peg: Peg, offset: Vec2) {
  @give[peg] += offset
  @rim[peg] += offset
}

pub fn Leaf.step(edit self) {
  @follow_edge()
  @velocity *= 1 - air_drag * tick
  @spin *= 1 - air_drag * tick
  @center += @velocity * tick
  @angle += @spin * tick
  @facing = direction(@angle)
  @relax_edge()
}

fn Leaf.follow_edge(edit self) {
  var force = Vec2.zero(), torque: F32 = 0
  for peg, give in @give {
    force += give
    torque += (@rim[peg] - @center).cross(give)
  }

  @push(@center, force * edge_stiffness)
  @twist(torque * edge_stiffness)
}

fn Leaf.relax_edge(edit self) {
  first = @give[0]
  var before = @give[peg_count - 1]
  for peg in 0..peg_count {
    here = @give[peg]
    after = if peg + 1 < peg_count { @give[peg + 1] } else { first }
    @give[peg] = here * (1 - recoil - 2 * drape) + (before + after) * drape
    @rim[peg] = @center + (outline.pegs[peg] * @size).rotate(@facing) + @give[peg]
    before = here
  }
}

// ## Places on it

pub fn spot_of(peg: Peg) -> Spot { direction(F32(peg) * tau / F32(peg_count)) }

pub fn spot_of_dot(dot: F32) -> Spot { direction(dot * tau / F32(dot_count)) }

// Where a dot of the drawn edge is in the canopy.
pub fn Leaf.dot(self, dot: Int) -> Vec2 {
  @center.mix(outline.under_dot(@rim, dot), outline.swell[dot % dot_count])
}

// Where a spot is in the canopy.
pub fn Leaf.place(self, spot: Spot) -> Vec2 { within(@rim, @center, spot) }

// Where a spot is in the outline that all leaves share.
pub fn on_outline(spot: Spot) -> Vec2 { within(outline.pegs, Vec2.zero(), spot) }

fn within(rim: [Vec2], center: Vec2, spot: Spot) -> Vec2 {
  around = spot.y.atan2(spot.x) * F32(peg_count) / tau
  peg = outline.step_from(0, around.floor().to_int_clamped(-peg_count, peg_count))
  edge = rim[peg].mix(rim[outline.step_from(peg, 1)], around - around.floor())
  center.mix(edge, spot.length())
}

// The spot that's at a place in the canopy, or none if that's off the leaf.
pub fn Leaf.spot_at(self, at: Vec2) -> Spot? {
  if @is_gone() { return none }
  offset = at - @center
  for peg in 0..peg_count {
    (from, to) = (@rim[peg] - @center, @rim[outline.step_from(peg, 1)] - @center)
    (a, b) = (offset.cross(to) / from.cross(to), from.cross(offset) / from.cross(to))
    if a >= 0 and b >= 0 and a + b <= 1 {
      return direction((F32(peg) + b / max(a + b, 1e-6)) * tau / F32(peg_count)) * (a + b)
    }
  }

  none
}

pub fn Leaf.nearest_peg(self, to: Vec2) -> Peg {
  var nearest: Peg = 0
  for peg in 1..peg_count {
    if (@rim[peg] - to).length_squared() < (@rim[nearest] - to).length_squared() { nearest = peg }
  }

  nearest
}

// How far apart two leaves are, at their nearest pegs.
pub fn Leaf.gap_to(self, other: Leaf) -> F32 {
  var least = F32.infinity()
  for at in @rim {
    least = min(least, (other.rim[other.nearest_peg(at)] - at).length())
  }

  least
}

// ## Crowding

// Where two leaves press on each other, and how far the first has to move to be clear.
pub data Press { at: Vec2, clear_by: Vec2 }

// The place where two leaves overlap most, counting `margin` of the air between them as overlap.
pub fn Leaf.press_on(self, other: Leaf, margin: F32) -> Press? {
  reach = @size.x + other.size.x + margin
  if (@center - other.center).length_squared() > reach * reach { return none }

  var deepest: F32 = 0, press: Press? = none
  for (x, radius) in outline.discs {
    here = @midrib(x)
    for (other_x, other_radius) in outline.discs {
      apart = here - other.midrib(other_x)
      depth = radius * @size.y + other_radius * other.size.y + margin - apart.length()
      if depth <= deepest { continue }
      deepest = depth
      press = Press { at: here - apart / 2, clear_by: apart.normalize_or_zero() * depth }
    }
  }

  press
}
