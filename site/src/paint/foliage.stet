// Draws each leaf as a fan of triangles from its center to its pegs, so that its veins stretch
// along with its edge.
import gpu
import graphics { RenderPass, Texture }
import shading { Vec2, Vec4, cos, smoothstep, vec2 }
import ../canopy/outline { peg_count }
import ../canopy/windfall { Windfall }
import ../rules/gap { LeafId }
import ../rules/life { Life }
import ../town/town { Town }
import ../town/trails { scent_at }
import ./blade { Blade }
import ./light { Light }

// The fan is a little larger than the leaf, whose smooth edge is cut out of it by the shader.
const overhang: F32 = 1.1

data Corner { at: Vec2, on_leaf: Vec2 }

pub fn draw(edit pass: RenderPass, town: Town, shadows: Texture, light: Light) {
  blades = town.all_leaves().map(id => blade_of(town, id))
  rims = town.canopy.leaves.flat_map(leaf => leaf.rim)
  draw_blades(edit pass, blades, rims, town.trails.scent, shadows, light)
}

// Fallen leaves have no trails.
pub fn draw_windfalls(
  edit pass: RenderPass,
  windfalls: [Windfall],
  shadows: Texture,
  light: Light,
) {
  rims = windfalls.flat_map(its => its.leaf.rim.map(peg => its.carry(peg)))
  draw_blades(edit pass, windfalls.map(blade_in_flight), rims, [], shadows, light)
}

fn draw_blades(
  edit pass: RenderPass,
  all: [Blade],
  pegs: [Vec2],
  trails: [F32],
  shadows: Texture,
  light: Light,
) {
  (blades, rims, scent) = (gpu.Buffer.of(all), gpu.Buffer.of(pegs), gpu.Buffer.of(trails))
  pass.draw(
    :triangles,
    peg_count * 3,
    all.size,
    :alpha,
    (number, id) => {
      corner = try fan_corner(number, id, try blades.items().get(id), rims.items())
      (light.view.project(corner.at), corner)
    },
    (_, corner, id) => {
      blade = try blades.items().get(id)
      uv = (corner.at - light.view.top_left) / light.view.size
      cast = shadows.sample(uv) * (1 - blade.freedom)
      trail = scent_at(scent.items(), id, corner.on_leaf)
      blade.color_at(corner.on_leaf, corner.at, cast.r, cast.g, trail, light)
    },
  )
}

fn blade_of(town: Town, id: LeafId) -> Blade {
  leaf = town.canopy.leaves[id]
  green = Blade { id, center: leaf.center, size: leaf.full_size, glaze: town.rooms.glaze[id] }
  look_of(green, town.ledger.lives.all[id])
}

// A leaf dulls in its last second or so of turning, so that it doesn't wither with a jolt.
pub fn look_of(green: Blade, life: Life) -> Blade {
  ripeness = life.ripeness()
  Blade {
    ..green,
    growth: life.growth(),
    ripeness,
    gilding: if life.phase is :turning | :withered { smoothstep(0.5, 0.2, ripeness) } else { 0 },
    dullness: smoothstep(0.95, 1, ripeness),
  }
}

// A stripped leaf keeps its colors. Any other is as dull as ever when it lets go, and then flashes
// copper and gold each time that it rolls to face the light.
fn blade_in_flight(windfall: Windfall) -> Blade {
  (leaf, flash) = (windfall.leaf, cos(windfall.roll()).powi(2) * windfall.freedom())
  green = Blade {
    id: windfall.id,
    center: windfall.carry(leaf.center),
    size: leaf.size,
    glaze: windfall.glaze,
    freedom: smoothstep(0, 0.5, windfall.seconds),
  }

  if windfall.life.is_stripped() { return look_of(green, windfall.life) }
  Blade {
    ..green,
    ripeness: 1 - flash * flash * 0.42,
    dullness: (1 - windfall.freedom()).powi(2) * 0.6 + (1 - flash).powi(2) * 0.4,
  }
}

fn fan_corner(number: Size, index: Int, blade: Blade, rims: [Vec2]) -> Corner? {
  if number % 3 == 2 { return Corner { at: blade.center, on_leaf: Vec2.zero() } }
  peg = (number / 3 + number % 3) % peg_count
  edge = try rims.get(index *% peg_count +% peg)
  Corner { at: blade.center.mix(edge, overhang), on_leaf: outline.pegs[peg] * overhang }
}
