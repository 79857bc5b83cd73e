// Draws each leaf as a fan of triangles from its center to its pegs, so that its veins stretch
// along with its edge.
import gpu
import graphics { RenderPass, Texture }
import shading { Vec2, Vec4, smoothstep, vec2 }
import ../canopy/outline { peg_count }
import ../rules/gap { LeafId }
import ../rules/life { Life }
import ../town/town { Town }
import ../town/trails { scent_at }
import ./blade { Blade }
import ./light { Light }

// The fan is a little larger than the leaf, whose smooth edge is cut out of it by the shader.
const overhang: F32 = 1.1

data Corner { at: Vec2, on_leaf: Vec2 }

pub fn draw(edit pass: RenderPass, town: Town, shadows: Texture, light: Light) {
  leaves = town.canopy.leaves
  blades = gpu.Buffer.of(town.all_leaves().map(id => blade_of(town, id)))
  rims = gpu.Buffer.of(leaves.flat_map(leaf => leaf.rim))
  scent = gpu.Buffer.of(town.trails.scent)
  pass.draw(
    :triangles,
    peg_count * 3,
    leaves.size,
    :alpha,
    (number, id) => {
      corner = try fan_corner(number, try blades.items().get(id), rims.items())
      (light.view.project(corner.at), corner)
    },
    (_, corner, id) => {
      cast = shadows.sample((corner.at - light.view.top_left) / light.view.size)
      trail = scent_at(scent.items(), id, corner.on_leaf)
      (try blades.items().get(id)).color_at(corner.on_leaf, corner.at, cast.r, cast.g, trail, light)
    },
  )
}

fn blade_of(town: Town, id: LeafId) -> Blade {
  leaf = town.canopy.leaves[id]
  green = Blade { id, center: leaf.center, size: leaf.full_size, glaze: town.rooms.glaze[id] }
  look_of(green, town.ledger.lives.all[id])
}

// A leaf dulls in its last second or so of turning, so that it doesn't wither with a jolt.
pub fn look_of(green: Blade, life: Life) -> Blade {
  ripeness = life.ripeness()
  Blade {
    ..green,
    growth: life.growth(),
    ripeness,
    gilding: if life.phase == :turning { smoothstep(0.5, 0.2, ripeness) } else { 0 },
    dullness: smoothstep(0.95, 1, ripeness),
  }
}

fn fan_corner(number: Size, blade: Blade, rims: [Vec2]) -> Corner? {
  if number % 3 == 2 { return Corner { at: blade.center, on_leaf: Vec2.zero() } }
  peg = (number / 3 + number % 3) % peg_count
  edge = try rims.get(blade.id *% peg_count +% peg)
  Corner { at: blade.center.mix(edge, overhang), on_leaf: outline.pegs[peg] * overhang }
}
