// Draws each leaf as a fan of triangles from its center to its pegs, so that its veins stretch
// along with its edge.
import gpu
import graphics { RenderPass, Texture }
import shading { Vec2, Vec4, vec2 }
import ../canopy/outline { peg_count }
import ../town/town { Town }
import ../town/trails { scent_at }
import ./blade { Blade }
import ./light { Light }

// The fan is a little larger than the leaf, whose smooth edge is cut out of it by the shader.
const overhang: F32 = 1.1

data Corner { at: Vec2, on_leaf: Vec2 }

pub fn draw(edit pass: RenderPass, town: Town, shadows: Texture, light: Light) {
  leaves = town.canopy.leaves
  blades = gpu.Buffer.of(List.filled_by(leaves.size, id => {
    Blade { id, center: leaves[id].center, size: leaves[id].size, glaze: town.rooms.glaze[id] }
  }))

  rims = gpu.Buffer.of(leaves.flat_map(leaf => leaf.rim))
  scent = gpu.Buffer.of(town.trails.scent)
  pass.draw(
    :triangles,
    peg_count * 3,
    leaves.size,
    :alpha,
    (number, id) => {
      corner = try fan_corner(number, try blades.items().get(id), rims.items())
      (light.view.project(corner.at), corner)
    },
    (_, corner, id) => {
      cast = shadows.sample((corner.at - light.view.top_left) / light.view.size)
      trail = scent_at(scent.items(), id, corner.on_leaf)
      (try blades.items().get(id)).color_at(corner.on_leaf, corner.at, cast.r, cast.g, trail, light)
    },
  )
}

fn fan_corner(number: Size, blade: Blade, rims: [Vec2]) -> Corner? {
  if number % 3 == 2 { return Corner { at: blade.center, on_leaf: Vec2.zero() } }
  peg = (number / 3 + number % 3) % peg_count
  edge = try rims.get(blade.id *% peg_count +% peg)
  Corner { at: blade.center.mix(edge, overhang), on_leaf: outline.pegs[peg] * overhang }
}
