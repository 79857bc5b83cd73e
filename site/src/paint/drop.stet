// A drop of honeydew, which gathers the light behind it like a lens.
import gpu
import graphics { RenderPass }
import shading { Quad, Rgba, Vec2, exp, fract, rgb, smoothstep, vec2 }
import ../town/town { Town }
import ./light { Light }

const halo_width: F32 = 3.2
const gold = rgb(2.6, 1.15, 0.06)

data Bead { at: Vec2, radius: F32, is_dabbed: Bool }

pub fn draw(edit pass: RenderPass, town: Town, light: Light) {
  pass.draw_quads(
    gpu.Buffer.of(beads(town)),
    :alpha,
    bead => bead.quad(),
    (pixel, bead) => bead.color_at(pixel.position_2d(), light),
  )
}

fn beads(town: Town) -> List<Bead> {
  town.honeydew.drops.map(drop => {
    Bead { at: town.canopy.locate(drop.place), radius: drop.radius, is_dabbed: drop.is_dabbed }
  })
}

fn Bead.quad(self) -> Quad { Quad.square(@at, @radius + halo_width) }

fn Bead.color_at(self, at: Vec2, light: Light) -> Rgba {
  outside = (at - @at).length() - @radius
  offset = (at - @at) / max(@radius, 0.01)
  focus = exp((offset - vec2(0.2, 0.3)).length_squared() * -2.6)
  glint = smoothstep(0.2, 0.1, (offset + vec2(0.36, 0.42)).length())
  body = rgb(0.3, 0.07, 0.003).mix(gold, focus) + rgb(3, 3, 2.6) * glint

  // The viewer's drops send out rings of scent.
  spread = fract(light.time * 0.5)
  ring = if @is_dabbed {
    smoothstep(0.22, 0, (outside - spread * 3).abs()) * (1 - spread)
  } else {
    0
  }

  halo = (smoothstep(2, 0, outside).powi(2) * 0.3 + ring * 0.6) * min(@radius, 1)
  gold.with_alpha(halo).mix(body.opaque(), light.coverage(-outside))
}
