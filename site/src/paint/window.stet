// A room is drawn as a rose window. It lies behind its leaves, which trim it to shape.
import gpu
import graphics { RenderPass }
import math { tau }
import shading { Rgb, Rgba, Vec2, floor, fract, random, rgb, sin, smoothstep, vec2 }
import ../town/town { Town }
import ./glass
import ./light { Light }
import ./shapes { distance_to_whole_number, random_in_cell }

const ring_width: F32 = 1.55
const lead_radius: F32 = 0.09

// A new window spreads from its middle at this speed.
const opening_speed: F32 = 4

// Each room has a main color, and one for its heart and the odd pane.
const palettes: [(Rgb, Rgb); 6] = [
  (rgb(0.01, 0.85, 0.42), rgb(1.7, 0.85, 0.03)),
  (rgb(0.005, 0.5, 0.62), rgb(0.9, 1.3, 0.6)),
  (rgb(1.5, 0.5, 0.01), rgb(1.1, 0.03, 0.02)),
  (rgb(0.08, 1.0, 0.3), rgb(1.2, 0.04, 0.14)),
  (rgb(1.1, 0.95, 0.02), rgb(0.01, 0.95, 1.15)),
  (rgb(0.01, 0.25, 0.85), rgb(0.1, 1.2, 0.6)),
]

// One triangle of a window, from its center to a piece of its edge.
data Shard { corners: [Vec2; 3], seed: Int, age: F32, main: Rgb, accent: Rgb }

fn shards(town: Town) -> List<Shard> {
  var all = List<Shard>()
  for room in town.rooms.all {
    (points, center) = (room.outline(town.canopy), room.center(town.canopy))
    seed = room.walls.sum(wall => wall.leaf * 7 + wall.from)
    (main, accent) = palettes[seed % palettes.size]
    for k, point in points {
      corners = [center, point, points[(k + 1) % points.size]]
      all.push(Shard { corners, seed, age: room.age, main, accent })
    }
  }

  all
}

pub fn draw(edit pass: RenderPass, town: Town, light: Light) {
  all = gpu.Buffer.of(shards(town))
  pass.draw(
    :triangles,
    3,
    all.size,
    :alpha,
    (number, id) => {
      at = (try all.items().get(id)).corners[number % 3]
      (light.view.project(at), at)
    },
    (_, at, id) => (try all.items().get(id)).color_at(at, light),
  )
}

fn Shard.color_at(self, at: Vec2, light: Light) -> Rgba {
  offset = at - @corners[0]
  (cell, to_lead) = @tracery(offset)
  pane = glass.leaded(glass.pane(@tint(cell), to_lead, offset), to_lead - lead_radius, 1, light)

  opened = @age * opening_speed - offset.length()
  flash = rgb(2, 2, 1.4) * smoothstep(3, 0, opened)
  (pane * glass.backlight(at, 1.5, light) + flash).with_alpha(smoothstep(0, 0.6, opened))
}

// Which pane a point is in, as its spoke and its ring, and how far it is from that pane's edge.
// Each ring has more panes than the last, and scalloped edges make them look like petals.
fn Shard.tracery(self, offset: Vec2) -> (Vec2, F32) {
  turn = fract(offset.y.atan2(offset.x + 1e-6) / tau + random(@seed))
  petals = 5 + floor(random(@seed +% 1) * 3)
  scallop = sin(turn * petals * tau / 2).abs() * 0.35 * smoothstep(0.8, 1.6, offset.length())
  ring = offset.length() / ring_width + 0.55 - scallop
  if ring < 1 { return (Vec2.zero(), (1 - ring) * ring_width) }

  spokes = petals * floor(ring)
  to_spoke = distance_to_whole_number(turn * spokes) * offset.length() * tau / spokes
  (vec2(turn * spokes, ring), min(to_spoke, distance_to_whole_number(ring) * ring_width))
}

fn Shard.tint(self, cell: Vec2) -> Rgb {
  chance = random_in_cell(cell, @seed)
  if cell.y < 1 or chance > 0.88 { return @accent }
  @main.mix(@accent, chance * chance * 0.15) * (0.35 + fract(chance * 9) * 0.85)
}
