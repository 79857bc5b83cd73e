// A leaf's blade, with the light coming through it.
import shading { Rgb, Rgba, Vec2, fract, noise, random, rgb, smoothstep, sqrt, vec2 }
import ../canopy/outline { half_width }
import ./glass
import ./light { Light }
import ./shapes { distance_to_whole_number, random_in_cell }

const vein_spacing: F32 = 2.9
const old_green = rgb(0.035, 0.26, 0.03)
const young_green = rgb(0.24, 0.55, 0.03)
const trail_gold = rgb(1.5, 1.05, 0.22)

// `size` is half of the leaf's length and width, and `glaze` is the share of it that's glass.
pub data Blade { id: Int, center: Vec2, size: Vec2, glaze: F32 }

// `on_leaf` is the pixel's place in the leaf's outline, `shade` is the wood's shadow there, and
// `trail` is the foragers' scent.
pub fn Blade.color_at(
  self,
  on_leaf: Vec2,
  at: Vec2,
  shade: F32,
  trail: F32,
  light: Light,
) -> Rgba? {
  inside = @distance_inside(on_leaf)
  if inside < -light.pixel { return none }

  (glass_color, glazed) = @pane(on_leaf, inside, light)
  color = @tissue(on_leaf, inside, light).mix(glass_color, glazed)
  lit = color * glass.backlight(at, glazed * 0.4, light) * (1 - shade * 0.6)
  lit.mix(trail_gold, smoothstep(0.1, 0.95, trail) * 0.7).with_alpha(light.coverage(inside))
}

fn Blade.distance_inside(self, on_leaf: Vec2) -> F32 {
  slope = (half_width(on_leaf.x + 0.02) - half_width(on_leaf.x - 0.02)) * 25 * @size.y / @size.x
  from_side = (half_width(on_leaf.x) - on_leaf.y.abs()) * @size.y / sqrt(1 + slope * slope)
  min(from_side, (1 - on_leaf.x.abs()) * @size.x)
}

// This is a whole number along each side vein. They sweep toward the tip, and alternate.
fn Blade.rib(self, on_leaf: Vec2) -> F32 {
  out = on_leaf.y.abs() * @size.y
  stagger: F32 = if on_leaf.y > 0 { 0.45 } else { 0 }
  (on_leaf.x * @size.x - out * (0.55 + out * 0.07)) / vein_spacing + stagger
}

fn Blade.tissue(self, on_leaf: Vec2, inside: F32, light: Light) -> Rgb {
  at = on_leaf * @size + vec2(F32(@id) * 17, 0)
  to_rib = distance_to_whole_number(@rib(on_leaf)) * vein_spacing * 0.75
  to_midrib = on_leaf.y.abs() * @size.y
  veins = max(
    light.coverage(0.15 - on_leaf.x * 0.1 - to_midrib),
    light.coverage(0.06 - to_midrib * 0.008 - to_rib) * 0.6,
  )

  // The blade is thickest beside its veins, and a fine net runs between them.
  net = smoothstep(0.07, 0, (noise(at * 1.5) - 0.5).abs())
  thinness = 0.66 + smoothstep(0, 1.1, min(to_rib, to_midrib)) * 0.26 + net * 0.12
  age = random(@id) * 0.7 + noise(at * 0.2) * 0.3 + on_leaf.y.sign() * 0.06
  green = old_green.mix(young_green, age) * (thinness * (0.62 + smoothstep(0, 1.6, inside) * 0.38))
  green.mix(rgb(0.55, 0.7, 0.1), max(veins, smoothstep(0.2, 0.05, inside) * 0.6))
}

// The veins become leading, and the leaf turns to glass a pane at a time. This gives the pane's
// color, and how far it has turned.
fn Blade.pane(self, on_leaf: Vec2, inside: F32, light: Light) -> (Rgb, F32) {
  (rib, side) = (@rib(on_leaf), on_leaf.y.sign())
  to_midrib = on_leaf.y.abs() * @size.y

  // A slanting bar cuts each strip between two veins into an inner pane and an outer one.
  strip = random_in_cell(vec2(rib, side), @id)
  past_bar =
    to_midrib - (0.3 + strip * 0.35) * @size.y - (fract(rib) - 0.5) * (fract(strip * 7) - 0.3) * 1.6
  chance = random_in_cell(vec2(rib, side * 3 + past_bar.sign()), @id +% 99)

  to_bars = min(distance_to_whole_number(rib) * vein_spacing * 0.7, past_bar.abs()) - 0.07
  to_lead = min(to_bars, min(to_midrib - 0.12, inside - 0.26))
  hue = random(@id +% 7) * 0.55 + fract(chance * 17) * 0.45
  color = glass_green(hue) * (0.7 + fract(chance * 51) * 0.55)
  turned = smoothstep(0, 0.08, @glaze * 1.08 - chance)
  (glass.pane(color, to_lead, on_leaf * @size + vec2(chance * 40, 0), light), turned)
}

// Runs from a deep sea green, through emerald and lime, to gold.
fn glass_green(hue: F32) -> Rgb {
  rgb(0.005, 0.32, 0.2)
    .mix(rgb(0.03, 0.6, 0.08), smoothstep(0.1, 0.4, hue))
    .mix(rgb(0.36, 0.9, 0.04), smoothstep(0.4, 0.72, hue))
    .mix(rgb(1.1, 1.05, 0.06), smoothstep(0.72, 0.98, hue))
}
