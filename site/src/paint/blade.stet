// A leaf's blade, with the light coming through it.
import shading { Rgb, Rgba, Vec2, noise, random, rgb, smoothstep, sqrt, vec2 }
import ../canopy/outline { half_width }
import ./light { Light }
import ./shapes { distance_to_whole_number }

const vein_spacing: F32 = 2.9
const old_green = rgb(0.035, 0.26, 0.03)
const young_green = rgb(0.24, 0.55, 0.03)

// `size` is half of the leaf's length and width.
pub data Blade { id: Int, center: Vec2, size: Vec2 }

// `on_leaf` is the pixel's place in the leaf's outline, and `shade` is the wood's shadow there.
pub fn Blade.color_at(self, on_leaf: Vec2, at: Vec2, shade: F32, light: Light) -> Rgba? {
  inside = @distance_inside(on_leaf)
  if inside < -light.pixel { return none }

  lit = @tissue(on_leaf, inside, light) * light.behind(at) * (1 - shade * 0.6)
  lit.with_alpha(light.coverage(inside))
}

fn Blade.distance_inside(self, on_leaf: Vec2) -> F32 {
  slope = (half_width(on_leaf.x + 0.02) - half_width(on_leaf.x - 0.02)) * 25 * @size.y / @size.x
  from_side = (half_width(on_leaf.x) - on_leaf.y.abs()) * @size.y / sqrt(1 + slope * slope)
  min(from_side, (1 - on_leaf.x.abs()) * @size.x)
}

// This is a whole number along each side vein. They sweep toward the tip, and alternate.
fn Blade.rib(self, on_leaf: Vec2) -> F32 {
  out = on_leaf.y.abs() * @size.y
  stagger: F32 = if on_leaf.y > 0 { 0.45 } else { 0 }
  (on_leaf.x * @size.x - out * (0.55 + out * 0.07)) / vein_spacing + stagger
}

fn Blade.tissue(self, on_leaf: Vec2, inside: F32, light: Light) -> Rgb {
  at = on_leaf * @size + vec2(F32(@id) * 17, 0)
  to_rib = distance_to_whole_number(@rib(on_leaf)) * vein_spacing * 0.75
  to_midrib = on_leaf.y.abs() * @size.y
  veins = max(
    light.coverage(0.15 - on_leaf.x * 0.1 - to_midrib),
    light.coverage(0.06 - to_midrib * 0.008 - to_rib) * 0.6,
  )

  // The blade is thickest beside its veins, and a fine net runs between them.
  net = smoothstep(0.07, 0, (noise(at * 1.5) - 0.5).abs())
  thinness = 0.66 + smoothstep(0, 1.1, min(to_rib, to_midrib)) * 0.26 + net * 0.12
  age = random(@id) * 0.7 + noise(at * 0.2) * 0.3 + on_leaf.y.sign() * 0.06
  green = old_green.mix(young_green, age) * (thinness * (0.62 + smoothstep(0, 1.6, inside) * 0.38))
  green.mix(rgb(0.55, 0.7, 0.1), max(veins, smoothstep(0.2, 0.05, inside) * 0.6))
}
