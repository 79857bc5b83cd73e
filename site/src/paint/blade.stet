// A leaf's blade, with the light coming through it.
import shading { Rgb, Rgba, Vec2, fract, mix, noise, random, rgb, sin, smoothstep, sqrt, vec2 }
import ../canopy/outline { half_width }
import ../town/rooms { glaze_per_street }
import ./glass
import ./light { Light }
import ./shapes { distance_to_whole_number, random_in_cell }

const vein_spacing: F32 = 2.9
const old_green = rgb(0.035, 0.26, 0.03)
const young_green = rgb(0.24, 0.55, 0.03)
const trail_gold = rgb(2.4, 1.4, 0.16)
const twig_light = rgb(2.3, 0.62, 0.14)
const pale_green = rgb(0.52, 1, 0.36)
const rim_gold = rgb(2.2, 1.25, 0.1)
const speck_spacing: F32 = 0.5

// A leaf's first street is just enough to turn its veins to lead.
const leaded_glaze = glaze_per_street

// `size` is half of the grown leaf's length and width. The rest run from 0 to 1. `glaze` is the
// share of it that's glass, and `ripeness` takes it through gold to russet. `gilding` is the bright
// rim and midrib that a leaf has from the moment it turns. A falling leaf gains the
// `freedom` to leave the wood's shadows behind.
pub data Blade {
  id: Int,
  center: Vec2,
  size: Vec2,
  glaze: F32,
  growth: F32 = 1,
  ripeness: F32 = 0,
  gilding: F32 = 0,
  dullness: F32 = 0,
  freedom: F32 = 0,
}

// `on_leaf` is the pixel's place in the leaf's outline, `shade` is the wood's shadow there,
// `gleam` is the light of a held twig behind it, and `trail` is the foragers' scent.
pub fn Blade.color_at(
  self,
  on_leaf: Vec2,
  at: Vec2,
  shade: F32,
  gleam: F32,
  trail: F32,
  light: Light,
) -> Rgba? {
  inside = @distance_inside(on_leaf)
  if inside * @growth < -light.pixel { return none }

  pane = @pane(on_leaf, inside)
  unleaded = @tissue(on_leaf, inside, light).mix(pane.color, pane.turned)
  color = glass.leaded(
    unleaded,
    pane.inside,
    smoothstep(0, leaded_glaze, @glaze) * (0.72 + pane.turned * 0.2),
    light,
  )
  lit = color * glass.backlight(at, @glow(pane), light) * (1 - shade * 0.5)

  // A held twig keeps its own color, but only shines through as far as the pane or its lead allows.
  shining = lit + twig_light * (gleam * min(color.g, 0.1 + color.g * 0.5))
  rimmed = shining.mix(rim_gold, @gilding * light.coverage(@depth_in_gilding(on_leaf, inside)))
  scent = trail * (1 - @dullness)
  (rimmed + trail_gold * (scent * scent * 0.12)).mix(trail_gold, @gold_dust(on_leaf, scent, light))
    .with_alpha(light.coverage(inside * @growth))
}

// By night, glass glows, and so does all of a turning leaf. A withered one or a bud only glimmers.
fn Blade.glow(self, pane: Pane) -> F32 {
  own = max(pane.turned * 0.55, smoothstep(0, 0.3, @ripeness) * 0.42)
  mix(own, 0.3, max(@dullness, @pallor()))
}

// Seams can hide most of a rim, so the midrib is gilded too.
fn Blade.depth_in_gilding(self, on_leaf: Vec2, inside: F32) -> F32 {
  max(0.6 - inside, 0.3 - on_leaf.x * 0.12 - on_leaf.y.abs() * @size.y)
}

fn Blade.pallor(self) -> F32 { smoothstep(1, 0.6, @growth) }

// The color that a green has at this time in the leaf's life. Each patch has a `lag` from 0 to 1,
// which holds it back and varies its shade, but halfway through turning they're all gold.
fn Blade.in_season(self, green: Rgb, lag: F32) -> Rgb {
  shade = distance_to_whole_number(lag * 2.5) * 2
  gold = rgb(1.1, 0.54, 0.012).mix(rgb(1.3, 0.85, 0.05), shade)
  russet = rgb(0.26, 0.04, 0.012).mix(rgb(0.5, 0.14, 0.015), shade)
  brown = rgb(0.085, 0.048, 0.028).mix(rgb(0.15, 0.085, 0.04), shade)
  green
    .mix(pale_green, @pallor())
    .mix(gold, smoothstep(0, 0.2, @ripeness - lag * 0.26))
    .mix(russet, smoothstep(0.52, 0.72, @ripeness - lag * 0.22))
    .mix(brown, @dullness)
}

// A trail is a scatter of twinkling specks, which lie thicker where the scent is strong.
fn Blade.gold_dust(self, on_leaf: Vec2, trail: F32, light: Light) -> F32 {
  at = on_leaf * @size / speck_spacing
  chance = random_in_cell(at, @id)
  center = vec2(0.3, 0.3) + vec2(fract(chance * 23), fract(chance * 71)) * 0.4
  inside = (0.26 - (at.map(fract) - center).length()) * speck_spacing
  twinkle = 0.75 + sin(light.time * 3 + chance * 200) * 0.25
  light.coverage(inside) * smoothstep(0, 0.2, trail * 1.3 - 0.1 - chance) * twinkle
}

fn Blade.distance_inside(self, on_leaf: Vec2) -> F32 {
  slope = (half_width(on_leaf.x + 0.02) - half_width(on_leaf.x - 0.02)) * 25 * @size.y / @size.x
  from_side = (half_width(on_leaf.x) - on_leaf.y.abs()) * @size.y / sqrt(1 + slope * slope)
  min(from_side, (1 - on_leaf.x.abs()) * @size.x)
}

// This is a whole number along each side vein. They sweep toward the tip, and alternate.
fn Blade.rib(self, on_leaf: Vec2) -> F32 {
  out = on_leaf.y.abs() * @size.y
  stagger: F32 = if on_leaf.y > 0 { 0.45 } else { 0 }
  (on_leaf.x * @size.x - out * (0.55 + out * 0.07)) / vein_spacing + stagger
}

fn Blade.tissue(self, on_leaf: Vec2, inside: F32, light: Light) -> Rgb {
  at = on_leaf * @size + vec2(F32(@id) * 17, 0)
  to_rib = distance_to_whole_number(@rib(on_leaf)) * vein_spacing * 0.75
  to_midrib = on_leaf.y.abs() * @size.y
  veins = max(
    light.coverage(0.15 - on_leaf.x * 0.1 - to_midrib),
    light.coverage(0.06 - to_midrib * 0.008 - to_rib) * 0.6,
  )

  // The blade is thickest beside its veins, and a fine net runs between them.
  net = smoothstep(0.07, 0, (noise(at * 1.5) - 0.5).abs())
  thinness = 0.66 + smoothstep(0, 1.1, min(to_rib, to_midrib)) * 0.26 + net * 0.12
  age = random(@id) * 0.7 + noise(at * 0.2) * 0.3 + on_leaf.y.sign() * 0.06
  ground = @in_season(old_green.mix(young_green, age), noise(at * 0.12))
  green = ground * (thinness * (0.62 + smoothstep(0, 1.6, inside) * 0.38))

  // The veins lose their color as they turn to lead.
  boldness = max(veins, smoothstep(0.2, 0.05, inside) * 0.6) * smoothstep(leaded_glaze, 0, @glaze)
  vein = @in_season(rgb(0.5, 0.68, 0.09), 0.99) * (1 - smoothstep(0, 0.4, @ripeness) * 0.8)
  green.mix(vein, boldness)
}

// A point in a pane: how far it's `inside` the lead, and how far that pane has `turned` to glass.
data Pane { color: Rgb, inside: F32, turned: F32 }

// The veins become leading, and then the leaf turns to glass a pane at a time.
fn Blade.pane(self, on_leaf: Vec2, inside: F32) -> Pane {
  (rib, side) = (@rib(on_leaf), on_leaf.y.sign())
  to_midrib = on_leaf.y.abs() * @size.y

  // A slanting bar cuts each strip between two veins into an inner pane and an outer one.
  strip = random_in_cell(vec2(rib, side), @id)
  past_bar =
    to_midrib - (0.3 + strip * 0.35) * @size.y - (fract(rib) - 0.5) * (fract(strip * 7) - 0.3) * 1.6
  chance = random_in_cell(vec2(rib, side * 3 + past_bar.sign()), @id +% 99)

  to_bars = min(distance_to_whole_number(rib) * vein_spacing * 0.7, past_bar.abs()) - 0.06
  to_lead = min(to_bars, min(to_midrib - 0.15 + on_leaf.x * 0.08, inside - 0.26))
  hue = random(@id +% 7) * 0.55 + fract(chance * 17) * 0.45
  color = @in_season(glass_green(hue), fract(chance * 29)) * (0.7 + fract(chance * 51) * 0.55)
  turned = smoothstep(0, 0.08, @glaze * 1.2 - 0.12 - chance)
  grain = on_leaf * @size + vec2(chance * 40, 0)
  Pane { color: glass.pane(color, to_lead, grain), inside: to_lead, turned }
}

// Runs from a deep sea green, through emerald and lime, to gold.
fn glass_green(hue: F32) -> Rgb {
  rgb(0.004, 0.22, 0.15)
    .mix(rgb(0.025, 0.42, 0.07), smoothstep(0.1, 0.4, hue))
    .mix(rgb(0.24, 0.66, 0.035), smoothstep(0.4, 0.72, hue))
    .mix(rgb(0.75, 0.85, 0.06), smoothstep(0.72, 0.98, hue))
}
