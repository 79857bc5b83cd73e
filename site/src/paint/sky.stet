// What shows between the leaves: the crown of the tree, out of focus, with sky winking through it.
import shading { Rgb, Vec2, direction, fract, noise, rgb, sin, smoothstep, vec2 }
import ./light { Light }
import ./shapes { random_in_cell }

pub fn color_at(at: Vec2, light: Light) -> Rgb {
  glare = light.glare(at)
  sway = vec2(sin(light.time * 0.31), sin(light.time * 0.23)) * 1.2
  var color = rgb(0.012, 0.07, 0.095).mix(rgb(0.13, 0.36, 0.26), glare * glare)
  for layer in 0..3 {
    turned = (at + sway * F32(layer)).rotate(direction(F32(layer) * 2.1 + 0.4))
    color += rgb(0.5, 0.62, 0.22) * (chink(turned / 9, layer, light.time) * (0.05 + glare * 0.5))
    color = color.mix(color * rgb(0.3, 0.5, 0.4), far_leaves(turned + vec2(F32(layer) * 50, 0)))
  }

  color * (light.sun + rgb(0.1, 0.1, 0.2))
}

// Noise that's stretched one way looks like blurred leaves.
fn far_leaves(at: Vec2) -> F32 { smoothstep(0.42, 0.8, noise(at * vec2(0.07, 0.15))) }

// A chink in the crown blurs into a disc. Some of a grid's squares have one.
fn chink(at: Vec2, layer: Int, time: F32) -> F32 {
  (a, b) = (random_in_cell(at, layer), random_in_cell(at, layer +% 10))
  center = vec2(0.35 + a * 0.3, 0.35 + b * 0.3)
  radius = 0.14 + fract(a * 13) * 0.2
  wink = smoothstep(0.2, 1, sin(time * (0.2 + b * 0.4) + a * 90))
  smoothstep(radius, radius - 0.06, (at.map(fract) - center).length()) * wink
}
