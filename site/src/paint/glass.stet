// The look of stained glass, which the rooms and their leaves share.
import shading { Rgb, Vec2, noise, rgb, smoothstep, vec2 }
import ./light { Light }

const lead = rgb(0.008, 0.016, 0.01)
const lamplight = rgb(1.25, 0.85, 0.4)

// A point in a pane that's `inside` by so much from the lead around it. `grain` is its place in the
// glass's streaks.
pub fn pane(color: Rgb, inside: F32, grain: Vec2) -> Rgb {
  streaks = 0.8 + noise(grain * vec2(0.5, 2.2)) * 0.4
  color * (streaks * (0.6 + smoothstep(0, 0.9, inside) * 0.55))
}

// Draws the lead around a pane, as boldly as `strength` says.
pub fn leaded(color: Rgb, inside: F32, strength: F32, light: Light) -> Rgb {
  color.mix(lead, light.coverage(-inside) * strength)
}

// By night the town is lit from within, like a lantern.
pub fn backlight(at: Vec2, glow: F32, light: Light) -> Rgb {
  flicker = 0.55 + noise(at * 0.09 + vec2(light.time * 0.25, 0)) * 0.8
  light.behind(at) + lamplight * (light.night * glow * flicker)
}
