// The light behind the canopy, through day and night. Everything is colored by it.
import math { tau }
import shading { Camera2d, Rgb, Vec2, direction, exp, noise, rgb, smoothstep, vec2 }
import ../units { day_seconds }

// `pixel` is the width of one pixel in the world's units. At night, `sun` and `sun_at` describe the
// moon.
pub data Light { time: F32, view: Camera2d, pixel: F32, sun: Rgb, sun_at: Vec2, night: F32 }

pub fn Light.new(time: F32, view: Camera2d, pixel: F32, extent: Vec2) -> Light {
  orbit = direction(time / day_seconds * tau + 0.2)
  (day, night) = (smoothstep(-0.6, 0.05, orbit.y), smoothstep(-0.55, -0.88, orbit.y))
  sun = rgb(1.5, 0.66, 0.36).mix(rgb(1.1, 1.05, 0.85), day).mix(rgb(0.1, 0.2, 0.62), night)
  sun_at = vec2(orbit.x * -0.6, -0.5 + orbit.y.abs() * 0.15) * extent
  Light { time, view, pixel, sun, sun_at, night }
}

// How close a place is to the sun, from 0 to 1.
pub fn Light.glare(self, at: Vec2) -> F32 { exp((at - @sun_at).length_squared() / -4200) }

// The light that falls on the far side of the canopy, dappled by the branches above it.
pub fn Light.behind(self, at: Vec2) -> Rgb {
  drift = vec2(@time * 0.03, @time * 0.011)
  dapple = noise(at * 0.05 + drift) * 0.6 + noise(at * 0.17 - drift * 3) * 0.4
  sunfleck = rgb(1.5, 1.05, 0.9) * smoothstep(0.42, 0.72, dapple)
  @sun * (rgb(0.45, 0.62, 0.8) + sunfleck * 0.8) * (0.9 + @glare(at) * 0.55)
}

// How much of a pixel a shape covers, if the pixel's center is this far inside its edge.
pub fn Light.coverage(self, inside: F32) -> F32 { smoothstep(-0.7, 0.7, inside / @pixel) }
