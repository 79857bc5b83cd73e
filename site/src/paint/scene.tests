import ../units { day_seconds }
import ./window { hearts_at }

// The picture has only the rooms that one world happens to build. So this runs the shaders' own
// formulas for every palette, all over the screen and all through the night. It leaves out the glow
// from around a heart, which can only add to it.
test "by night, the heart of a room in any palette has a color channel above 190" {
  extent = vec2(80, 50)
  view = Camera2d { top_left: -extent, size: extent * 2 }
  lights = List.filled_by(day_seconds, second => Light(F32(second), view, 0.2, extent))
  night = lights.filter(light => light.night == 1)
  expect night.size > 40

  for light in night {
    for k in 0..121 {
      uv = vec2(F32(k % 11), F32(k / 11)) / 10
      for heart in hearts_at(view.top_left + uv * view.size, light) {
        shown = on_screen(heart, uv).to_srgb() * 255
        expect max(shown.r, max(shown.g, shown.b)).round() > 190
      }
    }
  }
}
