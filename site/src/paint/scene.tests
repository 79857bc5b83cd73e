import ../rules/life { Life }
import ../units { day_seconds }
import ./ant { across_gasters }
import ./blade { Blade }
import ./foliage { look_of }
import ./window { hearts_at }

// The picture has only the rooms that one world happens to build. So this runs the shaders' own
// formulas for every palette, all over the screen and all through the night. It leaves out the glow
// from around a heart, which can only add to it.
test "by night, the heart of a room in any palette has a color channel above 190" {
  extent = vec2(80, 50)
  view = Camera2d { top_left: -extent, size: extent * 2 }
  lights = List.filled_by(day_seconds, second => Light(F32(second), view, 0.2, extent))
  night = lights.filter(light => light.night == 1)
  expect night.size > 40

  for light in night {
    for k in 0..121 {
      uv = vec2(F32(k % 11), F32(k / 11)) / 10
      for heart in hearts_at(view.top_left + uv * view.size, light) {
        shown = on_screen(heart, uv).to_srgb() * 255
        expect max(shown.r, max(shown.g, shown.b)).round() > 190
      }
    }
  }
}

// A whole town in a window of 1280 by 800.
const whole_view = Camera2d { top_left: vec2(-92, -57.5), size: vec2(184, 115) }

fn light_at(second: Int) -> Light { Light(F32(second), whole_view, 115.0 / 800, vec2(79, 49)) }

// How bright a color looks on the screen, from 0 to 255.
fn luma(color: Rgb, uv: Vec2) -> F32 {
  shown = on_screen(color, uv).to_srgb() * 255
  shown.r * 0.3 + shown.g * 0.59 + shown.b * 0.11
}

test "all through the night, and anywhere in view, an ant is plainly brighter than a wild leaf" {
  night = List.filled_by(day_seconds, light_at).filter(light => light.night == 1)
  expect night.size > 40
  for light in night {
    for k in 0..121 {
      uv = vec2(F32(k % 11), F32(k / 11)) / 10
      at = whole_view.top_left + uv * whole_view.size
      blade = Blade { id: k, center: at, size: vec2(10, 6), glaze: 0 }
      leaf = blade.color_at(vec2(0.1, 0.5), at, 0, 0, 0, light) else panic("that's on the leaf")
      for colors in across_gasters(at, light) {
        expect luma(colors[0].rgb(), uv) > luma(leaf.rgb(), uv) + 40
      }
    }
  }
}

test "at any hour, an ant has a dark outline that covers what's under it, and that no pixel can miss" {
  for second in 0..day_seconds {
    light = light_at(second)
    for colors in across_gasters(Vec2.zero(), light) {
      middle = vec2(0.5, 0.5)
      body = luma(colors[0].rgb(), middle)

      // This is how each point would look over another ant of the same kind.
      parted =
        colors.count(color => luma(colors[0].rgb().mix(color.rgb(), color.a), middle) < body * 0.75)
      expect F32(parted) / 100 >= light.pixel
    }
  }
}

// A leaf's average color on the screen, from 0 to 255, if it's all glass or all wild.
fn seen_color(life: Life, glaze: F32, id: Int, at: Vec2, light: Light) -> Rgb {
  blade = look_of(Blade { id, center: at, size: vec2(10, 6), glaze }, life)
  uv = (at - whole_view.top_left) / whole_view.size
  var sum = black
  for k in 0..40 {
    on_leaf = direction(F32(k) * 2.4) * sqrt(F32(k) / 160)
    color = blade.color_at(on_leaf, at, 0, 0, 0, light) else panic("that's on the leaf")
    sum += on_screen(color.rgb(), uv).to_srgb() * 255
  }

  sum / 40
}

fn total(color: Rgb) -> F32 { color.r + color.g + color.b }

test "at any hour and anywhere, a half-turned leaf is golden, a withered one dull and a bud pale" {
  glaze = each(F32(0), 1)
  for second in 0..day_seconds by 5 {
    light = light_at(second)
    for id in 0..49 {
      at = whole_view.top_left + vec2(F32(id % 7) + 0.5, F32(id / 7) + 0.5) / 7 * whole_view.size
      green = seen_color(Life {}, glaze, id, at, light)
      gold = seen_color(Life { phase: :turning, elapsed: 900 }, glaze, id, at, light)
      russet = seen_color(Life { phase: :turning, elapsed: 1650 }, glaze, id, at, light)
      brown = seen_color(Life { phase: :withered }, glaze, id, at, light)
      expect gold.r > gold.g > gold.b * 1.5 and gold.r - gold.g > green.r - green.g + 15
      expect russet.r > russet.g * 1.3 and total(russet) < total(gold)
      expect brown.r > brown.g and total(brown) < total(gold) * 0.55 and brown.g < green.g * 0.85
      if glaze == 0 {
        bud = seen_color(Life { phase: :bud, elapsed: 900 }, 0, id, at, light)
        expect total(bud) > total(green) + 50
      }

      // An ant is redder than gold, and brighter than a withered leaf.
      uv = (at - whole_view.top_left) / whole_view.size
      ant = on_screen(across_gasters(at, light)[0][0].rgb(), uv).to_srgb() * 255
      expect ant.r - ant.g > gold.r - gold.g + 20 and ant.r > brown.r + 90
    }
  }
}
