// Puts the picture together, from the sky forward.
import browser
import gpu
import graphics { Frame, Texture }
import shading { Camera2d, Rgb, Vec2, black, direction, exp, smoothstep, sqrt, transparent, vec2 }
import ../world { World }
import ./ant
import ./drop
import ./foliage
import ./glint
import ./light { Light }
import ./silk
import ./sky
import ./window
import ./wood

const glow_samples = 24

// Turning by this much each time spreads samples evenly around a point.
const golden_angle: F32 = 2.4

pub fn draw(canvas: HTMLCanvasElement, world: World, view: Camera2d, lit_twig: Size?) {
  var frame = Frame.new(canvas)
  town = world.town
  light = Light(town.time(), view, view.size.y / F32(frame.height), town.canopy.extent)
  limbs = gpu.Buffer.of(wood.limbs(town.canopy, lit_twig))
  (width, height) = blurry_size(frame)
  backdrop = frame.render_to_texture(width, height, transparent, (edit pass) => {
    pass.camera = view
    pass.fill(pixel => sky.color_at(pixel.position_2d(), light))
  })

  shadows = frame.render_to_texture(width, height, transparent, (edit pass) => {
    pass.camera = view
    wood.draw_shadows(edit pass, limbs)
  })

  picture = frame.render_to_texture(frame.width, frame.height, transparent, (edit pass) => {
    pass.camera = view
    pass.fill(pixel => pixel.sample(backdrop, pixel.uv).rgb())
    window.draw(edit pass, town, light)
    wood.draw(edit pass, limbs, light)
    foliage.draw(edit pass, town, shadows, light)
    silk.draw(edit pass, town, light)
    drop.draw(edit pass, town, light)
    ant.draw(edit pass, world, light)
    foliage.draw_windfalls(edit pass, town.windfalls, shadows, light)
    glint.draw(edit pass, town.glints, light)
  })

  develop(frame, picture, view)
}

// Whatever is blurred anyway is drawn with few pixels.
fn blurry_size(frame: Frame) -> (graphics.Extent, graphics.Extent) {
  (frame.width.ceil_div(3), frame.height.ceil_div(3))
}

// Lets the brightest parts glow, and brings the light into the screen's range.
fn develop(take frame: Frame, picture: Texture, view: Camera2d) {
  (width, height) = blurry_size(frame)
  glow = frame.render_to_texture(width, height, transparent, (edit pass) => pass.fill(pixel => {
    var sum = black
    for k in 0..glow_samples {
      offset = direction(F32(k) * golden_angle) * (F32(k + 1) / F32(glow_samples) * 0.022)
      sum += highlights(
        pixel.sample(picture, pixel.uv + offset * vec2(view.size.y / view.size.x, 1)).rgb()
      )
    }

    sum / F32(glow_samples)
  }))

  frame.render_to_screen(black, (edit pass) => pass.fill(pixel => {
    color = pixel.sample(picture, pixel.uv).rgb() + pixel.sample(glow, pixel.uv).rgb() * 0.2
    on_screen(color, pixel.uv)
  }))
}

fn on_screen(color: Rgb, uv: Vec2) -> Rgb {
  vignette = 1.05 - (uv - vec2(0.5, 0.5)).length_squared() * 0.7
  (color * vignette).map(film_curve)
}

fn highlights(color: Rgb) -> Rgb { color * smoothstep(0.5, 2, color.r + color.g + color.b) }

// Deepens the shadows, and lets bright colors fade gently toward white.
fn film_curve(amount: F32) -> F32 { (1 - exp(max(amount, 0) * -1.7)).pow(1.25) }
