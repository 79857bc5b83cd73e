// Which part of the canopy the window shows.
import shading { Camera2d, Vec2, vec2 }
import extra/gestures { Motion, Placement }

// The canopy's outermost leaves reach this far past its extent.
const border: F32 = 8
const most_zoom = 5.0

// `window` is in the pixels that pointer events use. The camera keeps the ants in view by itself
// while it `is_following`.
pub type Camera {
  extent: Vec2,
  pub readonly window: Vec2,
  placement: Placement = Placement {},
  pub readonly is_following: Bool = true,
}

pub fn Camera.new(extent: Vec2, window: Vec2) -> Camera { Camera { extent, window } }

pub fn Camera.resize(edit self, window: Vec2) {
  (@placement.x, @placement.y) =
    (@placement.x * F64(window.x / @window.x), @placement.y * F64(window.y / @window.y))
  @window = window
  @keep_in_picture()
}

pub fn Camera.steer(edit self, motion: Motion) {
  @placement.follow(motion, min_scale: 1.0, max_scale: most_zoom)
  @is_following = false
  @keep_in_picture()
}

pub fn Camera.toggle_following(edit self) { @is_following = not @is_following }

// Goes a `share` of the way toward framing a box in the canopy.
pub fn Camera.drift_to(edit self, low: Vec2, high: Vec2, share: F64) {
  if not @is_following { return }
  fits = @window * @units_per_pixel() / (high - low)
  scale = F64(min(fits.x, fits.y)).clamp(1.0, most_zoom)
  corner = @window / 2 - (low.mix(high, 0.5) / @units_per_pixel() + @window / 2) * F32(scale)
  @placement.x += (F64(corner.x) - @placement.x) * share
  @placement.y += (F64(corner.y) - @placement.y) * share
  @placement.scale += (scale - @placement.scale) * share
  @keep_in_picture()
}

// The camera never looks past the edge of what it shows when it's zoomed all the way out.
fn Camera.keep_in_picture(edit self) {
  hidden = max(@placement.scale - 1.0, 0.0)
  @placement.x = @placement.x.clamp(-F64(@window.x) * hidden, 0.0)
  @placement.y = @placement.y.clamp(-F64(@window.y) * hidden, 0.0)
}

// This is for the whole picture, before any zoom.
fn Camera.units_per_pixel(self) -> F32 {
  wanted = (@extent + vec2(border, border)) * 2
  max(wanted.x / @window.x, wanted.y / @window.y)
}

pub fn Camera.view(self) -> Camera2d {
  (left, top) = @placement.point_under(0.0, 0.0)
  Camera2d {
    top_left: (vec2(F32(left), F32(top)) - @window / 2) * @units_per_pixel(),
    size: @window * (@units_per_pixel() / F32(@placement.scale)),
  }
}

// The point in the canopy that a pixel shows.
pub fn Camera.point_under(self, pixel: Vec2) -> Vec2 {
  @view().top_left + pixel / @window * @view().size
}

pub fn Camera.pixel_of(self, at: Vec2) -> Vec2 { (at - @view().top_left) / @view().size * @window }
