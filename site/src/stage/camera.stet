// Which part of the canopy the window shows, and how that follows the town.
import shading { Camera2d, Vec2, exp, vec2 }
import extra/gestures { Motion, Placement }
import ../town/town { Town }

// The canopy's outermost leaves reach this far past its extent.
const border: F32 = 8
const most_zoom = 5.0

// The camera shows this much around the town, and goes this share of the way there in each step.
const margin = vec2(18, 15)
const drift_rate = 0.002

// When it's told to follow again, it glides back this fast, and is there after so many seconds.
const glide_rate: F32 = 3
const glide_seconds: F32 = 2.5

// `window` is in the pixels that pointer events use. The camera keeps the ants in view by itself
// while it `is_following`. A glide back to them lasts for `glide_left` more seconds.
pub type Camera {
  extent: Vec2,
  pub readonly window: Vec2,
  placement: Placement = Placement {},
  pub readonly is_following: Bool = true,
  glide_left: F32 = 0,
}

pub fn Camera.new(town: Town, window: Vec2) -> Camera {
  var camera = Camera { extent: town.canopy.extent, window }
  camera.drift_to(town, 1.0)
  camera
}

pub fn Camera.resize(edit self, window: Vec2) {
  (@placement.x, @placement.y) =
    (@placement.x * F64(window.x / @window.x), @placement.y * F64(window.y / @window.y))
  @window = window
  @keep_in_picture()
}

pub fn Camera.steer(edit self, motion: Motion) {
  @placement.follow(motion, min_scale: 1.0, max_scale: most_zoom)
  @is_following = false
  @keep_in_picture()
}

// The camera never looks past the edge of what it shows when it's zoomed all the way out.
fn Camera.keep_in_picture(edit self) {
  hidden = max(@placement.scale - 1.0, 0.0)
  @placement.x = @placement.x.clamp(-F64(@window.x) * hidden, 0.0)
  @placement.y = @placement.y.clamp(-F64(@window.y) * hidden, 0.0)
}

// This is for the whole picture, before any zoom.
fn Camera.units_per_pixel(self) -> F32 {
  wanted = (@extent + vec2(border, border)) * 2
  max(wanted.x / @window.x, wanted.y / @window.y)
}

pub fn Camera.view(self) -> Camera2d {
  (left, top) = @placement.point_under(0.0, 0.0)
  Camera2d {
    top_left: (vec2(F32(left), F32(top)) - @window / 2) * @units_per_pixel(),
    size: @window * (@units_per_pixel() / F32(@placement.scale)),
  }
}

// The point in the canopy that a pixel shows.
pub fn Camera.point_under(self, pixel: Vec2) -> Vec2 {
  @view().top_left + pixel / @window * @view().size
}

pub fn Camera.pixel_of(self, at: Vec2) -> Vec2 { (at - @view().top_left) / @view().size * @window }

// ## Following the town

// The camera starts close to the nest, and draws back a little in each step as the town spreads.
pub fn Camera.follow(edit self, town: Town) {
  claim Camera.drift_to called

  @drift_to(town, drift_rate)
}

pub fn Camera.toggle_following(edit self, town: Town, at_once: Bool) {
  claim @is_following != old @is_following

  @is_following = not @is_following
  if at_once { @drift_to(town, 1.0) } else { @glide_left = glide_seconds }
}

pub fn Camera.glide(edit self, town: Town, seconds: F32) {
  if @glide_left < 0.001 { return }
  spent = min(seconds, @glide_left)
  @drift_to(town, F64(eased(spent) / eased(@glide_left)))
  @glide_left -= spent
}

fn eased(seconds: F32) -> F32 { 1 - exp(seconds * -glide_rate) }

// Goes a `share` of the way toward framing the town.
fn Camera.drift_to(edit self, town: Town, share: F64) {
  if not @is_following { return }
  (low, high) = box_around(town)
  fits = @window * @units_per_pixel() / (high - low)
  scale = F64(min(fits.x, fits.y)).clamp(1.0, most_zoom)
  corner = @window / 2 - (low.mix(high, 0.5) / @units_per_pixel() + @window / 2) * F32(scale)
  @placement.x += (F64(corner.x) - @placement.x) * share
  @placement.y += (F64(corner.y) - @placement.y) * share
  @placement.scale += (scale - @placement.scale) * share
  @keep_in_picture()
}

// Two corners of a box round the leaves that ants can walk to, and those that the viewer has
// dabbed.
fn box_around(town: Town) -> (Vec2, Vec2) {
  nest = town.nest()
  var low = town.canopy.leaves[nest].center, high = low
  for id, leaf in town.canopy.leaves {
    is_dabbed = town.honeydew.drops.any(drop => drop.is_dabbed and drop.place.leaf == id)
    if is_dabbed or town.routes.joins(id, nest) {
      (low, high) = (low.min(leaf.center), high.max(leaf.center))
    }
  }

  (low - margin, high + margin)
}
