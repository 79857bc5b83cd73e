// Which part of the canopy the window shows.
import shading { Camera2d, Vec2, vec2 }
import extra/gestures { Motion, Placement }

// The canopy's outermost leaves reach this far past its extent.
const border: F32 = 8
const most_zoom = 5.0

// `window` is in the pixels that pointer events use.
pub type Camera { extent: Vec2, pub readonly window: Vec2, placement: Placement = Placement {} }

pub fn Camera.new(extent: Vec2, window: Vec2) -> Camera { Camera { extent, window } }

pub fn Camera.resize(edit self, window: Vec2) {
  if window != @window { self = Camera(@extent, window) }
}

// Pans and zooms, but never past the edge of the whole picture.
pub fn Camera.follow(edit self, motion: Motion) {
  @placement.follow(motion, min_scale: 1.0, max_scale: most_zoom)
  hidden = @placement.scale - 1.0
  @placement.x = @placement.x.clamp(-F64(@window.x) * hidden, 0.0)
  @placement.y = @placement.y.clamp(-F64(@window.y) * hidden, 0.0)
}

pub fn Camera.view(self) -> Camera2d {
  wanted = (@extent + vec2(border, border)) * 2
  units_per_pixel = max(wanted.x / @window.x, wanted.y / @window.y)
  (left, top) = @placement.point_under(0.0, 0.0)
  Camera2d {
    top_left: (vec2(F32(left), F32(top)) - @window / 2) * units_per_pixel,
    size: @window * (units_per_pixel / F32(@placement.scale)),
  }
}

// The point in the canopy that a pixel shows.
pub fn Camera.point_under(self, pixel: Vec2) -> Vec2 {
  @view().top_left + pixel / @window * @view().size
}

pub fn Camera.pixel_of(self, at: Vec2) -> Vec2 { (at - @view().top_left) / @view().size * @window }
