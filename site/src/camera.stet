// Which part of the canopy the window shows.
import shading { Camera2d, Vec2, vec2 }

// The canopy's outermost leaves reach this far past its extent.
const border: F32 = 6

// The view that fits a whole canopy in a window of this many pixels.
pub fn whole(extent: Vec2, window: Vec2) -> Camera2d {
  wanted = (extent + vec2(border, border)) * 2
  size = window * max(wanted.x / window.x, wanted.y / window.y)
  Camera2d { top_left: size / -2, size }
}
