// A twig is a curve of wood that can be bent, and springs back when it's let go.
import shading { Vec2, clamp, direction }
import ../units { tick }

pub const most_bend: F32 = 0.36
const stiffness: F32 = 22
const damping: F32 = 4.5

// `curl` is how far the tip is turned from `angle` at rest, and `bend` is how much farther it's
// turned now. The twig heads for the bend that it's `held_at`.
pub data Twig {
  root: Vec2,
  angle: F32,
  length: F32,
  curl: F32,
  bend: F32 = 0,
  bend_speed: F32 = 0,
  held_at: F32 = 0,
}

// `along` runs from 0 at the root to 1 at the tip.
pub fn Twig.point(self, along: F32) -> Vec2 {
  @root + direction(@angle + (@curl + @bend) * along) * (@length * along)
}

// The angle that the wood runs at.
pub fn Twig.heading(self, along: F32) -> F32 { @angle + (@curl + @bend) * along * 1.8 }

// How far along the twig it comes nearest to a place.
pub fn Twig.nearest_to(self, at: Vec2) -> F32 {
  var nearest: F32 = 0
  for k in 1..=40 {
    along = F32(k) / 40
    if (@point(along) - at).length() < (@point(nearest) - at).length() { nearest = along }
  }

  nearest
}

// Bends the twig as a hand would that took it at `from` and has moved to `to`.
pub fn Twig.hold(edit self, from: Vec2, to: Vec2) {
  (before, after) = (from - @root, to - @root)
  along = clamp(before.length() / @length, 0.4, 1)
  @held_at = clamp(before.cross(after).atan2(before.dot(after)) / along, -most_bend, most_bend)
}

pub fn Twig.step(edit self, wind: F32) {
  @bend_speed += ((@held_at - @bend) * stiffness - @bend_speed * damping + wind) * tick
  @bend += @bend_speed * tick
}
