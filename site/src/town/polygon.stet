// Plane geometry, for shapes that are given as their corners in order.
import math { pi }
import shading { Vec2 }

// This is negative if the corners go clockwise, as they're drawn.
pub fn area(corners: [Vec2]) -> F32 {
  var twice: F32 = 0
  for k, corner in corners { twice += corners[(k + 1) % corners.size].cross(corner) }
  twice / 2
}

pub fn surrounds(corners: [Vec2], point: Vec2) -> Bool {
  var swept: F32 = 0
  for k, corner in corners {
    (from, to) = (corner - point, corners[(k + 1) % corners.size] - point)
    swept += from.cross(to).atan2(from.dot(to))
  }

  swept.abs() > pi
}
