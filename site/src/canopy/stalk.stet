// The springy stalk that joins a leaf to its twig. It's hard to stretch and easy to turn, so a leaf
// that's pulled mostly pivots.
import shading { Vec2, direction }
import ./leaf { Leaf }
import ./twig { Twig, most_bend }

const stretch_stiffness: F32 = 9
const pivot_stiffness: F32 = 130

// `reach` goes from the twig to the leaf's base, and `angle` is the leaf's, both at rest.
pub data Stalk { twig: Size, along: F32, reach: Vec2, angle: F32 }

// A stalk that's at rest with the leaf where it is now.
pub fn Stalk.new(twigs: [Twig], twig: Size, leaf: Leaf) -> Stalk {
  along = twigs[twig].nearest_to(leaf.midrib(-1) - leaf.facing * 3.5)
  Stalk { twig, along, reach: leaf.midrib(-1) - twigs[twig].point(along), angle: leaf.angle }
}

pub fn Stalk.hold_up(self, edit leaf: Leaf, twig: Twig) {
  // A stalk has less and less slack as its twig is bent, which is what lets a hand tear silk.
  tautness = 1 + (twig.bend / most_bend).powi(2) * 2.5
  turn = twig.bend * @along * 1.3
  resting_base = twig.point(@along) + @reach.rotate(direction(turn))
  leaf.push(leaf.midrib(-1), (resting_base - leaf.midrib(-1)) * (stretch_stiffness * tautness))
  leaf.twist((@angle + turn - leaf.angle) * pivot_stiffness * tautness)
}
