import math
import shading { direction, vec2 }
import ../canopy/outline { Peg }
import ../edges { meetings }

fn angle(share: u8) -> F32 { F32(share) / 256 * math.tau }

// The second leaf comes in from any side, turned any way, until it lies on top of the first.
test "contacts are found just where the whole edges meet, whichever way the search faces" (
  bearing: u8,
  turn: u8,
  across: u8,
  is_small: Bool,
  pulled: Peg,
) {
  var a = Leaf(vec2(30, -20), 1, vec2(11.5, 7))
  for steps in -3..=3 {
    a.tug(step_from(pulled, steps), direction(2) * F32(4 - steps.abs()) * 0.4)
  }

  size = if is_small { vec2(6.5, 3.4) } else { vec2(11.5, 6) }
  for k in 0..80 {
    b = Leaf(a.center + direction(angle(bearing)) * F32(k) * 0.33, angle(turn), size)
    found = find(a, b, direction(angle(across)))
    (surely, maybe) = (meetings(a, b, 0.48), meetings(a, b, 0.52))
    expect surely.all(((off, _)) => found.any(contact => (contact.off.at - off).length() < 0.8))
    for contact in found {
      expect contact.width() <= 0.5001
      expect maybe.any(((off, _)) => (contact.off.at - off).length() < 0.5)
      expect (a.place(contact.off.spot) - contact.off.at).length() < 0.2
      expect (b.place(contact.on.spot) - contact.on.at).length() < 0.2
    }
  }
}
