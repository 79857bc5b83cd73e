import math
import shading { direction, vec2 }
import ../canopy/leaf { spot_of }
import ../canopy/outline { Peg }
import ../tests/helpers/edges { meetings }

fn angle(share: u8) -> F32 { F32(share) / 256 * math.tau }

// The second leaf comes in from any side, turned any way, until it lies on top of the first.
test "the best contact is found just when the whole edges meet, whichever way the search faces" (
  bearing: u8,
  turn: u8,
  across: u8,
  is_small: Bool,
  pulled: Peg,
  start: Peg,
) {
  var a = Leaf(vec2(30, -20), 1, vec2(11.5, 7))
  for steps in -3..=3 {
    a.tug(step_from(pulled, steps), direction(2) * F32(4 - steps.abs()) * 0.4)
  }

  size = if is_small { vec2(6.5, 3.4) } else { vec2(11.5, 6) }
  for k in 0..80 {
    b = Leaf(a.center + direction(angle(bearing)) * F32(k) * 0.33, angle(turn), size)
    trip = Trip { start: a.place(spot_of(start)), end: b.center }
    found = best(a, b, direction(angle(across)), trip, F32.infinity())
    (surely, maybe) = (meetings(a, b, 0.48), meetings(a, b, 0.52))
    contact = found else {
      expect surely.is_empty()
      continue
    }

    expect contact.width() <= 0.5001
    expect maybe.any(((off, _)) => (contact.off.at - off).length() < 0.5)
    expect (a.place(contact.off.spot) - contact.off.at).length() < 0.2
    expect (b.place(contact.on.spot) - contact.on.at).length() < 0.2

    // The dots may miss the very end of a stretch of contact.
    for (off, on) in surely {
      walk = [off - trip.start, on - off, trip.end - on].sum(leg => leg.length())
      expect trip.by(contact) < walk + 0.6
    }
  }
}
