// Which team a free ant joins.
import ./gap { GapId }

// A team is nearby if the ant can walk to it in this many hundredths.
pub const earshot = 2400

// A team as one ant finds it. `strength` is how many ants it has, and `distance` is the walk there.
pub data Call { gap: GapId, strength: Size, distance: Size, is_progressing: Bool }

// The strongest nearby team that's making progress. Of two as strong, it's the nearer.
pub fn choose(calls: [Call]) -> Call? {
  claim (result is none) == not calls.any(call => is_worth_joining(call))
  claim if result is some(chosen) {
    calls.has(chosen)
      and is_worth_joining(chosen)
      and every call in calls { not is_worth_joining(call) or not is_better(call, chosen) }
  }

  calls
    .filter(call => call.is_progressing and call.distance <= earshot)
    .max_by(call => (call.strength, -call.distance))
}

// README.md's 24 units are written out, so that the claims fail if `earshot` drifts.
spec fn is_worth_joining(call: Call) -> Bool { call.distance <= 2400 and call.is_progressing }

spec fn is_better(a: Call, b: Call) -> Bool {
  a.strength > b.strength or (a.strength == b.strength and a.distance < b.distance)
}
