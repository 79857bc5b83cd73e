// A leaf that has fallen, on its way out of the picture. It touches nothing, so its whole flight is
// a formula of the time.
import shading { Vec2, cos, direction, exp, random, sin, vec2 }
import ../rules/gap { LeafId }
import ../rules/life { Life }
import ./leaf { Leaf }

// By then it's below the tallest picture.
pub const flight_seconds: F32 = 25

const sinking_speed: F32 = 15

// It swings this far to either side, and rises this much at the end of each swing.
const swing_width: F32 = 9
const swing_lift: F32 = 2.5

// A stripped leaf is blown to the right at least this fast, which outruns any swing.
const wind_speed: F32 = 30

// `leaf`, `life` and `glaze` are as they were when it let go, so many `seconds` ago.
pub data Windfall {
  id: LeafId,
  leaf: Leaf,
  life: Life = Life { phase: :withered },
  glaze: F32,
  seconds: F32 = 0,
}

// How fully the air has taken it, from 0 to 1.
pub fn Windfall.freedom(self) -> F32 { 1 - exp(@seconds * -1.2) }

// A time that starts slowly, so that the leaf leaves its stalk from rest.
fn Windfall.flown(self) -> F32 { @seconds - @freedom() / 1.2 }

// How far it has rolled over, about its midrib.
pub fn Windfall.roll(self) -> F32 { @flown() * (1.5 + random(@id + 300) * 0.7) }

// Where a point of the leaf as it hung is now.
pub fn Windfall.carry(self, point: Vec2) -> Vec2 {
  offset = point - @leaf.center
  (along, across) = (offset.dot(@leaf.facing), @leaf.facing.cross(offset))

  // It curls like a boat, so that it still shows when it's edge on.
  curl = (across.abs() * 0.3 - along * along / @leaf.size.x * 0.3) * @freedom()
  rolled = vec2(along, across * cos(@roll()) + curl * sin(@roll()))

  side: F32 = if random(@id + 100) < 0.5 { -1 } else { 1 }
  swing = sin(@seconds * (1.5 + random(@id + 200) * 0.4)) * @freedom()
  turn = (@flown() * 0.5 + swing * 0.7) * -side
  drift = if @life.is_stripped() {
    swing * swing_width + @flown() * (wind_speed + random(@id + 400) * 10)
  } else {
    (swing * swing_width + @flown() * 1.5) * side
  }

  drop = @flown() * sinking_speed - swing * swing * swing_lift
  @leaf.center + vec2(drift, drop) + rolled.rotate(direction(@leaf.angle + turn))
}
