// The viewer's hold on a twig.
import shading { Vec2 }
import ../world { World }

// A press that hasn't moved may be only a tap. A hold `by_key` lasts with nothing pressed down.
pub type Hold = pressed | dragged | by_key

// The twig that the viewer has hold of, and the point in the canopy where they took it.
data Grip { twig: Size, from: Vec2, hold: Hold }

pub type Hand { grip: Grip? = none }

pub fn Hand.new() -> Hand { Hand {} }

pub fn Hand.is_empty(self) -> Bool { @grip is none }

pub fn Hand.lit_twig(self) -> Size? {
  grip = try @grip
  if grip.hold == :pressed { none } else { grip.twig }
}

pub fn Hand.is_holding_by_key(self) -> Bool { @grip?.hold == :by_key }

// The stage's claims go by these two, and so don't take is_empty's word for it.
pub spec fn Hand.is_holding(self) -> Bool { @grip is not none }

pub spec fn Hand.is_holding_unseen(self) -> Bool {
  @grip is some(grip) and @lit_twig() != grip.twig
}

// Lets go of any twig, and takes the one that's at this point, if there is one.
pub fn Hand.take_hold(edit self, edit world: World, at: Vec2, hold: Hold) {
  @let_go(edit world)
  @grip = world.town.canopy.twig_at(at).map(twig => Grip { twig, from: at, hold })
}

pub fn Hand.let_go(edit self, edit world: World) {
  if @grip.take() is some(grip) { world.release(grip.twig) }
}

pub fn Hand.bend_toward(edit self, edit world: World, at: Vec2) {
  if edit @grip is some(grip) {
    if grip.hold == :pressed { grip.hold = :dragged }
    world.bend(grip.twig, grip.from, at)
  }
}
