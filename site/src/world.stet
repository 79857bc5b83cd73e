// The whole world. The page passes it input and steps it, and paint/ draws it.
import random
import ./canopy/canopy { Canopy }
import ./units { tick }

pub type World { pub readonly canopy: Canopy, ticks: Int = 0 }

// `aspect` is the canopy's width over its height.
pub fn World.new(seed: Int, aspect: F32) -> World {
  var rng = random.new(seed)
  World { canopy: Canopy(edit rng, aspect) }
}

pub fn World.time(self) -> F32 { F32(@ticks) * tick }

pub fn World.step(edit self) {
  @ticks += 1
  @canopy.step(@time())
}
