// Giving input to a stage that has no page.
import shading { Vec2, vec2 }
import extra/gestures { Motion }
import ../../stage/stage { Input, Stage }
import ../../units { ticks_in }

pub const window = vec2(800, 500)

pub fn drag_to(pixel: Vec2, fingers: Size = 1) -> Input {
  :move(Motion { x: F64(pixel.x), y: F64(pixel.y), dx: 30.0, pointer_count: fingers })
}

pub fn zoom(scale: F64, x: F64 = 200.0) -> Input { :move(Motion { x, y: 150.0, scale }) }

pub fn pixel_of_leaf(stage: Stage, leaf: Size) -> Vec2 {
  stage.camera.pixel_of(stage.world.town.canopy.leaves[leaf].center)
}

pub fn step_for(edit stage: Stage, seconds: Int) {
  for _ in 0..ticks_in(seconds) { stage.step() }
}

pub fn held_twigs(stage: Stage) -> Int {
  stage.world.town.canopy.twigs.count(twig => twig.held_at != 0)
}
