const window = vec2(800, 500)

fn drag_to(pixel: Vec2, fingers: Size = 1) -> Input {
  :move(Motion { x: F64(pixel.x), y: F64(pixel.y), dx: 30.0, pointer_count: fingers })
}

fn zoom(scale: F64, x: F64 = 200.0) -> Input { :move(Motion { x, y: 150.0, scale }) }

fn pixel_of_leaf(stage: Stage, leaf: Size) -> Vec2 {
  stage.camera.pixel_of(stage.world.town.canopy.leaves[leaf].center)
}

fn held_twigs(stage: Stage) -> Int {
  stage.world.town.canopy.twigs.count(twig => twig.held_at != 0)
}

test "a tap dabs the leaf that's under it, however far the view is zoomed in" {
  var stage = Stage(1, window)
  stage.apply(zoom(each(1.0, 3.0)))
  stage.apply(:tap(pixel_of_leaf(stage, 30)))
  expect stage.world.town.honeydew.drops.last()?.place.leaf == 30
}

test "zooming keeps the point under the pointer, and zooming out shows the whole canopy again" {
  var stage = Stage(1, window)
  stage.apply(zoom(0.1))
  (whole, point) = (stage.camera.view(), stage.camera.point_under(vec2(200, 150)))
  stage.apply(zoom(2.0))
  expect (stage.camera.point_under(vec2(200, 150)) - point).length() < 0.01
  expect stage.camera.view().size == whole.size / 2

  stage.apply(zoom(0.1, x: 700.0))
  expect stage.camera.view() == whole
}

test "a drag bends one twig until it's released, or until a second finger lands" {
  var stage = Stage(1, window)
  from = pixel_of_leaf(stage, 30)
  stage.apply(:press(from))
  stage.apply(drag_to(from + vec2(60, 0)))
  expect held_twigs(stage) == 1

  stage.apply(each(Input.release, drag_to(from, fingers: 2)))
  expect held_twigs(stage) == 0
}

fn view_after(edit stage: Stage, seconds: Int) -> shading.Camera2d {
  for _ in 0..ticks_in(seconds) { stage.step() }
  stage.camera.view()
}

test "the camera starts on the nest and draws back, unless the viewer has steered it" {
  var left_alone = Stage(1, window), steered = Stage(1, window)
  first = left_alone.camera.view()
  expect (pixel_of_leaf(left_alone, left_alone.world.town.nest) - window / 2).length() < 120
  expect view_after(edit left_alone, 90).size.x > first.size.x * 1.2

  steered.apply(zoom(1.5))
  chosen = steered.camera.view()
  expect view_after(edit steered, 5) == chosen
}
