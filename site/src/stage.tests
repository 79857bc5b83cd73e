import ./tests/helpers/worlds { phase_of, town_leaves }

const window = vec2(800, 500)

fn drag_to(pixel: Vec2, fingers: Size = 1) -> Input {
  :move(Motion { x: F64(pixel.x), y: F64(pixel.y), dx: 30.0, pointer_count: fingers })
}

fn zoom(scale: F64, x: F64 = 200.0) -> Input { :move(Motion { x, y: 150.0, scale }) }

fn pixel_of_leaf(stage: Stage, leaf: Size) -> Vec2 {
  stage.camera.pixel_of(stage.world.town.canopy.leaves[leaf].center)
}

fn held_twigs(stage: Stage) -> Int {
  stage.world.town.canopy.twigs.count(twig => twig.held_at != 0)
}

test "a tap dabs the leaf that's under it, however far the view is zoomed in" {
  var stage = Stage(1, window)
  stage.apply(zoom(each(1.0, 3.0)))
  stage.apply(:tap(pixel_of_leaf(stage, 30), 0s))
  expect stage.world.town.honeydew.drops.last()?.place.leaf == 30
}

test "zooming keeps the point under the pointer, and zooming out shows the whole canopy again" {
  var stage = Stage(1, window)
  stage.apply(zoom(0.1))
  (whole, point) = (stage.camera.view(), stage.camera.point_under(vec2(200, 150)))
  stage.apply(zoom(2.0))
  expect (stage.camera.point_under(vec2(200, 150)) - point).length() < 0.01
  expect stage.camera.view().size == whole.size / 2

  stage.apply(zoom(0.1, x: 700.0))
  expect stage.camera.view() == whole
}

test "a drag bends one twig until it's released, or until a second finger lands" {
  var stage = Stage(1, window)
  from = pixel_of_leaf(stage, 30)
  stage.apply(:press(from))
  stage.apply(drag_to(from + vec2(60, 0)))
  expect held_twigs(stage) == 1

  stage.apply(each(Input.release, drag_to(from, fingers: 2)))
  expect held_twigs(stage) == 0
}

fn view_after(edit stage: Stage, seconds: Int) -> shading.Camera2d {
  for _ in 0..ticks_in(seconds) { stage.step() }
  stage.camera.view()
}

test "the camera starts on the nest and draws back, unless the viewer has steered it" {
  var left_alone = Stage(1, window), steered = Stage(1, window)
  first = left_alone.camera.view()
  expect (pixel_of_leaf(left_alone, left_alone.world.town.nest) - window / 2).length() < 120
  expect view_after(edit left_alone, 90).size.x > first.size.x * 1.2

  steered.apply(zoom(1.5))
  chosen = steered.camera.view()
  expect view_after(edit steered, 5) == chosen
}

fn shows_whole_town(stage: Stage) -> Bool {
  town_leaves(stage.world).map(leaf => pixel_of_leaf(stage, leaf)).all(pixel => {
    0 <= pixel.x < stage.camera.window.x and 0 <= pixel.y < stage.camera.window.y
  })
}

fn look_at_corner(edit stage: Stage) {
  stage.apply(zoom(5.0))
  stage.apply(:move(Motion { x: 0.0, y: 0.0, dx: 9000.0, dy: 9000.0 }))
}

fn glide_for(edit stage: Stage, seconds: Int, frames_per_second: Int = 60) {
  for _ in 0..seconds * frames_per_second { stage.glide(1 / F32(frames_per_second)) }
}

test "told to follow, the camera glides back to the town in three seconds, at any frame rate" {
  set_time_limit(2m)
  var stage = Stage(1, each(window, vec2(360, 780)))
  _ = view_after(edit stage, each(0, 200))
  look_at_corner(edit stage)
  corner = stage.camera.view()
  expect not stage.camera.is_following and not shows_whole_town(stage)

  var sudden = copy stage
  sudden.apply(:toggle_following(true))
  framed = sudden.camera.view()
  expect sudden.camera.is_following and shows_whole_town(sudden)

  for frames_per_second in [2, 60, 144] {
    var gliding = copy stage
    gliding.apply(:toggle_following(false))
    gliding.glide(0.01)
    expect corner.size.x < gliding.camera.view().size.x < corner.size.x * 1.1
    glide_for(edit gliding, 3, frames_per_second: frames_per_second)
    expect shows_whole_town(gliding)
    expect (gliding.camera.view().top_left - framed.top_left).length() < 0.1
    expect (gliding.camera.view().size - framed.size).length() < 0.2
  }
}

test "a camera that stops following stays where it is, even in the middle of a glide" {
  var stage = Stage(1, window)
  look_at_corner(edit stage)
  stage.apply(:toggle_following(false))
  stage.glide(each(F32(0.2), 3))
  left_at = stage.camera.view()
  stage.apply(:toggle_following(each(false, true)))
  glide_for(edit stage, 3)
  expect view_after(edit stage, 60) == left_at and not stage.camera.is_following
}

test "bending a twig leaves the camera following, and dragging the sky doesn't" {
  var stage = Stage(1, window)
  from = pixel_of_leaf(stage, 30)
  stage.apply(:press(from))
  stage.apply(drag_to(from + vec2(60, 0)))
  stage.apply(:release)
  expect stage.camera.is_following

  stage.apply(:press(vec2(-900, 0)))
  stage.apply(drag_to(from))
  expect not stage.camera.is_following
}

test "zooming while a twig is held doesn't let it go" {
  var stage = Stage(1, window)
  from = pixel_of_leaf(stage, 30)
  stage.apply(:grab_or_release(from))
  stage.apply(:reach(from + vec2(60, 0)))
  stage.apply(zoom(1.2))
  expect held_twigs(stage) == 1
}

test "whatever the camera does, the ants, leaves and stitches end up the same" {
  set_time_limit(2m)
  var busy = Stage(1, window)
  if each(false, true) {
    busy.apply(:grab_or_release(pixel_of_leaf(busy, 30)))
    busy.apply(:reach(pixel_of_leaf(busy, 30) + vec2(20, 0)))
  }

  var idle = copy busy
  pan: Input = :move(Motion { x: 0.0, y: 0.0, dx: 80.0 })
  for second in 0..60 {
    busy.apply([zoom(1.5), :toggle_following(false), pan, :toggle_following(true)][second % 4])
    busy.glide(1)
    _ = (view_after(edit busy, 1), view_after(edit idle, 1))
  }

  (a, b) = (busy.world, idle.world)
  expect a.workers == b.workers and a.nurses == b.nurses
  expect a.town.canopy == b.town.canopy and a.town.sites == b.town.sites
  expect a.town.ledger == b.town.ledger
}

fn tap_to_prune(edit stage: Stage, leaf: Size) -> Refusal? {
  if not stage.is_pruning { stage.apply(:toggle_pruning) }
  stage.apply(:tap(pixel_of_leaf(stage, leaf), 0s))
  stage.take_refusal()
}

test "pruning takes one green leaf, dabs nothing, and stays on if it's refused" {
  set_time_limit(2m)
  var stage = Stage(1, window)
  _ = view_after(edit stage, 150 - head_start_seconds)
  drops = copy stage.world.town.honeydew.drops
  expect tap_to_prune(edit stage, 44) == :nest and stage.is_pruning
  stage.apply(:tap(vec2(-900, 0), 0s))
  expect stage.take_refusal() is none and stage.is_pruning

  for leaf in [15, 22, 23, 42, 43, 51] {
    expect tap_to_prune(edit stage, leaf) is none and not stage.is_pruning
    expect phase_of(stage.world, leaf) == :turning
  }

  expect tap_to_prune(edit stage, 15) == :not_green and stage.is_pruning
  expect tap_to_prune(edit stage, 34) == :too_many and stage.is_pruning
  expect phase_of(stage.world, 15) == :turning and phase_of(stage.world, 34) == :green
  expect stage.world.town.honeydew.drops == drops

  stage.apply(each(Input.toggle_pruning, :stop_pruning))
  stage.apply(:tap(pixel_of_leaf(stage, 15), 1s))
  expect phase_of(stage.world, 15) == :green
}

test "a bud can't be pruned, and a tap where a leaf has fallen is a tap on the sky" {
  var stage = Stage(1, window)
  expect tap_to_prune(edit stage, 54) is none
  hung_at = stage.world.town.canopy.leaves[54].center
  _ = view_after(edit stage, 35)
  stage.apply(:toggle_pruning)
  stage.apply(:tap(stage.camera.pixel_of(hung_at), 35s))
  expect stage.take_refusal() is none and stage.is_pruning
  _ = view_after(edit stage, 20)
  expect phase_of(stage.world, 54) == :bud and tap_to_prune(edit stage, 54) == :not_green
}

test "a drag still bends a twig while pruning is on, and a new canopy turns it off" {
  var stage = Stage(1, window)
  stage.apply(:toggle_pruning)
  from = pixel_of_leaf(stage, 30)
  stage.apply(:press(from))
  stage.apply(drag_to(from + vec2(60, 0)))
  expect held_twigs(stage) == 1 and stage.is_pruning and phase_of(stage.world, 30) == :green
  stage.apply(each(Input.replant(2), :give_up_town(2)))
  expect not stage.is_pruning
}

test "a tap lights no twig, and B's stays lit however the ring and the camera move" {
  var stage = Stage(1, window)
  (at, twig) = (pixel_of_leaf(stage, 30), stage.world.town.canopy.stalks[30].twig)
  stage.apply(:press(at))
  expect stage.lit_twig() is none and not stage.is_holding_by_key()
  stage.apply(drag_to(at + vec2(60, 0)))
  expect stage.lit_twig() == twig and not stage.is_holding_by_key()
  stage.apply(:release)

  for input in [Input.grab_or_release(at), :reach(at + vec2(16, 0)), :reach(at), zoom(1.2)] {
    stage.apply(input)
    stage.step()
    expect stage.lit_twig() == twig and stage.is_holding_by_key()
  }

  stage.apply(each(Input.grab_or_release(at), :press(at), :replant(2)))
  expect stage.lit_twig() is none and not stage.is_holding_by_key()
  stage.apply(:release)
  stage.apply(:grab_or_release(vec2(-900, 0)))
  expect stage.lit_twig() is none and not stage.is_holding_by_key()
}

type Target = Int where 0 <= it < 3
type Deed = prune(Target) | dab(Target) | dab_somewhere

table Pause | ms: Int {
  no_time   | 0
  double    | 150
  just_less | 499
  half      | 500
}

test "a tap dabs its leaf unless that one was pruned less than half a second ago" (
  deeds: List<(Pause, Deed)>,
) {
  set_time_limit(4m)
  var stage = Stage(1, window), now = 0, pruned: List<Int?> = [none, none, none]
  leaves: List<Size> = [15, 22, 43]
  for (pause, deed) in deeds {
    now += pause.ms
    var wanted = copy stage.world
    match deed {
      :prune(k) => {
        if wanted.prune(leaves[k]) is none { pruned[k] = now }
        stage.apply(:toggle_pruning)
        stage.apply(:tap(pixel_of_leaf(stage, leaves[k]), 1ms * now))
        stage.apply(:stop_pruning)
      }
      :dab(k) => {
        pixel = pixel_of_leaf(stage, leaves[k])
        if (pruned[k] else -500) + 500 <= now { expect wanted.dab(stage.camera.point_under(pixel)) }
        stage.apply(:tap(pixel, 1ms * now))
      }
      :dab_somewhere => {
        wanted.dab_somewhere()
        stage.apply(:dab_somewhere)
      }
    }

    expect stage.world.town.honeydew == wanted.town.honeydew
    expect stage.world.town.ledger.lives == wanted.town.ledger.lives
  }
}
