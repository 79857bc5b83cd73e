// A world, and the viewer's three ways into it: the camera, a hand and a tool that prunes.
import shading { Vec2, clamp, vec2 }
import extra/gestures { Motion }
import ../rules/life { Refusal }
import ../units { ticks_in }
import ../world { World }
import ./camera { Camera }
import ./hand { Hand }
import ./promises
import ./pruner { Pruner }

// The ants are already at work in the first picture.
pub const head_start_seconds = 13

// A canopy grows to suit the window's shape, within these limits on its width over its height.
const tallest_aspect: F32 = 0.5
const widest_aspect: F32 = 2.2

// What the viewer does, in the window's pixels. The keys `reach` without moving the camera. To
// replace a town that has had a room, it takes `give_up_town`. A tap's `time` is by the viewer's
// clock, whether the world is paused or hurried.
pub type Input =
  | press(Vec2)
  | move(Motion)
  | release
  | grab_or_release(Vec2)
  | reach(Vec2)
  | tap(pixel: Vec2, time: Duration)
  | toggle_following(at_once: Bool)
  | toggle_pruning
  | stop_pruning
  | dab_somewhere
  | gust
  | replant(seed: Int)
  | give_up_town(seed: Int)

pub type Stage {
  pub readonly world: World,
  pub readonly camera: Camera,
  pub readonly hand: Hand = Hand(),
  pub readonly pruner: Pruner = Pruner(),
}

pub fn Stage.new(seed: Int, window: Vec2) -> Stage {
  var world = World(seed, clamp(window.x / window.y, tallest_aspect, widest_aspect))
  for _ in 0..ticks_in(head_start_seconds) { world.step() }
  Stage { camera: Camera(world.town, window), world }
}

pub fn Stage.step(edit self) {
  // The camera waits on nothing but a hold.
  claim if not @hand.is_holding() { Camera.follow called }

  @world.step()
  if @hand.is_empty() { @camera.follow(@world.town) }
}

// A glide goes by the viewer's own seconds, whether the world is paused or hurried.
pub fn Stage.glide(edit self, seconds: F32) {
  claim identical(@world, old @world)

  @camera.glide(@world.town, seconds)
}

pub fn Stage.resize(edit self, window: Vec2) { @camera.resize(window) }

pub fn Stage.has_had_room(self) -> Bool { @world.town.rooms.has_had_any }

pub fn Stage.take_refusal(edit self) -> Refusal? { @pruner.take_refusal() }

pub fn Stage.apply(edit self, input: Input) {
  claim promises.keeps_its_town(old self, input, self)
  claim promises.pruning_dabs_nothing(old self, input, self)
  claim promises.double_click_revives_nothing(old self, input, self)
  claim promises.camera_leaves_world_alone(old self, input, self)
  claim promises.hold_is_shown(old self, input, self)
  claim promises.key_keeps_its_hold(old self, input, self)

  match input {
    :press(pixel) => @hand.take_hold(edit @world, @camera.point_under(pixel), :pressed)
    :move(motion) => @move(motion)
    :release => @hand.let_go(edit @world)
    :grab_or_release(pixel) if @hand.is_empty() =>
      @hand.take_hold(edit @world, @camera.point_under(pixel), :by_key)
    :grab_or_release(_) => @hand.let_go(edit @world)
    :reach(pixel) => @hand.bend_toward(edit @world, @camera.point_under(pixel))
    :tap(pixel, time) => @tap(pixel, time)
    :toggle_following(at_once) => @camera.toggle_following(@world.town, at_once)
    :toggle_pruning => @pruner.is_on = not @pruner.is_on
    :stop_pruning => @pruner.is_on = false
    :dab_somewhere => @world.dab_somewhere()
    :gust => @world.start_gust()
    :replant(seed) => if not @has_had_room() { self = Stage(seed, @camera.window) }
    :give_up_town(seed) => self = Stage(seed, @camera.window)
  }
}

fn Stage.tap(edit self, pixel: Vec2, time: Duration) {
  place = @world.town.canopy.place_at(@camera.point_under(pixel)) else return
  if @pruner.is_on {
    @pruner.prune(edit @world, place.leaf, time)
  } else if not @pruner.has_just_pruned(place.leaf, time) {
    _ = @world.dab(place)
  }
}

// One finger bends the twig that it has hold of. Anything else moves the camera, and a second
// finger lets the twig go.
fn Stage.move(edit self, motion: Motion) {
  if motion.pointer_count == 1 and not @hand.is_empty() {
    @hand.bend_toward(edit @world, @camera.point_under(vec2(F32(motion.x), F32(motion.y))))
    return
  }

  if motion.pointer_count > 1 { @hand.let_go(edit @world) }
  @camera.steer(motion)
}
