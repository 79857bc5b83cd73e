// A world, the camera on it, and the viewer's hand in it.
import shading { Vec2, clamp, exp, vec2 }
import extra/gestures { Motion }
import ./camera { Camera }
import ./rules/gap { LeafId }
import ./rules/life { Refusal }
import ./units { ticks_in }
import ./world { World }

// The ants are already at work in the first picture.
pub const head_start_seconds = 13

// The camera shows this much around the town, and goes this share of the way there in each step.
const margin = vec2(18, 15)
const drift_rate = 0.002

// When it's told to follow again, it glides back this fast, and is there after so many seconds.
const glide_rate: F32 = 3
const glide_seconds: F32 = 2.5

// A tap that comes sooner than this after a leaf's pruning is the rest of a double click.
const double_click_time = 500ms

// What the viewer does, in the window's pixels. The keys `reach` without moving the camera. To
// replace a town that has had a room, it takes `give_up_town`. A tap's `time` is by the viewer's
// clock, whether the world is paused or hurried.
pub type Input =
  | press(Vec2)
  | move(Motion)
  | release
  | grab_or_release(Vec2)
  | reach(Vec2)
  | tap(pixel: Vec2, time: Duration)
  | toggle_following(at_once: Bool)
  | toggle_pruning
  | stop_pruning
  | dab_somewhere
  | gust
  | replant(seed: Int)
  | give_up_town(seed: Int)

// A press that hasn't moved may be only a tap. A hold `by_key` lasts with nothing pressed down.
type Hold = pressed | dragged | by_key

// The twig that the viewer has hold of, and the point in the canopy where they took it.
data Grip { twig: Size, from: Vec2, hold: Hold }

// While it `is_pruning`, a tap prunes a leaf and dabs nothing. The viewer has yet to be told of the
// `refusal`. `pruned_at` has the time of the tap that last pruned each leaf.
pub type Stage {
  pub readonly world: World,
  pub readonly camera: Camera,
  pub readonly is_pruning: Bool = false,
  refusal: Refusal? = none,
  pruned_at: Map<LeafId, Duration> = Map(),
  grip: Grip? = none,
  glide_left: F32 = 0,
}

// The canopy grows to suit the window's shape.
pub fn Stage.new(seed: Int, window: Vec2) -> Stage {
  var world = World(seed, clamp(window.x / window.y, 0.5, 2.2))
  for _ in 0..ticks_in(head_start_seconds) { world.step() }
  var stage = Stage { camera: Camera(world.town.canopy.extent, window), world }
  stage.frame_town(1.0)
  stage
}

pub fn Stage.step(edit self) {
  // The camera waits on nothing but a hold.
  claim if @grip is none { Camera.drift_to called }

  @world.step()
  if @grip is none { @frame_town(drift_rate) }
}

// A glide goes by the viewer's own seconds, whether the world is paused or hurried.
pub fn Stage.glide(edit self, seconds: F32) {
  claim identical(@world, old @world)

  if @glide_left < 0.001 { return }
  spent = min(seconds, @glide_left)
  @frame_town(F64(eased(spent) / eased(@glide_left)))
  @glide_left -= spent
}

fn eased(seconds: F32) -> F32 { 1 - exp(seconds * -glide_rate) }

// The camera starts close to the nest, and draws back as the town spreads.
fn Stage.frame_town(edit self, share: F64) {
  town = @world.town
  var low = town.canopy.leaves[town.nest()].center, high = low
  for id, leaf in town.canopy.leaves {
    is_dabbed = town.honeydew.drops.any(drop => drop.is_dabbed and drop.place.leaf == id)
    if is_dabbed or town.routes.joins(id, town.nest()) {
      (low, high) = (low.min(leaf.center), high.max(leaf.center))
    }
  }

  @camera.drift_to(low - margin, high + margin, share)
}

pub fn Stage.resize(edit self, window: Vec2) { @camera.resize(window) }

pub fn Stage.has_had_room(self) -> Bool { @world.town.rooms.has_had_any }

pub fn Stage.lit_twig(self) -> Size? {
  grip = try @grip
  if grip.hold == :pressed { none } else { grip.twig }
}

pub fn Stage.is_holding_by_key(self) -> Bool { @grip?.hold == :by_key }

spec fn Stage.is_holding_unseen(self) -> Bool { @grip is some(grip) and @lit_twig() != grip.twig }

pub fn Stage.take_refusal(edit self) -> Refusal? { @refusal.take() }

pub fn Stage.apply(edit self, input: Input) {
  // A town that has had a room keeps its rooms, seams, ants and silk, unless it's given up.
  spec was = old @world
  claim if was.town.rooms.has_had_any and input is not :give_up_town(_) {
    identical(@world.town.rooms, was.town.rooms)
      and identical(@world.town.sites, was.town.sites)
      and identical(@world.town.ledger.gaps, was.town.ledger.gaps)
      and identical(@world.town.ledger.ants, was.town.ledger.ants)
      and identical(@world.town.ledger.silk, was.town.ledger.silk)
      and (input is :tap(_, _) | :dab_somewhere or identical(@world.town.ledger, was.town.ledger))
  }

  // A tap that's meant to prune dabs nothing.
  claim if input is :tap(_, _) and old @is_pruning {
    identical(@world.town.honeydew, was.town.honeydew)
  }

  // A tap that prunes a leaf is remembered, and for half a second no tap can revive that leaf.
  claim if input is :tap(_, time) {
    every leaf, life in was.town.ledger.lives.all {
      @world.town.ledger.lives.all[leaf] == life
        or if old @is_pruning {
          @pruned_at.get(leaf) == time
        } else {
          not ((old @pruned_at).get(leaf) is some(pruned) and time - pruned < 500ms)
        }
    }
  }

  // The camera changes nothing in the world. The wheel and the keys move it with no pointer down,
  // and a pointer moves it if there's no twig in hand.
  claim if input is :toggle_following(_) { identical(@world, was) }
  claim if input is :move(motion) and (motion.pointer_count == 0 or old @grip is none) {
    identical(@world, was)
  }

  // A twig is only held with no sign of it from a pointer's press until its release.
  claim if @is_holding_unseen() {
    input is :press(_) or (old @is_holding_unseen() and input is not :release)
  }

  // A hold that the key takes counts as the key's until it's let go, and no other does.
  claim if @grip is not none {
    @is_holding_by_key()
      == (input is :grab_or_release(_) or (old @is_holding_by_key() and input is not :press(_)))
  }

  match input {
    :press(pixel) => @take_hold(@camera.point_under(pixel), :pressed)
    :move(motion) => @move(motion)
    :release => @let_go()
    :grab_or_release(pixel) if @grip is none => @take_hold(@camera.point_under(pixel), :by_key)
    :grab_or_release(_) => @let_go()
    :reach(pixel) => @bend_toward(pixel)
    :tap(pixel, time) => @tap(pixel, time)
    :toggle_following(at_once) => @toggle_following(at_once)
    :toggle_pruning => @is_pruning = not @is_pruning
    :stop_pruning => @is_pruning = false
    :dab_somewhere => @world.dab_somewhere()
    :gust => @world.start_gust()
    :replant(seed) => if not @has_had_room() { self = Stage(seed, @camera.window) }
    :give_up_town(seed) => self = Stage(seed, @camera.window)
  }
}

fn Stage.toggle_following(edit self, at_once: Bool) {
  claim @camera.is_following != old @camera.is_following

  @camera.toggle_following()
  if at_once { @frame_town(1.0) } else { @glide_left = glide_seconds }
}

fn Stage.tap(edit self, pixel: Vec2, time: Duration) {
  place = @world.town.canopy.place_at(@camera.point_under(pixel)) else return
  if @is_pruning {
    @prune(place.leaf, time)
  } else if not @has_just_pruned(place.leaf, time) {
    _ = @world.dab(place)
  }
}

fn Stage.prune(edit self, leaf: LeafId, time: Duration) {
  @refusal = @world.prune(leaf)
  @is_pruning = @refusal is not none
  if @refusal is none { @pruned_at[leaf] = time }
}

fn Stage.has_just_pruned(self, leaf: LeafId, time: Duration) -> Bool {
  @pruned_at.get(leaf) is some(pruned) and time - pruned < double_click_time
}

fn Stage.take_hold(edit self, at: Vec2, hold: Hold) {
  @let_go()
  @grip = @world.town.canopy.twig_at(at).map(twig => Grip { twig, from: at, hold })
}

fn Stage.let_go(edit self) {
  if @grip.take() is some(grip) { @world.release(grip.twig) }
}

fn Stage.bend_toward(edit self, pixel: Vec2) {
  if edit @grip is some(grip) {
    if grip.hold == :pressed { grip.hold = :dragged }
    @world.bend(grip.twig, grip.from, @camera.point_under(pixel))
  }
}

// One finger bends the twig that it has hold of. Anything else moves the camera, and a second
// finger lets the twig go.
fn Stage.move(edit self, motion: Motion) {
  if motion.pointer_count == 1 and @grip is not none {
    @bend_toward(vec2(F32(motion.x), F32(motion.y)))
    return
  }

  if motion.pointer_count > 1 { @let_go() }
  @camera.steer(motion)
}
