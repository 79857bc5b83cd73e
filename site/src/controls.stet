// The page's state: how it's playing, and what the viewer has done that the stage hasn't heard yet.
import browser
import shading { Vec2, saturate, vec2 }
import extra/gestures
import widgets/dialog
import widgets/shortcuts
import widgets/toasts
import ./rules/life { Refusal }
import ./stage/stage { Input, Stage }

// A command that `repeats` goes on for as long as its key is held.
pub table Command | label: Str                             | keys: Str | repeats: Bool {
  dab             | "Dab honeydew somewhere"               | "h"       | false
  pause           | "Pause"                                | "p"       | false
  hurry           | "Hurry"                                | "f"       | false
  follow          | "Follow the town"                      | "c"       | false
  prune           | "Prune a leaf"                         | "x"       | false
  gust            | "Blow a gust"                          | "g"       | false
  replant         | "Grow a new canopy"                    | "n"       | false
  help            | "How it works"                         | "?"       | false
  up              | "Move the ring up"                     | "w"       | true
  left            | "Move the ring left"                   | "a"       | true
  down            | "Move the ring down"                   | "s"       | true
  right           | "Move the ring right"                  | "d"       | true
  tap             | "Dab honeydew or prune at the ring"    | "t"       | false
  grab            | "Hold the twig at the ring, or let go" | "b"       | false
}

pub const commands = Command.all.map(id => shortcuts.Command { id, label: id.label, keys: id.keys })

fn wants_less_motion() -> Bool { Window.matches_media("(prefers-reduced-motion: reduce)") }

pub var is_paused = wants_less_motion()
pub var is_hurried = false
pub var shows_help = false

// The ring stands in for a pointer while the keys are in use. Its place is a share of the window.
pub var ring: Vec2? = none

// How many steps the world takes in the time of one.
pub live speed = if @is_paused { 0 } else if @is_hurried { 4 } else { 1 }

// These are the stage's, as of the last frame.
pub var is_following = true
pub var is_pruning = false
pub var is_holding_by_key = false
var has_had_room = false

var pointers = gestures.Pointers.new()
var listener = shortcuts.Listener()
var inputs: List<Input> = []

pub fn take_inputs() -> List<Input> { replace(edit @inputs, []) }

pub fn watch(stage: Stage) {
  @is_following = stage.camera.is_following
  @is_pruning = stage.pruner.is_on
  @is_holding_by_key = stage.hand.is_holding_by_key()
  @has_had_room = stage.has_had_room()
}

table reason_for(refusal: Refusal) -> Str {
  :nest      => "That's the nest, which can't be pruned."
  :not_green => "Only a green leaf can be pruned."
  :too_many  => "Six leaves are already turning or growing back."
}

pub fn explain(refusal: Refusal) { toasts.show(reason_for(refusal)) }

// A busy page hears an event late, so this goes by the event's own time stamp.
fn time_of(time_stamp: F64) -> Duration { Duration.from_ms(time_stamp.to_int_clamped()) }

pub fn run(command: Command, time_stamp: F64) {
  match command {
    :dab => @inputs.push(:dab_somewhere)
    :pause => @is_paused = not @is_paused
    :hurry => @is_hurried = not @is_hurried
    :follow => @inputs.push(:toggle_following(wants_less_motion()))
    :prune => @inputs.push(:toggle_pruning)
    :gust => @inputs.push(:gust)
    :replant => if @has_had_room { ask_to_replant() } else { @inputs.push(:replant(new_seed())) }
    :help => @shows_help = true
    :up => @inputs.push(:reach(move_ring(0, -1)))
    :left => @inputs.push(:reach(move_ring(-1, 0)))
    :down => @inputs.push(:reach(move_ring(0, 1)))
    :right => @inputs.push(:reach(move_ring(1, 0)))
    :tap => @inputs.push(:tap(move_ring(0, 0), time_of(time_stamp)))
    :grab => @inputs.push(:grab_or_release(move_ring(0, 0)))
  }
}

action ask_to_replant() {
  skip if running

  is_sure = await dialog.confirm(
    "Start over?",
    detail: "This town will be lost.",
    accept: Command.replant.label,
    decline: "Keep this town",
    is_destructive: true,
  )
  if is_sure { give_up_town() }
}

pub fn give_up_town() { @inputs.push(:give_up_town(new_seed())) }

fn new_seed() -> Int { Random.below(1_000_000) }

const pixels_per_ring_step = 16

// Shows the ring, moves it by so many steps, and gives the pixel that it's at.
fn move_ring(across: F32, down: F32) -> Vec2 {
  (width, height) = Window.size()
  window = vec2(F32(max(width, 1)), F32(max(height, 1)))
  moved = (@ring else vec2(0.5, 0.5)) + vec2(across, down) * pixels_per_ring_step / window
  share = moved.map(saturate)
  @ring = share
  share * window
}

pub fn close_help() { @shows_help = false }

pub fn press_key(event: KeyEvent) {
  if @listener.press(event, commands) is some(command) {
    if command.repeats or not event.repeat { run(command, event.time_stamp) }
  } else if event.key == "Escape" {
    @inputs.push(:stop_pruning)
  } else if camera_motion(event) is some(motion) {
    @inputs.push(:move(motion))
  }
}

// No button has a use for these keys, so they're the camera's wherever the focus is.
fn camera_motion(event: KeyEvent) -> gestures.Motion? {
  (width, height) = Window.size()
  gestures.key(KeyEvent { ..event, target_is_self: true }, F64(width), F64(height))
}

// ## The pointer

// A finger and a pen's tip count as this button too.
const main_button = 0

fn pixel_of(event: PointerEvent) -> Vec2 { vec2(F32(event.x), F32(event.y)) }

pub fn press(event: PointerEvent) {
  if event.button != main_button { return }
  @ring = none
  @pointers.press(event)

  // A second finger lets the twig go as it lands.
  @inputs.push(if @pointers.count() == 1 { :press(pixel_of(event)) } else { :release })
}

pub fn move(event: PointerEvent) {
  if @pointers.move(event) is some(motion) { @inputs.push(:move(motion)) }
}

pub fn lift(event: PointerEvent) {
  if @pointers.lift(event) {
    @inputs.push(:tap(pixel_of(event), time_of(event.time_stamp)))
  }

  @inputs.push(:release)
}

pub fn cancel(event: PointerEvent) {
  @pointers.cancel(event)
  @inputs.push(:release)
}

pub fn turn_wheel(event: PointerEvent) {
  event.prevent_default()
  @inputs.push(:move(gestures.wheel(event, always_zooms: true)))
}
