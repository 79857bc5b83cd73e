// Opening the page and using its controls. It starts paused, so it shows exactly the stage that a
// test builds for itself. Most of these helpers do the same to both, and so keep them in step.
import shading { Vec2, vec2 }
import test_tabs { BrowserTab, css, open_blank_tab, role, wait }
import extra/gestures { Motion }
import ../../stage/stage { Stage, head_start_seconds }
import ../../tally { Tally }
import ../../units { ticks_in }
import ./inputs { step_for }
import ./picture { develop, elbow_room }

const frames_per_second = 20

// It's paused because the viewer asks for less motion, unless it `is_playing`.
pub fn open_page(
  width: Int = 800,
  height: Int = 500,
  has_touch: Bool = false,
  is_playing: Bool = false,
) -> (BrowserTab, Stage) {
  tab = open_blank_tab()
  if has_touch { tab.add_touch_screen() }
  tab.add_gpu()
  tab.set_gpu_drawing(false)
  tab.resize(width, height)
  tab.set_reduced_motion(not is_playing)
  tab.visit("/")
  tab.set_frame_rate(frames_per_second)
  wait(100ms)
  (tab, Stage(1, vec2(F32(width), F32(height))))
}

// These are in seconds from the world's first step.
pub const first_afternoon = 121
pub const first_midnight = 215

// A laptop's window on the whole canopy, paused when the world is so many seconds old.
pub fn open_whole_town(seconds: Int) -> (BrowserTab, Stage) {
  var (tab, stage) = open_page(width: 1280, height: 800)
  tab.press("0")
  stage.apply(:move(Motion { x: 0.0, y: 0.0, scale: 0.0 }))
  play_for(tab, edit stage, seconds - head_start_seconds)
  (tab, stage)
}

// ## Playing

// The world takes so many `steps` in a frame. The `keys` take a paused page to that pace, and back.
pub table Pace | steps: Int | keys: Str {
  paused       | 0          | ""
  usual        | 3          | "p"
  hurried      | 12         | "p f"
}

// Lets some frames pass on a paused page, and pauses it again. It draws nothing.
pub fn play_frames(tab: BrowserTab, edit stage: Stage, frames: Int, pace: Pace) {
  tab.set_gpu_drawing(false)
  for key in pace.keys.words() { tab.press(key) }
  wait(1s * frames / frames_per_second)
  for key in pace.keys.words() { tab.press(key) }
  for _ in 0..frames * pace.steps { stage.step() }
}

// Hurries through so many of the world's seconds, and then draws it.
pub fn play_for(tab: BrowserTab, edit stage: Stage, seconds: Int) {
  play_frames(tab, edit stage, ticks_in(seconds) / Pace.hurried.steps, :hurried)
  develop(tab)
}

pub fn seconds_until(take stage: Stage, has_happened: fn(Stage) -> Bool) -> Int {
  for seconds in 1..120 {
    step_for(edit stage, 1)
    if has_happened(stage) { return seconds }
  }

  panic("it never happened")
}

// ## Pointing and pressing

pub fn point_at(tab: BrowserTab, stage: Stage, at: Vec2) {
  pixel = stage.camera.pixel_of(at)
  tab.point_at(css("canvas"), F64(pixel.x), F64(pixel.y))
}

// Taps a pixel, on the page alone.
pub fn click(tab: BrowserTab, pixel: Vec2) {
  tab.point_at(css("canvas"), F64(pixel.x), F64(pixel.y))
  tab.pointer_down()
  tab.pointer_up()
}

// Taps a point, on the page and on the stage. The stage's clock stands still.
pub fn tap_at(tab: BrowserTab, edit stage: Stage, at: Vec2) {
  pixel = stage.camera.pixel_of(at)
  click(tab, pixel)
  stage.apply(:tap(pixel, 0s))
}

pub fn tap_leaf(tab: BrowserTab, edit stage: Stage, leaf: Size) {
  middle = stage.world.town.canopy.leaves[leaf].center
  tap_at(tab, edit stage, middle)
}

pub fn press_x(tab: BrowserTab, edit stage: Stage) {
  tab.press("x")
  stage.apply(:toggle_pruning)
}

// Takes hold of a point and moves it, on the page and on the stage. It doesn't let go.
pub fn drag(tab: BrowserTab, edit stage: Stage, from: Vec2, to: Vec2) {
  point_at(tab, stage, from)
  tab.pointer_down()
  point_at(tab, stage, to)
  drag_on(edit stage, from, to)
}

pub fn drag_on(edit stage: Stage, from: Vec2, to: Vec2) {
  pixel = stage.camera.pixel_of(to)
  stage.apply(:press(stage.camera.pixel_of(from)))
  stage.apply(:move(Motion { x: F64(pixel.x), y: F64(pixel.y), pointer_count: 1 }))
}

pub fn under_ring(tab: BrowserTab, stage: Stage) -> Vec2 {
  box = tab.bounding_box(css(".ring"))
  stage.camera.point_under(vec2(F32(box.x + box.width / 2), F32(box.y + box.height / 2)))
}

// Holds a key down until the ring is well inside a leaf, with no ant or honeydew near it.
pub fn steer_ring(tab: BrowserTab, stage: Stage, key: Str) -> Vec2 {
  town = stage.world.town
  tab.key_down(key)
  for _ in 0..20 {
    at = under_ring(tab, stage)
    if town.canopy.place_at(at) is some(place) and place.spot.length() < 0.6 {
      is_bare = town.honeydew.drops.all(drop => drop.place.leaf != place.leaf)
      if is_bare and elbow_room(stage, at) > 300 {
        tab.key_up(key)
        return at
      }
    }

    tab.key_repeat(key)
  }

  panic("the ring met no bare leaf")
}

// ## Reading the panel

pub fn figures(tab: BrowserTab) -> Tally {
  shown = tab.texts(css("main > footer dd")).map(text => text.to_int() else panic("it's a number"))
  [ants, teams, silk, streets, rooms] = shown else panic("there are five figures")
  Tally { ants, teams, silk, streets, rooms }
}

pub fn is_pruning(tab: BrowserTab) -> Bool { is_on(tab, "Prune a leaf") }

pub fn is_following(tab: BrowserTab) -> Bool { is_on(tab, "Follow the town") }

fn is_on(tab: BrowserTab, button: Str) -> Bool {
  wait(100ms)
  tab.attribute(role(:button, button), "aria-pressed") == "true"
}

// Screen readers hear what's put in a live region.
pub fn is_announced(tab: BrowserTab, line: Str) -> Bool {
  wait(100ms)
  tab.is_visible(line) and tab.has_text(css(".toasts[aria-live]"), line)
}

pub const waiting_line =
  "Waiting for the graphics to come back. Your town is kept unless you reload."
