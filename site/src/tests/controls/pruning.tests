// Pruning a leaf, and the taps that come just after. world/leaf_life.tests has what becomes of it.
import shading { Vec2, vec2 }
import test_tabs { BrowserTab, css, role, wait }
import ../../rules/life { Refusal }
import ../../stage/stage { Input, Stage, head_start_seconds }
import ../helpers/inputs { drag_to, held_twigs, pixel_of_leaf, step_for, window }
import ../helpers/page { Pace, click, is_announced, is_pruning, open_page, play_frames }
import ../helpers/picture { color_of, develop, gilding_on, is_gold }
import ../helpers/worlds { dab_at, phase_of }

// ## On the stage alone

fn tap_to_prune(edit stage: Stage, leaf: Size) -> Refusal? {
  if not stage.pruner.is_on { stage.apply(:toggle_pruning) }
  stage.apply(:tap(pixel_of_leaf(stage, leaf), 0s))
  stage.take_refusal()
}

test "pruning takes one green leaf, dabs nothing, and stays on if it's refused" {
  set_time_limit(2m)
  var stage = Stage(1, window)
  step_for(edit stage, 150 - head_start_seconds)
  drops = copy stage.world.town.honeydew.drops
  expect tap_to_prune(edit stage, 44) == :nest and stage.pruner.is_on
  stage.apply(:tap(vec2(-900, 0), 0s))
  expect stage.take_refusal() is none and stage.pruner.is_on

  for leaf in [15, 22, 23, 42, 43, 51] {
    expect tap_to_prune(edit stage, leaf) is none and not stage.pruner.is_on
    expect phase_of(stage.world, leaf) == :turning
  }

  expect tap_to_prune(edit stage, 15) == :not_green and stage.pruner.is_on
  expect tap_to_prune(edit stage, 34) == :too_many and stage.pruner.is_on
  expect phase_of(stage.world, 15) == :turning and phase_of(stage.world, 34) == :green
  expect stage.world.town.honeydew.drops == drops

  stage.apply(each(Input.toggle_pruning, :stop_pruning))
  stage.apply(:tap(pixel_of_leaf(stage, 15), 1s))
  expect phase_of(stage.world, 15) == :green
}

test "a bud can't be pruned, and a tap where a leaf has fallen is a tap on the sky" {
  var stage = Stage(1, window)
  expect tap_to_prune(edit stage, 54) is none
  hung_at = stage.world.town.canopy.leaves[54].center
  step_for(edit stage, 35)
  stage.apply(:toggle_pruning)
  stage.apply(:tap(stage.camera.pixel_of(hung_at), 35s))
  expect stage.take_refusal() is none and stage.pruner.is_on
  step_for(edit stage, 20)
  expect phase_of(stage.world, 54) == :bud and tap_to_prune(edit stage, 54) == :not_green
}

test "a drag still bends a twig while pruning is on, and a new canopy turns it off" {
  var stage = Stage(1, window)
  stage.apply(:toggle_pruning)
  from = pixel_of_leaf(stage, 30)
  stage.apply(:press(from))
  stage.apply(drag_to(from + vec2(60, 0)))
  expect held_twigs(stage) == 1 and stage.pruner.is_on and phase_of(stage.world, 30) == :green
  stage.apply(each(Input.replant(2), :give_up_town(2)))
  expect not stage.pruner.is_on
}

type Target = Int where 0 <= it < 3
type Deed = prune(Target) | dab(Target) | dab_somewhere

table Pause | ms: Int {
  no_time   | 0
  double    | 150
  just_less | 499
  half      | 500
}

test "a tap dabs its leaf unless that one was pruned less than half a second ago" (
  deeds: List<(Pause, Deed)>,
) {
  set_time_limit(4m)
  var stage = Stage(1, window), now = 0, pruned: List<Int?> = [none, none, none]
  leaves: List<Size> = [15, 22, 43]
  for (pause, deed) in deeds {
    now += pause.ms
    var wanted = copy stage.world
    match deed {
      :prune(k) => {
        if wanted.prune(leaves[k]) is none { pruned[k] = now }
        stage.apply(:toggle_pruning)
        stage.apply(:tap(pixel_of_leaf(stage, leaves[k]), 1ms * now))
        stage.apply(:stop_pruning)
      }
      :dab(k) => {
        pixel = pixel_of_leaf(stage, leaves[k])
        if (pruned[k] else -500) + 500 <= now {
          expect dab_at(edit wanted, stage.camera.point_under(pixel))
        }

        stage.apply(:tap(pixel, 1ms * now))
      }
      :dab_somewhere => {
        wanted.dab_somewhere()
        stage.apply(:dab_somewhere)
      }
    }

    expect stage.world.town.honeydew == wanted.town.honeydew
    expect stage.world.town.ledger.lives == wanted.town.ledger.lives
  }
}

// ## On the page

test "X and its button turn pruning on, and X, Escape or a new canopy turns it off" with test_tabs {
  set_time_limit(4m)
  (tab, _) = open_page()
  for key in ["x", "escape", "n"] {
    for is_by_key in [true, false] {
      expect not is_pruning(tab)
      if is_by_key { tab.press("x") } else { tab.click(role(:button, "Prune a leaf")) }
      expect is_pruning(tab) and tab.has_text(css("main > header"), "Tap a leaf to prune it.")

      // By now the button's tooltip is showing.
      wait(2s)
      tab.press(key)
    }
  }

  tab.press("escape")
  expect not is_pruning(tab) and tab.has_text(css("main > header"), "Tap a leaf to dab honeydew.")
}

test "T prunes the leaf at the ring, and a refusal is a line that goes by itself" with test_tabs {
  set_time_limit(4m)
  (tab, stage) = open_page()
  under_ring = stage.world.town.canopy.place_at(stage.camera.point_under(stage.camera.window / 2))
  expect under_ring is some(place) and place.leaf != stage.world.town.nest()
  for key in ["x", "t"] { tab.press(key) }
  expect not is_pruning(tab)
  for key in ["x", "t"] { tab.press(key) }
  expect is_announced(tab, "Only a green leaf can be pruned.") and is_pruning(tab)
  wait(6s)
  expect not is_announced(tab, "Only a green leaf can be pruned.") and is_pruning(tab)
}

// ## Double clicks

const first = vec2(520, 200)
const other = vec2(180, 200)

// Whether the leaf at a pixel looks to be turning, and whether it has a drop from a dab there.
fn look_at(tab: BrowserTab, stage: Stage, pixel: Vec2) -> (Bool, Bool) {
  var dabbed = copy stage.world
  expect dab_at(edit dabbed, stage.camera.point_under(pixel))
  drop = dabbed.town.honeydew.drops.last() else panic("it was dabbed")
  develop(tab)
  is_turning = gilding_on(tab, stage, drop.place.leaf) >= 8
  has_drop = is_gold(color_of(tab, stage, dabbed.town.canopy.locate(drop.place)))
  tab.set_gpu_drawing(false)
  (is_turning, has_drop)
}

test "a double click prunes a leaf, and a click a second later revives it, at any speed"
    with test_tabs {
  set_time_limit(10m)
  var (tab, stage) = open_page()
  pace = each(Pace.paused, :usual, :hurried)
  tab.press("x")
  click(tab, first)
  play_frames(tab, edit stage, 3, pace)
  click(tab, first)
  expect look_at(tab, stage, first) == (true, false) and not is_pruning(tab)

  play_frames(tab, edit stage, 16, pace)
  click(tab, first)
  expect look_at(tab, stage, first) == (false, true)
}

test "a click on another leaf just after a pruning dabs that one" with test_tabs {
  set_time_limit(4m)
  var (tab, stage) = open_page()
  expect look_at(tab, stage, other) == (false, false)
  tab.press("x")
  click(tab, first)
  play_frames(tab, edit stage, 3, :usual)
  click(tab, other)
  expect look_at(tab, stage, first) == (true, false) and look_at(tab, stage, other) == (false, true)
}

test "T or a click can't undo T's pruning for half a second" with test_tabs {
  set_time_limit(4m)
  (tab, _) = open_page()
  for key in ["x", "t"] { tab.press(key) }
  wait(450ms)
  tab.press("t")
  click(tab, vec2(400, 250))
  for key in ["x", "t"] { tab.press(key) }
  expect is_announced(tab, "Only a green leaf can be pruned.") and is_pruning(tab)

  // This time T revives the leaf, so it can be pruned again.
  for key in ["escape", "t", "x", "t"] { tab.press(key) }
  expect not is_pruning(tab)
}
