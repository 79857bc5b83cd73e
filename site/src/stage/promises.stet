// What Stage.apply claims for every input. Each of these compares a stage `before` and `after` one.
import ./stage { Input, Stage }

// A town that has had a room keeps its rooms, seams, ants and silk, unless it's given up.
pub spec fn keeps_its_town(before: Stage, input: Input, after: Stage) -> Bool {
  (was, now) = (before.world.town, after.world.town)
  if not was.rooms.has_had_any or input is :give_up_town(_) { return true }
  identical(now.rooms, was.rooms)
    and identical(now.sites, was.sites)
    and identical(now.ledger.gaps, was.ledger.gaps)
    and identical(now.ledger.ants, was.ledger.ants)
    and identical(now.ledger.silk, was.ledger.silk)
    and (input is :tap(_, _) | :dab_somewhere or identical(now.ledger, was.ledger))
}

// A tap that's meant to prune dabs nothing.
pub spec fn pruning_dabs_nothing(before: Stage, input: Input, after: Stage) -> Bool {
  if input is not :tap(_, _) or not before.pruner.is_on { return true }
  identical(after.world.town.honeydew, before.world.town.honeydew)
}

// A tap that prunes a leaf is remembered, and for half a second no tap can revive that leaf.
pub spec fn double_click_revives_nothing(before: Stage, input: Input, after: Stage) -> Bool {
  :tap(_, time) = input else return true
  every leaf, life in before.world.town.ledger.lives.all {
    after.world.town.ledger.lives.all.get(leaf) == life
      or if before.pruner.is_on {
        after.pruner.pruned_at.get(leaf) == time
      } else {
        not (before.pruner.pruned_at.get(leaf) is some(pruned) and time - pruned < 500ms)
      }
  }
}

// The camera changes nothing in the world. The wheel and the keys move it with no pointer down, and
// a pointer moves it if there's no twig in hand.
pub spec fn camera_leaves_world_alone(before: Stage, input: Input, after: Stage) -> Bool {
  is_for_camera = match input {
    :toggle_following(_) => true
    :move(motion) => motion.pointer_count == 0 or not before.hand.is_holding()
    else => false
  }

  not is_for_camera or identical(after.world, before.world)
}

// A twig is only held with no sign of it from a pointer's press until its release.
pub spec fn hold_is_shown(before: Stage, input: Input, after: Stage) -> Bool {
  not after.hand.is_holding_unseen()
    or input is :press(_)
    or (before.hand.is_holding_unseen() and input is not :release)
}

// A hold that the key takes counts as the key's until it's let go, and no other does.
pub spec fn key_keeps_its_hold(before: Stage, input: Input, after: Stage) -> Bool {
  is_by_key =
    input is :grab_or_release(_) or (before.hand.is_holding_by_key() and input is not :press(_))
  not after.hand.is_holding() or after.hand.is_holding_by_key() == is_by_key
}
