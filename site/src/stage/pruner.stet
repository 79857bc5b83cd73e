// The tool that prunes a leaf.
import ../rules/gap { LeafId }
import ../rules/life { Refusal }
import ../world { World }

// A tap that comes sooner than this after a leaf's pruning is the rest of a double click.
const double_click_time = 500ms

// While it `is_on`, a tap prunes a leaf and dabs nothing. `pruned_at` has the time of the tap that
// last pruned each leaf. The viewer has yet to be told of the `refusal`.
pub type Pruner {
  pub is_on: Bool = false,
  pub readonly pruned_at: Map<LeafId, Duration> = Map(),
  refusal: Refusal? = none,
}

pub fn Pruner.new() -> Pruner { Pruner {} }

// It goes off once it has pruned a leaf, and stays on if it's refused.
pub fn Pruner.prune(edit self, edit world: World, leaf: LeafId, time: Duration) {
  @refusal = world.prune(leaf)
  @is_on = @refusal is not none
  if @refusal is none { @pruned_at[leaf] = time }
}

pub fn Pruner.has_just_pruned(self, leaf: LeafId, time: Duration) -> Bool {
  @pruned_at.get(leaf) is some(pruned) and time - pruned < double_click_time
}

pub fn Pruner.take_refusal(edit self) -> Refusal? { @refusal.take() }
