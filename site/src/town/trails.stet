// The scent that foragers leave. It does nothing but show where the traffic runs.
import shading { Vec2, mix, vec2 }
import ../rules/gap { LeafId }

// Each leaf has a grid of its own, which covers its outline and so moves along with it.
const columns = 22
const rows = 12
const cells = columns * rows

pub type Trails { pub readonly scent: List<F32> }

pub fn Trails.new(leaf_count: Size) -> Trails {
  Trails { scent: List.filled(leaf_count * cells, 0) }
}

// `on_leaf` is a point in the leaf's outline.
pub fn Trails.mark(edit self, leaf: LeafId, on_leaf: Vec2) {
  edit scent = @scent[cell_at(leaf, on_grid(on_leaf) + vec2(0.5, 0.5))]
  scent = mix(scent, 1, 0.014)
}

pub fn Trails.fade(edit self, seconds: F32) {
  for edit scent in @scent { scent *= 1 - seconds * 0.07 }
}

pub fn Trails.wipe(edit self, leaf: LeafId) { @scent[leaf * cells..(leaf + 1) * cells].fill(0) }

// How strong the scent is, from 0 to 1. A shader calls this with its copy of `Trails.scent`.
pub fn scent_at(scent: [F32], leaf: Int, on_leaf: Vec2) -> F32 {
  at = on_grid(on_leaf)
  var sum: F32 = 0
  for corner in [vec2(0, 0), vec2(1, 0), vec2(0, 1), vec2(1, 1)] {
    nearness = vec2(1, 1) - (at.map(shading.fract) - corner).abs()
    sum += (scent.get(cell_at(leaf, at + corner)) else 0) * nearness.x * nearness.y
  }

  sum
}

fn on_grid(on_leaf: Vec2) -> Vec2 { (on_leaf + vec2(1, 1)) / 2 * vec2(columns - 1, rows - 1) }

fn cell_at(leaf: Int, at: Vec2) -> Int {
  leaf *% cells +% at.y.to_int_clamped(0, rows - 1) * columns +% at.x.to_int_clamped(0, columns - 1)
}
