// The cheapest way from every leaf to every other.
import ../canopy/shores { Shores }
import ../rules/gap { GapId, LeafId }

pub data Link { gap: GapId, shores: Shores, cost: F32 }

// Each list has a row for each leaf that a route starts from.
pub type Routes { leaf_count: Size, costs: List<F32>, first_gaps: List<GapId?> }

// A route may start from a leaf that's `closed`, but none leads onto it.
pub fn Routes.new(leaf_count: Size, links: [Link], closed: [LeafId] = []) -> Routes {
  var costs = List.filled(leaf_count * leaf_count, F32.infinity())
  var first_gaps: List<GapId?> = List.filled(leaf_count * leaf_count, none)
  for leaf in 0..leaf_count { costs[leaf * leaf_count + leaf] = 0 }
  for link in links {
    (a, b) = (link.shores.first, link.shores.second)
    for (from, to) in [(a, b), (b, a)] {
      if closed.has(to) { continue }
      cell = from * leaf_count + to
      (costs[cell], first_gaps[cell]) = (link.cost, link.gap)
    }
  }

  var routes = Routes { leaf_count, costs, first_gaps }
  for leaf in 0..leaf_count { routes.try_going_by(leaf) }
  routes
}

// One round of Floyd and Warshall's algorithm.
fn Routes.try_going_by(edit self, via: LeafId) {
  n = @leaf_count
  for from in 0..n {
    first_leg = @costs[from * n + via]
    if not first_leg.is_finite() { continue }
    for to in 0..n {
      cost = first_leg + @costs[via * n + to]
      if cost < @costs[from * n + to] {
        @costs[from * n + to] = cost
        @first_gaps[from * n + to] = @first_gaps[from * n + via]
      }
    }
  }
}

// This is infinite if there's no route.
pub fn Routes.cost(self, from: LeafId, to: LeafId) -> F32 { @costs[from * @leaf_count + to] }

pub fn Routes.joins(self, from: LeafId, to: LeafId) -> Bool { @cost(from, to).is_finite() }

pub fn Routes.first_gap(self, from: LeafId, to: LeafId) -> GapId? {
  @first_gaps[from * @leaf_count + to]
}
