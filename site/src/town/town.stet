// All that the ants share: the canopy, the ledger, and the ways from leaf to leaf.
import random { Rng }
import shading { Vec2 }
import ../canopy/canopy { Canopy }
import ../rules/gap { GapId, LeafId, Way }
import ../rules/ledger { Ledger }
import ../units { hundredths, tick }
import ./routes { Link, Routes }
import ./sewing
import ./shores { Shores }
import ./site { Site }
import ./works

pub const nurse_count = 12
const first_sips = 90
const ticks_between_maps = 30

// Each of the ledger's gaps has the site with the same index. `nest` is the queen's leaf.
pub data Town {
  canopy: Canopy,
  ledger: Ledger,
  sites: List<Site>,
  routes: Routes,
  nest: LeafId,
  rng: Rng,
  ticks: Int = 0,
}

// `aspect` is the canopy's width over its height.
pub fn Town.new(seed: Int, aspect: F32) -> Town {
  var rng = random.new(seed), ledger = Ledger(nurse_count)
  canopy = Canopy(edit rng, aspect)
  sites = canopy.neighbors.map(((first, second)) => Site(canopy, Shores { first, second }))
  for id, site in sites {
    ledger.add_gap(canopy.neighbors[id], hundredths(site.width(canopy)))
  }

  for _ in 0..first_sips { ledger.store_sip() }

  nest = canopy.leaves_around(Vec2.zero())[0]
  routes = Routes(canopy.leaves.size, [])
  Town { canopy, ledger, sites, routes, nest, rng }
}

pub fn Town.time(self) -> F32 { F32(@ticks) * tick }

pub fn Town.step(edit self) {
  @ticks += 1
  @canopy.step(@time())
  works.haul(edit self)
  sewing.bind(edit self)
  for gap, edit site in @sites {
    site.move_gate(@canopy)
    @ledger.measure(gap, hundredths(site.width(@canopy)))
  }

  if @ticks % ticks_between_maps == 1 { @map_routes() }
}

// What a crossing costs, as so much more walking.
table toll(way: Way) -> F32 {
  :seam    => 0
  :contact => 6
  :chain   => 10
}

fn Town.map_routes(edit self) {
  var links = List<Link>()
  for id, gap in @ledger.gaps {
    way = gap.way() else continue
    links.push(Link { gap: id, leaves: gap.leaves, cost: @sites[id].walk(@canopy) + toll(way) })
  }

  @routes = Routes(@canopy.leaves.size, links)
}
