// All that the ants share: the canopy, the ledger, and the ways from leaf to leaf.
import random { Rng }
import shading { Vec2, direction }
import ../canopy/canopy { Canopy, Place }
import ../canopy/windfall { Windfall, flight_seconds }
import ../rules/gap { GapId, LeafId, Way }
import ../rules/ledger { Ledger }
import ../rules/life { Lives }
import ../units { farthest, hundredths, random_between, tick, ticks_in }
import ./honeydew { Honeydew }
import ./passage
import ./rooms { Rooms }
import ./routes { Link, Routes }
import ./seasons
import ./sewing { Glint, glint_seconds }
import ./site { Site }
import ./trails { Trails }
import ./works

pub const nurse_count = 12
const first_sips = 90
const least_reserve = 24
const ticks_between_maps = 30
const wild_drops = 3

// To an ant that would rather build than go around, a new seam costs this much walking, and more
// for a wide gap.
const building_toll: F32 = 12

// Each of the ledger's gaps has the site with the same index. `routes` go by the ways that are
// open, and `wishes` also by those that could be built. Leaves turn by themselves after the step
// `clock_start`.
pub data Town {
  canopy: Canopy,
  ledger: Ledger,
  sites: List<Site>,
  routes: Routes,
  wishes: Routes,
  rooms: Rooms,
  trails: Trails,
  honeydew: Honeydew = Honeydew(),
  glints: List<Glint> = [],
  windfalls: List<Windfall> = [],
  rng: Rng,
  ticks: Int = 0,
  clock_start: Int = seasons.latest_start,
}

// `aspect` is the canopy's width over its height.
pub fn Town.new(seed: Int, aspect: F32) -> Town {
  claim result.ledger.silk.gathered == 90

  var rng = random.new(seed)
  canopy = Canopy(edit rng, aspect)
  nest = canopy.leaves_around(Vec2.zero())[0]
  var ledger = Ledger(nurse_count, Lives(canopy.leaves.size, nest))
  sites = canopy.neighbors.map(shores => Site(canopy, shores))
  for site in sites {
    ledger.add_gap((site.shores.first, site.shores.second), hundredths(site.width(canopy)))
  }

  for _ in 0..first_sips { ledger.store_sip() }

  routes = Routes(canopy.leaves.size, [])
  Town {
    canopy,
    ledger,
    sites,
    routes,
    wishes: routes,
    rooms: Rooms(canopy.leaves.size),
    trails: Trails(canopy.leaves.size),
    rng,
  }
}

// The queen's leaf.
pub fn Town.nest(self) -> LeafId { @ledger.lives.nest }

pub fn Town.time(self) -> F32 { F32(@ticks) * tick }

pub fn Town.all_leaves(self) -> List<LeafId> { List.filled_by(@canopy.leaves.size, id => Size(id)) }

// Such a colony has to forage before it builds, or its teams would all wait for silk in vain.
pub fn Town.is_short_of_silk(self) -> Bool {
  @ledger.silk.larder + @ledger.silk.larvae.sum() < least_reserve
}

pub fn Town.step(edit self) {
  @ticks += 1
  has_changed = seasons.step(edit self)
  @move_leaves()
  @rooms.step()
  @honeydew.step()
  for edit glint in @glints { glint.age += tick }
  @glints.retain(glint => glint.age < glint_seconds)
  for edit windfall in @windfalls { windfall.seconds += tick }
  @windfalls.retain(windfall => windfall.seconds < flight_seconds)

  // The slower jobs take turns, so that no frame has them all. But no route may lead onto a leaf
  // that has just withered, and no room may outlast one that has fallen.
  if has_changed or @ticks % ticks_between_maps == 1 { @map_routes() }
  if has_changed or @ticks % ticks_between_maps == 15 {
    @rooms.survey(@canopy, @sites, seasons.holes(self))
  }

  if @ticks % 10 == 0 { @fade_traffic(10 * tick) }
  if @ticks % ticks_in(6) == 1 { @drip() }
}

// The gaps are measured last, so that the ants go by where the edges really are.
fn Town.move_leaves(edit self) {
  @canopy.step(@time())
  works.haul(edit self)
  sewing.bind(edit self)
  for gap, edit site in @sites {
    if [site.shores.first, site.shores.second].any(leaf => @ledger.lives.phase(leaf).is_absent()) {
      @ledger.measure(gap, farthest, farthest)
      continue
    }

    site.move_gate(@canopy)
    @ledger.measure(gap, hundredths(site.width(@canopy)), hundredths(site.narrowest(@canopy)))
  }
}

fn Town.fade_traffic(edit self, seconds: F32) {
  @trails.fade(seconds)
  for edit site in @sites { site.traffic *= 1 - seconds * 0.1 }
}

// Bugs in the branches above drip honeydew on the town, and on the leaves just beyond it.
fn Town.drip(edit self) {
  @honeydew.evaporate()
  if @honeydew.drops.count(drop => not drop.is_dabbed) >= wild_drops { return }

  around = @canopy.leaves_around(@canopy.leaves[@nest()].center)
  reached = around.count(leaf => @routes.joins(@nest(), leaf))
  leaf = around[1 + @rng.below(min(reached + 7, around.size - 1))]
  spot = direction(random_between(edit @rng, 0, 6)) * 0.3
  if @ledger.is_alive(leaf) { @honeydew.add(Place { leaf, spot }, false) }
}

// What a crossing costs, as so much more walking.
pub table toll(way: Way) -> F32 {
  :seam    => 0
  :contact => 6
  :chain   => 10
}

fn Town.map_routes(edit self) {
  open = @open_links()
  closed = @all_leaves().filter(leaf => not @ledger.is_alive(leaf))
  @routes = Routes(@canopy.leaves.size, open, closed: closed)
  usual = open + @links_to_build(gap => works.is_narrow(self, gap))
  @wishes = Routes(@canopy.leaves.size, usual, closed: closed)

  // Sewing draws the town in, and can leave an outer leaf with only wide gaps around it.
  for gap, edit site in @sites {
    site.is_last_resort =
      @ledger.is_alive_at(gap) and not @wishes.joins(site.shores.first, site.shores.second)
  }

  last_resorts = @links_to_build(gap => @sites[gap].is_last_resort)
  if not last_resorts.is_empty() {
    @wishes = Routes(@canopy.leaves.size, usual + last_resorts, closed: closed)
  }
}

fn Town.open_links(self) -> List<Link> {
  var links = List<Link>()
  for gap, site in @sites {
    way = @ledger.gaps[gap].way() else continue
    walk = if way == :contact {
      passage.shortest_walk(self, gap, site.shores.first, site.between_middles(@canopy))
    } else {
      site.walk(@canopy)
    }

    links.push(Link { gap, shores: site.shores, cost: walk + toll(way) })
  }

  links
}

// The ways that could be built, over the gaps that are wanted.
fn Town.links_to_build(self, is_wanted: fn(GapId) -> Bool) -> List<Link> {
  var links = List<Link>()
  for gap, site in @sites {
    if not is_wanted(gap) or not works.is_ready_for_work(self, gap) { continue }
    if @ledger.gaps[gap].way() is not none { continue }
    cost = site.walk(@canopy) + building_toll + site.width(@canopy) * 2
    links.push(Link { gap, shores: site.shores, cost })
  }

  links
}
