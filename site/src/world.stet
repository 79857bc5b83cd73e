// The whole world. The page passes it input and steps it, and paint/ draws it.
import shading { Vec2 }
import ./ants/body { Body }
import ./ants/nurse { Nurse }
import ./ants/wandering { somewhere_on }
import ./ants/worker { Worker }
import ./canopy/canopy { Place }
import ./rules/life { Refusal }
import ./town/town { Town, nurse_count }
import ./units { day_seconds, ticks_in }

const first_workers = 70
const first_leaves = 5
const workers_per_room = 5
const most_workers = 260

pub type World {
  pub readonly town: Town,
  pub readonly workers: List<Worker> = [],
  pub readonly nurses: List<Nurse> = [],
}

// `aspect` is the canopy's width over its height.
pub fn World.new(seed: Int, aspect: F32) -> World {
  var world = World { town: Town(seed, aspect) }
  home = world.town.canopy.leaves_around(world.town.canopy.leaves[world.town.nest()].center)
  for k in 0..first_workers { world.hatch_worker(home[k % first_leaves]) }
  for larva in 0..nurse_count { world.hatch_nurse(larva) }
  world
}

fn World.hatch_worker(edit self, leaf: Size) {
  place = somewhere_on(edit @town, leaf)
  @workers.push(Worker { body: Body.hatch(edit @town, place) })
}

fn World.hatch_nurse(edit self, larva: Size) {
  nest = @town.nest()
  place = somewhere_on(edit @town, nest)
  @nurses.push(Nurse { body: Body.hatch(edit @town, place), larva })
}

// Leaves a drop of honeydew, and says whether the leaf could take it. A turning leaf revives.
pub fn World.dab(edit self, place: Place) -> Bool {
  if not @town.ledger.is_alive(place.leaf) { return false }
  @town.ledger.revive(place.leaf)

  // A drop runs in from the very edge.
  spot = place.spot * min(1, 0.6 / max(place.spot.length(), 0.01))
  @town.honeydew.add(Place { ..place, spot }, true)
  true
}

pub fn World.dab_somewhere(edit self) {
  alive = @town.all_leaves().filter(leaf => @town.ledger.is_alive(leaf))
  leaf = alive[@town.rng.below(alive.size)]

  // The drop lands on whichever leaf is on top there.
  place = @town.canopy.place_at(@town.canopy.leaves[leaf].center) else return
  _ = @dab(place)
}

// Starts a leaf turning, or says why it can't.
pub fn World.prune(edit self, leaf: Size) -> Refusal? { @town.ledger.turn(leaf) }

// Holds a twig bent, as by a hand that took it at one point and has moved to another.
pub fn World.bend(edit self, twig: Size, from: Vec2, to: Vec2) {
  @town.canopy.twigs[twig].hold(from, to)
}

pub fn World.release(edit self, twig: Size) { @town.canopy.twigs[twig].held_at = 0 }

pub fn World.start_gust(edit self) { @town.canopy.start_gust() }

pub fn World.step(edit self) {
  @town.step()
  if @town.ticks % ticks_in(1) == 0 { @raise_brood() }

  // A gust comes with each dawn, so that even a finished town has mending to do.
  if @town.ticks % ticks_in(day_seconds) == ticks_in(day_seconds - 20) { @start_gust() }
  worker.step_all(edit @workers, edit @town)

  served = @nurses.filter_map(nurse => nurse.gap())
  for edit nurse in @nurses { nurse.step(edit @town, served) }
}

// The colony grows to fill its rooms. A new worker comes out on a living wall of the newest.
fn World.raise_brood(edit self) {
  rooms = @town.rooms.all
  if @workers.size >= min(first_workers + rooms.size * workers_per_room, most_workers) { return }
  newest = rooms.min_by(room => room.age.to_int_clamped()) else return
  wall = newest.walls.first_where(wall => @town.ledger.is_alive(wall.leaf)) else return
  @hatch_worker(wall.leaf)
}
