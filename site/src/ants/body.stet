// An ant's body, and how it walks. The ledger says which leaf it's on.
import shading { Vec2, direction, random, sin }
import ../canopy/canopy { Place }
import ../canopy/leaf { Leaf, Spot, on_outline }
import ../rules/gap { GapId, LeafId, touching_width }
import ../rules/ledger { AntId }
import ../town/contact { Trip }
import ../town/passage
import ../town/team { Station }
import ../town/town { Town, toll }
import ../units { hundredths, tick }

const walking_speed: F32 = 8.5
const turning_rate: F32 = 11

// An ant doesn't turn around for a move that's shorter than this.
const shuffle: F32 = 0.6

// Finding the best crossing is slow. So an ant looks for it once in so many steps on its way there,
// and again as it arrives.
const ticks_between_looks = 15

// An ant stands `reach` away from its spot. That's zero unless it's out over a gap, in a chain or
// on its way across. `stride` is how far its legs have carried it, and `haste` fades from 1 after a
// road.
pub type Body {
  pub readonly id: AntId,
  pub readonly at: Vec2,
  pub readonly facing: Vec2,
  pub readonly stride: F32 = 0,
  spot: Spot,
  reach: Vec2 = Vec2.zero(),
  haste: F32 = 0,
  aim: Aim? = none,
}

// The spot where an ant means to step off across a gap.
data Aim { gap: GapId, spot: Spot }

pub type Journey = under_way | arrived | no_route | held_up(GapId)

pub fn Body.hatch(edit town: Town, place: Place) -> Body {
  id = town.ledger.hatch(place.leaf)
  Body { id, at: town.canopy.locate(place), facing: direction(F32(id)), spot: place.spot }
}

pub fn Body.leaf(self, town: Town) -> LeafId { town.ledger.ants[@id].leaf }

// Where it can start a walk from. An ant that isn't even touching its leaf first has to come down.
pub fn Body.footing(self, town: Town) -> Place {
  id = @leaf(town)
  leaf = town.canopy.leaves[id]
  nearest = leaf.spot_at(@at) else contact.nearest_on_rim(leaf, @at)
  is_touching = hundredths((leaf.place(nearest) - @at).length()) <= touching_width
  Place { leaf: id, spot: if is_touching { nearest } else { @spot } }
}

// Has the next walk start from its footing, wherever it was making for.
pub fn Body.set_out(edit self, town: Town) { @anchor(town, @footing(town).spot) }

// Moves the body along with its leaf.
pub fn Body.ride(edit self, town: Town) {
  @at = town.canopy.leaves[@leaf(town)].place(@spot) + @reach
  @haste = max(@haste - tick, 0)
}

// Takes one step toward a place, by the best route that's open. An ant that `would_build` goes
// by the best that could be, and is held up at its first open gap.
pub fn Body.travel(edit self, edit town: Town, goal: Place, would_build: Bool = false) -> Journey {
  routes = if would_build { town.wishes } else { town.routes }
  @travel_by(edit town, goal, routes.first_gap(@leaf(town), goal.leaf))
}

// Takes one step toward a place, straight over to its leaf if there's a way, and else by the
// routes.
pub fn Body.make_for(edit self, edit town: Town, goal: Place) -> Journey {
  gap = town.ledger.way_between(@leaf(town), goal.leaf) else return @travel(edit town, goal)
  @travel_by(edit town, goal, gap)
}

// Whether its leaf has withered under it.
pub fn Body.must_leave(self, town: Town) -> Bool { not town.ledger.is_alive(@leaf(town)) }

// Takes one step off a withered leaf, or waits if there's no way. Says whether it's standing on a
// living one.
pub fn Body.leave(edit self, edit town: Town) -> Bool {
  exit = @way_out(town) else return @come_down(edit town) and not @must_leave(town)
  far = town.sites[exit].shores.other_than(@leaf(town))
  _ = @travel_by(edit town, Place { leaf: far, spot: Vec2.zero() }, exit)
  false
}

// An ant keeps to the way that it's making for while that's open, and else takes the nearest.
fn Body.way_out(self, town: Town) -> GapId? {
  if not @must_leave(town) { return none }
  leaf = @leaf(town)
  var nearest: GapId? = none, least = F32.infinity()
  for gap, site in town.sites {
    if not site.shores.has(leaf) or not town.ledger.is_alive(site.shores.other_than(leaf)) {
      continue
    }

    way = town.ledger.gaps[gap].way() else continue
    if @aim?.gap == gap { return gap }
    walk = (site.shores.middle(town.canopy, site.gate) - @at).length() + toll(way)
    if walk < least { (nearest, least) = (gap, walk) }
  }

  nearest
}

fn Body.travel_by(edit self, edit town: Town, goal: Place, first_gap: GapId?) -> Journey {
  leaf = @leaf(town)
  if not @come_down(edit town) { return :under_way }
  if leaf == goal.leaf {
    return if @walk_to(town, goal.spot) { :arrived } else { :under_way }
  }

  gap = first_gap else return :no_route
  is_looking = (town.ticks + @id) % ticks_between_looks == 0
  if not is_looking and @aim is some(aim) and aim.gap == gap and not @walk_to(town, aim.spot) {
    return :under_way
  }

  crossing = passage.choose(town, gap, leaf, Trip { start: @at, end: town.canopy.locate(goal) })
  @aim = Aim { gap, spot: crossing.off.spot }
  if not @walk_to(town, crossing.off.spot) { return :under_way }

  // A walk ends a little short, which could be beside a contact and not at it.
  @anchor(town, crossing.off.spot)
  if not @climb_to(Vec2.zero()) { return :under_way }
  if not town.ledger.cross(@id, gap, hundredths(crossing.width())) { return :held_up(gap) }

  town.sites[gap].traffic += 1
  @aim = none
  @anchor(town, crossing.on.spot)

  // On a road, an ant breaks into a run.
  if town.sites[gap].seam.is_finished() { @haste = 1 }
  :under_way
}

// Takes one step back onto its own leaf, and says whether it's there.
fn Body.come_down(edit self, edit town: Town) -> Bool {
  if not @climb_to(Vec2.zero()) { return false }
  town.ledger.land(@id)
  true
}

pub fn Body.leave_scent(self, edit town: Town) {
  if @reach.length() < 0.1 { town.trails.mark(@leaf(town), on_outline(@spot)) }
}

// Takes one step toward a station in a team, or keeps to it.
pub fn Body.stand(edit self, town: Town, station: Station) {
  @anchor(town, station.spot)
  _ = @climb_to(station.reach)
  if (station.reach - @reach).length() <= shuffle { @turn_to(station.facing) }
}

// Changes the spot that the body is measured from, and leaves it standing where it is.
fn Body.anchor(edit self, town: Town, spot: Spot) {
  @spot = spot
  @reach = @at - town.canopy.leaves[@leaf(town)].place(spot)
}

// Takes one step toward a spot on the same leaf, and says whether it's there.
fn Body.walk_to(edit self, town: Town, goal: Spot) -> Bool {
  leaf = town.canopy.leaves[@leaf(town)]
  ahead = (goal - @spot) * leaf.size
  if ahead.length() < 0.3 { return true }

  // Each ant weaves in its own way, so that a crowd doesn't walk in single file.
  weave = sin(@stride * 0.8 + F32(@id)) * 0.3 + (random(@id) - 0.5) * 0.5
  course = ahead.normalize_or_zero().rotate(direction(weave))
  stepped = @spot + course * @pace() / leaf.size
  @spot = stepped / max(stepped.length(), 1)
  @stride += @pace()
  @turn_to(course.rotate(leaf.facing))
  false
}

// Takes one step toward standing `reach` away from the spot, and says whether it's there.
fn Body.climb_to(edit self, reach: Vec2) -> Bool {
  ahead = reach - @reach
  step = min(ahead.length(), @pace())
  @reach += ahead.normalize_or_zero() * step
  @stride += step
  if ahead.length() > shuffle { @turn_to(ahead.normalize_or_zero()) }
  step < @pace()
}

fn Body.turn_to(edit self, course: Vec2) {
  angle = @facing.cross(course).atan2(@facing.dot(course))
  @facing = @facing.rotate(direction(angle * turning_rate * tick)).normalize_or_zero()
}

fn Body.pace(self) -> F32 {
  walking_speed * (0.85 + random(@id + 1000) * 0.3 + @haste * 0.7) * tick
}
