// A nurse carries a larva in her jaws, and uses it as a shuttle to sew what the teams hold.
import shading { Vec2, direction, sin }
import ../canopy/canopy { Place }
import ../canopy/leaf { spot_of }
import ../rules/gap { GapId }
import ../rules/silk { LarvaId, larva_capacity }
import ../town/sewing
import ../town/team { Station }
import ../town/town { Town }
import ../units { tick }
import ./body { Body }
import ./building { edge_of }
import ./wandering { somewhere_near, somewhere_on }

const stitch_seconds: F32 = 0.8
const ticks_between_listening = 30

// A nurse who's `sewing` has spent `seconds` on one of a seam's stitches.
pub type Duty =
  | waiting
  | strolling(Place)
  | feeding(Place)
  | answering(GapId)
  | sewing(gap: GapId, stitch: Size, seconds: F32)
  | leaving

pub data Nurse { body: Body, larva: LarvaId, duty: Duty = :waiting }

pub fn Nurse.silk(self, town: Town) -> Int { town.ledger.silk.larvae[@larva] }

// The gap that she's seeing to, which no other nurse need go to.
pub fn Nurse.gap(self) -> GapId? {
  match @duty {
    :answering(gap) | :sewing(gap, _, _) => gap
    else => none
  }
}

// `served` has the gaps that nurses are already seeing to.
pub fn Nurse.step(edit self, edit town: Town, served: [GapId]) {
  // She sews with her own larva, and no more than one stitch at a time.
  claim before sewing.sew(_, larva, _, _) { larva == old @larva }
  claim sewing.sew.calls.size <= 1

  @body.ride(town)
  if @body.must_leave(town) { @duty = :leaving }
  is_listening =
    @duty is :waiting | :strolling(_) and (town.ticks + @larva) % ticks_between_listening == 0
  if is_listening and @call_to_answer(town, served) is some(gap) { @duty = :answering(gap) }

  @duty = match @duty {
    :waiting => @find_duty(edit town)
    :strolling(goal) => if @body.travel(edit town, goal) is :under_way { @duty } else { :waiting }
    :feeding(goal) => @feed(edit town, goal)
    :answering(gap) => @answer(edit town, gap)
    :sewing(gap, stitch, seconds) => @sew(edit town, gap, stitch, seconds)
    :leaving => if @body.leave(edit town) { :waiting } else { :leaving }
  }
}

// The nearest team that has a hold on both leaves, and no nurse.
fn Nurse.call_to_answer(self, town: Town, served: [GapId]) -> GapId? {
  if @silk(town) == 0 { return none }
  var nearest: GapId? = none, least = F32.infinity()
  for gap, site in town.sites {
    team = site.team else continue
    cost = town.routes.cost(@body.leaf(town), team.home)
    if cost < least and team.effort > 0 and not served.has(gap) { (nearest, least) = (gap, cost) }
  }

  nearest
}

fn Nurse.find_duty(self, edit town: Town) -> Duty {
  (leaf, nest) = (@body.leaf(town), town.nest())
  is_hungry = @silk(town) < larva_capacity / 2
  if is_hungry and town.routes.joins(leaf, nest) { return :feeding(somewhere_on(edit town, nest)) }
  :strolling(somewhere_near(edit town, leaf))
}

fn Nurse.feed(edit self, edit town: Town, goal: Place) -> Duty {
  journey = @body.travel(edit town, goal)
  if journey is :under_way { return :feeding(goal) }
  if journey is :arrived { town.ledger.feed(@larva) }
  :strolling(somewhere_on(edit town, @body.leaf(town)))
}

fn Nurse.answer(edit self, edit town: Town, gap: GapId) -> Duty {
  home = town.sites[gap].team?.home else return :waiting
  match @body.travel(edit town, edge_of(town, gap, home)) {
    :under_way => :answering(gap)
    :arrived => @begin_stitch(town, gap)
    :no_route | :held_up(_) => :waiting
  }
}

fn Nurse.begin_stitch(self, town: Town, gap: GapId) -> Duty {
  if @silk(town) == 0 { return :waiting }
  :sewing(gap, sewing.next_stitch(town, gap) else return :waiting, 0)
}

// She swings the larva from edge to edge, and tries again if they aren't touching yet.
fn Nurse.sew(edit self, edit town: Town, gap: GapId, stitch: Size, seconds: F32) -> Duty {
  site = town.sites[gap]
  home = site.team?.home else return :waiting
  leaf = town.canopy.leaves[home]
  peg = site.shores.peg_on(home, site.seam.stitches[stitch].pair)
  outward = (leaf.rim[peg] - leaf.center).normalize_or_zero()
  facing = outward.rotate(direction(sin(town.time() * 14) * 0.9))
  @body.stand(town, Station { spot: spot_of(peg), reach: outward * -1.7, facing })
  if seconds < stitch_seconds { return :sewing(gap, stitch, seconds + tick) }

  _ = sewing.sew(edit town, @larva, gap, stitch)
  @begin_stitch(town, gap)
}
