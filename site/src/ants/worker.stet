// What a worker does with its time.
import ../canopy/canopy { Place }
import ../rules/gap { GapId }
import ../town/chain { Span }
import ../town/town { Town }
import ../town/works
import ../units { random_between, tick }
import ./body { Body }
import ./building { best_team, gap_to_try }
import ./foraging { homeward, to_honeydew }
import ./wandering { somewhere_near }

// A free ant listens for teams once in so many steps.
const ticks_between_listening = 24

// The chances that an ant with nothing to do goes for honeydew, and that it goes to try a gap.
const appetite = 0.16
const boldness = 0.05

// An ant is free while it rests, roams or scouts. A scout is off to a gap where there's no team.
// A patrol is an errand to a far leaf, and an ant that's on one heeds no call. Nor does one that's
// leaving a withered leaf.
pub type Job =
  | resting(seconds: F32)
  | roaming(Place)
  | patrolling(Place)
  | scouting(GapId)
  | joining(GapId)
  | hauling(GapId)
  | fetching(drop: Int, place: Place)
  | drinking(seconds: F32)
  | carrying(Place)
  | leaving

pub data Worker { body: Body, job: Job = :resting(0), is_laden: Bool = false }

pub fn Worker.is_free(self) -> Bool { @job is :resting(_) | :roaming(_) | :scouting(_) }

// The haulers move first, so that the rest go by the chains as they'll be drawn.
pub fn step_all(edit workers: List<Worker>, edit town: Town) {
  var others = List<Size>()
  for index, edit worker in workers {
    if worker.job is :hauling(_) { worker.step(edit town) } else { others.push(index) }
  }

  for gap in 0..town.sites.size { report_haulers(workers, edit town, gap) }
  for index in others {
    workers[index].step(edit town)

    // An ant that has just taken hold may be the last link.
    if workers[index].job is :hauling(gap) { report_haulers(workers, edit town, gap) }
  }
}

// Tells the town where the bodies of a gap's haulers are.
fn report_haulers(workers: [Worker], edit town: Town, gap: GapId) {
  if town.sites[gap].team is none { return }
  var bodies = List<Span>()
  for worker in workers {
    if worker.job == :hauling(gap) { bodies.push(Span.of_ant(worker.body.at, worker.body.facing)) }
  }

  works.find_chains(edit town, gap, bodies)
}

pub fn Worker.step(edit self, edit town: Town) {
  @body.ride(town)
  if @body.must_leave(town) { @job = :leaving }
  is_listening = @is_free() and (town.ticks + @body.id) % ticks_between_listening == 0
  if is_listening and best_team(self, town) is some(gap) {
    @body.set_out(town)
    @job = :joining(gap)
  }

  @job = match @job {
    :resting(seconds) if seconds > 0 => :resting(seconds - tick)
    :resting(_) => @find_work(edit town)
    :roaming(goal) | :patrolling(goal) => @roam(edit town, goal)
    :scouting(gap) => building.scout(edit self, edit town, gap)
    :joining(gap) => building.join(edit self, edit town, gap)
    :hauling(gap) => building.haul(edit self, edit town, gap)
    :fetching(drop, place) => foraging.fetch(edit self, edit town, drop, place)
    :drinking(seconds) if seconds > 0 => :drinking(seconds - tick)
    :drinking(_) => homeward(edit town)
    :carrying(goal) => foraging.carry(edit self, edit town, goal)
    :leaving => if @body.leave(edit town) { :resting(0) } else { :leaving }
  }
}

fn Worker.find_work(self, edit town: Town) -> Job {
  if @is_laden { return homeward(edit town) }
  is_hungry = town.is_short_of_silk() or town.rng.chance(appetite)
  if is_hungry and to_honeydew(edit town) is some(job) { return job }
  if town.rng.chance(boldness) and gap_to_try(edit town, @body.leaf(town)) is some(gap) {
    return :scouting(gap)
  }

  :roaming(somewhere_near(edit town, @body.leaf(town)))
}

fn Worker.roam(edit self, edit town: Town, goal: Place) -> Job {
  if @body.travel(edit town, goal) is :under_way { @job } else { rest(edit town) }
}

pub fn rest(edit town: Town) -> Job { :resting(random_between(edit town.rng, 0.1, 1.2)) }
