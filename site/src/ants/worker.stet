// What a worker does with its time.
import shading { direction }
import ../canopy/canopy { Place }
import ../town/town { Town }
import ../units { random_between, tick }
import ./body { Body }

pub type Job = resting(seconds: F32) | roaming(Place)

pub data Worker { body: Body, job: Job = :resting(0) }

pub fn Worker.step(edit self, edit town: Town) {
  @body.ride(town)
  @job = match @job {
    :resting(seconds) if seconds > 0 => :resting(seconds - tick)
    :resting(_) => :roaming(somewhere_near(edit town, @body))
    :roaming(goal) => @roam(edit town, goal)
  }
}

fn Worker.roam(edit self, edit town: Town, goal: Place) -> Job {
  if @body.travel(edit town, goal) is :under_way { return :roaming(goal) }
  :resting(random_between(edit town.rng, 0.1, 1.2))
}

// A place to wander to, on this leaf or on one that's a short walk away.
pub fn somewhere_near(edit town: Town, body: Body) -> Place {
  here = body.leaf(town)
  var near = List<Size>()
  for leaf in 0..town.canopy.leaves.size {
    if town.routes.cost(here, leaf) < 45 { near.push(leaf) }
  }

  somewhere_on(edit town, town.rng.choice(near) else here)
}

pub fn somewhere_on(edit town: Town, leaf: Size) -> Place {
  outward = direction(random_between(edit town.rng, 0, 6.3))
  Place { leaf, spot: outward * random_between(edit town.rng, 0.25, 0.85) }
}
