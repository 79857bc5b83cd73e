import shading
import ../tests/helpers/haulers { add_haulers, gap_by_nest }
import ../units { ticks_in }

// A town with a team of three at one of the nest's gaps, and a larger team at another.
fn two_teams() -> (Town, GapId) {
  var town = Town(1, 1.6)
  (weak, strong) = (gap_by_nest(town, 2), gap_by_nest(town, 3))
  add_haulers(edit town, weak, 3)
  add_haulers(edit town, strong, 4)
  (town, strong)
}

fn hatch_on_nest(edit town: Town) -> Worker {
  place = Place { leaf: town.nest(), spot: shading.Vec2.zero() }
  Worker { body: Body.hatch(edit town, place), job: :resting(60) }
}

fn play(edit town: Town, edit worker: Worker, seconds: Int) {
  for _ in 0..ticks_in(seconds) {
    town.step()
    worker.step(edit town)
  }
}

test "a free ant walks to the stronger of two teams, and takes hold" {
  var (town, strong) = two_teams()
  var worker = hatch_on_nest(edit town)
  play(edit town, edit worker, 3)
  expect worker.job == :hauling(strong) and town.ledger.gaps[strong].haulers == 5
}

test "an ant that's carrying honeydew delivers it before it heeds a team" {
  var (town, _) = two_teams()
  var worker = hatch_on_nest(edit town)
  town.ledger.feed(0)
  gathered = copy town.ledger.silk.gathered
  (worker.is_laden, worker.job) = (true, :drinking(1))
  play(edit town, edit worker, 3)
  expect not worker.is_laden and town.ledger.silk.gathered == gathered + 1
}
