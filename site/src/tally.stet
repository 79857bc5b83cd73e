// The figures that the page shows.
import ./world { World }

// `silk` is what the larvae hold, and `streets` counts the finished seams.
pub data Tally {
  ants: Size = 0,
  teams: Size = 0,
  silk: Int = 0,
  streets: Size = 0,
  rooms: Size = 0,
}

pub fn Tally.of(world: World) -> Tally {
  town = world.town
  Tally {
    ants: town.ledger.ants.size,
    teams: town.sites.count(site => site.team is not none),
    silk: town.ledger.silk.larvae.sum(),
    streets: town.sites.count(site => site.seam.is_finished()),
    rooms: town.rooms.all.size,
  }
}
