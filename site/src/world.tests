// These helpers are here because they write a World's own fields. Its tests are in tests/world.

// Takes one step of a world that a test has put together.
pub fn step_together(edit town: Town, edit workers: List<Worker>) {
  var world = World { town, workers }
  world.step()
  (town, workers) = (world.town, world.workers)
}

// Loses all the silk in the larder and the larvae, as if it had been sewn and had snapped.
pub fn spoil_silk(edit world: World) {
  edit ledger = world.town.ledger
  for larva in 0..nurse_count {
    ledger.feed(larva)
    while ledger.stitch(larva, 0, 0) {
      ledger.snap(0)
      ledger.feed(larva)
    }
  }
}
