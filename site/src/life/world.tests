import ./queue

// This goes by what a viewer could see, and not by the ledger's own idea of who was there.
fn expect_only_witnesses_object(before: Habitat, after: Habitat) {
  for id, one in after.fish {
    for keeper in Cleaner.all {
      if after.opinion(id, keeper) >= before.opinion(id, keeper) { continue }
      foot = after.foot(keeper) else panic("a cleaner with no station lost someone's trust")
      expect one.jolt == 1 or one.alarm == 1
      expect (one.body.at - foot).length() < 40
      expect after.fish.any(
        victim => victim.jolt == 1 and (victim.body.at - queue.stage(foot)).length() < 5
      )
    }
  }
}

test "an opinion only falls when a fish jolts on a stage nearby" {
  var world = World(1)
  for _ in 0..60 * steps_a_second {
    before = copy world.habitat
    world.step()
    expect_only_witnesses_object(before, world.habitat)
  }

  expect world.habitat.ledger.clients.count(fish => fish.opinion(:nip) < 50) > 5
  expect world.habitat.stations.open.all(
    station => world.habitat.ledger.meals_of(station.keeper) > 5
  )
}

test "a cleaner grows wary when customers walk out" {
  var world = World(1), wariest = 0
  for _ in 0..120 {
    world.run(1)
    wariest = max(wariest, world.wrasses[Cleaner.ziggy.index()].wariness)
  }

  expect wariest > 10
}
