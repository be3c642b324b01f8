import shading { vec2 }
import ../staging { just_served }

// ## Service

// This goes by what a viewer could see, and not by the ledger's own idea of who was there.
fn expect_only_witnesses_object(before: Habitat, after: Habitat) {
  for id, one in after.fish {
    for keeper in Cleaner.all {
      if after.opinion(id, keeper) >= before.opinion(id, keeper) { continue }
      foot = after.foot(keeper) else panic("a cleaner with no station lost someone's trust")
      expect one.jolt == 1 or one.alarm == 1
      expect (one.body.at - foot).length() < 40
      expect after.fish.any(
        victim => victim.jolt == 1 and (victim.body.at - queue.stage(foot)).length() < 5
      )
    }
  }
}

test "an opinion only falls when a fish jolts on a stage nearby" {
  var world = World(1)
  for _ in 0..60 * steps_a_second {
    before = copy world.habitat
    world.step()
    expect_only_witnesses_object(before, world.habitat)
  }

  expect world.habitat.ledger.clients.count(
    fish => fish.memories.any(memory => memory.bites_seen > 0)
  ) > 5
  expect world.habitat.stations.open.all(
    station => world.habitat.ledger.meals_of(station.keeper) > 5
  )
}

test "a cleaner grows wary when customers walk out" {
  var world = World(1), wariest = 0
  for _ in 0..120 {
    world.run(1)
    wariest = max(wariest, world.wrasse(:ziggy).wariness)
  }

  expect wariest > 10
}

test "a cleaner without a station calms down by a point a second" {
  var world = World(1)
  world.wrasses[0].wariness = 30
  world.close_station(:nip)
  world.run(10)
  expect world.wrasse(:nip).wariness == 20
  world.run(30)
  expect world.wrasse(:nip).wariness == 0
}

test "on a running reef, a bitten client goes elsewhere unless it has no choice" {
  var world = World(1), victims = Set<Freedom>()
  for _ in 0..300 * steps_a_second {
    world.step()
    for service in just_served(world) {
      if service.mouthful != :slime { continue }
      biter = service.keeper
      id = world.habitat.ledger.served_by(biter) else panic("the victim is still on the stage")
      expect (world.habitat.fish[id].errand == biter) == (world.freedom(id) == :captive)
      victims.add(world.freedom(id))
    }
  }

  expect victims.size == 3
}

test "with six stations, all six cleaners earn meals, and each twinkle is one of them" {
  var world = World(1), twinkles = [0; 6]
  for nth, spot in [vec2(0.22, 0.89), vec2(0.32, 0.39), vec2(0.47, 0.77)] {
    expect world.plant_station(Cleaner.all[3 + nth], spot)
  }

  for _ in 0..60 * steps_a_second {
    world.step()
    for service in just_served(world) {
      if service.mouthful == :parasite { twinkles[service.keeper.index()] += 1 }
    }
  }

  for keeper in Cleaner.all {
    expect world.habitat.ledger.meals_of(keeper) == twinkles[keeper.index()]
    expect twinkles[keeper.index()] > 5
  }
}

// ## Bellies

test "on a running reef, each belly follows a plain tally of mouthfuls and ticks" {
  var world = World(each(1, 2)), tally = [50; 6]
  expect world.plant_station(:moss, vec2(0.43, 0.77))
  for step in 1..=240 * steps_a_second {
    if step == 50 * steps_a_second { world.close_station(:moss) }
    if step == 150 * steps_a_second { world.close_station(:pearl) }
    working = world.habitat.stations.open.map(station => station.keeper)
    world.step()
    for index, keeper in Cleaner.all {
      if step % 120 == 0 and working.has(keeper) and tally[index] > 0 { tally[index] -= 1 }
      if step % 120 == 0 and not working.has(keeper) and tally[index] < 50 { tally[index] += 1 }
      for service in just_served(world) {
        if service.keeper != keeper { continue }
        tally[index] = min(tally[index] + (if service.mouthful == :slime { 2 } else { 1 }), 100)
      }

      expect world.belly(keeper) == tally[index]
    }
  }
}
