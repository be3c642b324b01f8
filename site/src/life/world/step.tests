import shading { vec2 }
import ../staging

test "with no stations nobody is cleaned, and the reef recovers when one opens" {
  var world = World(1)
  for keeper in Cleaner.all { world.close_station(keeper) }
  world.run(300)
  expect world.habitat.ledger.clients.all(client => client.parasites == 8)

  expect world.plant_station(:nip, vec2(0.5, 0.6))
  world.run(60)
  expect world.habitat.ledger.meals_of(:nip) > 30
}

// Luck: some fish has a grudge against Nip at the opening.
test "with no new bites, every grudge fades within 100 seconds" {
  var world = World.opening()
  expect world.habitat.ledger.clients.any(fish => fish.opinion(:nip) < 40)
  world.close_station(:nip)
  world.run(100)
  expect world.habitat.ledger.clients.all(fish => fish.opinion(:nip) >= 50)
}

test "every fish's grudge against every cleaner softens by a point in two seconds, up to neutral" {
  var world = World(1)
  for keeper in Cleaner.all {
    staging.gather(edit world.habitat, keeper, List.filled_by(48, id => Size(id)))
    staging.serve(edit world.habitat, keeper, :slime)
    staging.disperse(edit world.habitat)
    world.close_station(keeper)
  }

  // Fish 0 was bitten, and starts from 10. The others saw it, and start from 32.
  for (victim, witness) in [(20, 42), (30, 50), (40, 50), (50, 50), (50, 50)] {
    world.run(20)
    for id, client in world.habitat.ledger.clients {
      expect client.memories.all(memory => memory.opinion == if id == 0 { victim } else { witness })
    }
  }
}

// Luck: over 23 fish come to want Pearl at once.
test "when every shoal is called to Pearl, no fish is left hanging just outside the queue" {
  var world = World.opening(), longest = 0
  for _ in 0..40 {
    world.call_shoal(:pearl)
    world.run(1)
    longest = max(longest, world.habitat.customers(:pearl))
    for id, one in world.habitat.fish {
      if one.errand == :pearl and one.body.velocity.length() < 0.5 {
        expect world.habitat.is_at(id, :pearl)
      }
    }
  }

  expect longest > 23
}
