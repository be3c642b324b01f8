import shading { vec2 }
import ../reports

test "a cleaner that no fish visits goes hungry, gives up once, and forages back to 50" {
  var world = quiet_reef(), waited = 0
  for _ in 0..each(0, 1, 60, 119) { world.step() }
  expect world.plant_station(:moss, vec2(0.43, 0.77))
  world.run(50)
  expect world.belly(:moss) == 25
  world.run(2)
  expect hunger.is_hungry(world.belly(:moss))

  while world.habitat.stations.has(:moss) {
    expect not world.quitters.has(:moss) and waited < 48 * steps_a_second
    world.step()
    waited += 1
  }

  expect waited > 46 * steps_a_second
  world.run(48)
  expect not world.can_plant(:moss)
  world.run(2)
  expect world.can_plant(:moss)
  world.run(300)
  expect (world.belly(:moss), world.habitat.ledger.meals_of(:moss)) == (50, 0)
  expect world.quitters.count(keeper => keeper == :moss) == 1
}

// Nip's belly has just reached 0, and the turtle that it has called is still swimming to its stage.
fn last_chance() -> (World, Size) {
  var world = quiet_reef()
  turtle = World(1).shoals[5]
  world.shoals = [turtle]
  world.call_shoal(:nip)
  id = turtle.members[0]
  while world.habitat.ledger.served_by(:nip) is none { world.step() }
  world.wrasses[0].belly = 0
  world.step()
  expect world.wrasse(:nip).client_on_stage(world.habitat) is none
  expect world.habitat.stations.has(:nip)
  (world, id)
}

test "a cleaner with an empty belly waits for the client that it has called, and serves it" {
  var (world, id) = last_chance()
  while world.echoes.is_empty() {
    world.step()
    expect world.habitat.stations.has(:nip)
  }

  expect world.belly(:nip) > 0 and world.habitat.is_at(id, :nip)
}

test "if that client is herded off or left behind, it gives up, but not while the reef is paused" {
  var (world, _) = last_chance()
  if each(true, false) {
    world.lure_shoal(0, vec2(150, 20))
  } else {
    world.move_station(:nip, vec2(0.9, 0.45))
  }

  expect world.habitat.stations.has(:nip) and world.quitters.is_empty()
  world.step()
  expect not world.habitat.stations.has(:nip) and world.quitters == [:nip]
}

test "it stays if its client is herded away while another fish is queuing" {
  var (world, _) = last_chance()
  world.habitat.fish[0].body.at = queue.place(world.habitat.lagoon.place(vec2(0.24, 0.64)), 0)
  world.habitat.fish[0].errand = :nip
  world.step()
  world.lure_shoal(0, vec2(150, 20))
  world.step()
  expect world.habitat.ledger.served_by(:nip) == 0 and world.quitters.is_empty()
}

test "cleaners that give up in the same step are all announced" {
  var world = quiet_reef()
  for _ in 0..100 * steps_a_second - 1 { world.step() }
  expect world.quitters.is_empty()
  world.step()
  expect world.quitters == [:nip, :pearl, :ziggy]
}

test "giving up is like being closed: fish on their way choose again, and a neighbor gains a monopoly" {
  var starved = World(1)
  while starved.habitat.customers(:pearl) == 0 { starved.step() }
  var closed = copy starved
  starved.wrasses[1].belly = 0
  starved.step()
  closed.step()
  closed.close_station(:pearl)
  expect starved.quitters == [:pearl] and starved.habitat.customers(:pearl) > 0
  expect reports.all(starved).map(report => report.market) == [:monopoly, :monopoly]

  starved.run(20)
  closed.run(20)
  expect starved.habitat.fish == closed.habitat.fish
    and starved.habitat.ledger == closed.habitat.ledger
  expect starved.habitat.customers(:pearl) == 0
}

test "a cleaner that gives up swims out of the window, and is back when it's planted" {
  var world = quiet_reef()
  keeper = each(Cleaner.nip, Cleaner.ziggy)
  world.run(102)
  expect 0 < world.wrasse(keeper).body.at.x < 176
  world.run(48)
  expect not (-6 < world.wrasse(keeper).body.at.x < 182)

  expect world.plant_station(keeper, vec2(0.5, 0.6))
  world.run(1)
  worker = world.wrasse(keeper)
  expect worker.abandoned is none and (worker.body.at - vec2(88, 50.5)).length() < 6
}
