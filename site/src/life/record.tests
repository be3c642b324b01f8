import shading { vec2 }
import ../rules/cleaner { Cleaner }
import ./reports
import ./staging { just_served }
import ./world { World }

fn markets(world: World, keeper: Cleaner) -> List<Market?> {
  world.record(keeper).map(column => column.market)
}

fn spell(count: Size, market: Market?) -> List<Market?> { List.filled(count, market) }

test "a rival that's planted five minutes after the opening shows in both records" {
  var world = World.opening()
  world.run(300)
  spot = world.habitat.stations.room_near(:moss, vec2(0.2, 0.9), world.habitat.lagoon)
    else panic("there's room nearby")
  expect world.plant_station(:moss, spot)

  // The running column shows it at once, since the reef may be paused.
  expect markets(world, :nip) == spell(14, :monopoly) + spell(1, :competition)
  world.run(60)
  expect markets(world, :nip) == spell(14, :monopoly) + spell(3, :competition)
  expect markets(world, :moss) == spell(14, none) + spell(3, :competition)
}

test "a column that has just ended is past changing" {
  var world = World(1)
  world.run(30)
  world.close_station(:nip)
  expect markets(world, :nip) == [some(:monopoly), none]
}

test "until the reef is ten minutes old, the columns add up to the totals, and then there are 20" {
  set_time_limit(2m)
  var world = World.opening()
  expect world.record(:nip).size == 5 and world.plant_station(:fang, vec2(0.9, 0.39))
  while world.habitat.steps < 600 * steps_a_second {
    ledger = world.habitat.ledger
    for keeper in Cleaner.all {
      columns = world.record(keeper)
      expect columns.sum(column => column.meals) == ledger.meals_of(keeper)
      expect columns.sum(column => column.bites) == ledger.bites_of(keeper)
    }

    world.step()
  }

  world.run(3000)
  for keeper in Cleaner.all {
    expect world.record(keeper).map(column => column.start)
      == List.filled_by(20, k => 3030 + k * 30)
  }
}

test "the columns agree with a diary of what was seen, through closing, moving and replanting" {
  var world = World(2), diary = List<Column>()
  for half_minute in 0..24 {
    var meals = 0, bites = 0
    for step in 0..1800 {
      if (half_minute, step) == (6, 900) { world.close_station(:nip) }
      if (half_minute, step) == (9, 5) { expect world.plant_station(:nip, vec2(0.24, 0.64)) }
      if (half_minute, step) == (15, 1799) { world.move_station(:nip, vec2(0.43, 0.77)) }
      world.step()
      for service in just_served(world) {
        if service.keeper != :nip { continue }
        if service.mouthful == :slime { bites += 1 } else { meals += 1 }
      }
    }

    market = reports.all(world).first_where(report => report.keeper == :nip)?.market
    diary.push(Column { start: half_minute * 30, meals, bites, belly: world.belly(:nip), market })
  }

  expect world.record(:nip)[..19] == diary[5..]
  expect Set.of(diary[5..].map(column => column.market)).size == 3
}
