// What comes of the rules over minutes of reef time. No claim says these things, so each is tried
// on several seeds.
import shading { vec2 }
import ../rules/cleaner { Cleaner }
import ../rules/temptation { Freedom }
import ./notes { Audience }
import ./world { World, opening_seconds, opening_seed }

// ## Who is bitten

// The bites that Nip's captive neighbors have felt.
fn bites_on_the_left(world: World) -> Int {
  world.residents
    .filter(resident => resident.home.spot.x < 0.4)
    .sum(
      resident => world.habitat.ledger.clients[resident.id].memories.sum(
        memory => memory.bites_felt
      )
    )
}

// Having a choice halves a client's risk, but rivals also split the audience between them.
test "a rival next door spares a monopolist's neighbors over a third of their bites" {
  seed = each(1, 2, 3)
  var monopoly = World(seed), rivalry = World(seed)
  expect rivalry.plant_station(:moss, vec2(0.22, 0.89))
  rivalry.move_station(:pearl, vec2(0.3, 0.39))
  monopoly.run(240)
  rivalry.run(240)
  expect bites_on_the_left(rivalry) * 3 < bites_on_the_left(monopoly) * 2
}

test "a steady audience of travelers spares them over half" {
  seed = each(1, 2, 3)
  var private = World(seed), watched = World(seed)
  private.run(240)
  for _ in 0..240 {
    if watched.habitat.customers(:nip) < 10 { watched.call_shoal(:nip) }
    watched.run(1)
  }

  expect bites_on_the_left(watched) * 2 < bites_on_the_left(private)
}

test "left to itself, the reef treats a watched client better, and a captive one worst" {
  var world = World(each(1, 2, 3))
  world.run(300)
  [:bites(alone), :bites(few), :bites(crowd)] = Audience.all.map(
    audience => world.notes.bite_rate_before(audience)
  ) else panic("an audience is missing")
  expect alone > few > crowd
  [:bites(captive), :bites(choosy), :bites(traveling)] = Freedom.all.map(
    freedom => world.notes.bite_rate_for(freedom)
  ) else panic("a kind of client is missing")
  expect captive > 2 * max(choosy, traveling)
}

// ## Whether cheating pays

type Venture = left_alone | fang_among_rivals | fang_with_shoals | moss_among_rivals | fang_for_nip

// Who gives up in the 30 minutes after the opening.
fn quitters_of(venture: Venture, seed: Int) -> List<Cleaner> {
  var world = World(seed)
  world.run(opening_seconds)
  match venture {
    :left_alone => {}
    :fang_among_rivals | :fang_with_shoals => {
      expect world.plant_station(:fang, vec2(0.43, 0.77))
    }
    :moss_among_rivals => { expect world.plant_station(:moss, vec2(0.43, 0.77)) }
    :fang_for_nip => {
      world.close_station(:nip)
      expect world.plant_station(:fang, vec2(0.24, 0.64))
    }
  }

  for _ in 0..90 {
    if venture == :fang_with_shoals { world.call_shoal(:fang) }
    world.run(20)
  }

  world.quitters
}

// These are tendencies, so one seed in five may differ, though not the opening's own.
// Luck: the opening's seed is among those that go the usual way.
test "in half an hour, only a Fang that has rivals and no called shoals gives up" {
  set_time_limit(5m)
  venture = each(Venture.all)
  expected: List<Cleaner> = if venture == :fang_among_rivals { [:fang] } else { [] }
  expect quitters_of(venture, opening_seed) == expected
  expect [1, 2, 3, 4].count(seed => quitters_of(venture, seed) != expected) <= 1
}
