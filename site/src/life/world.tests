import shading { vec2 }
import ./audience_model { expect_right_audiences }
import ./notes { Audience }
import ./queue
import ./reports
import ./species { Species }
import ./staging { aspect_of, just_served }

// This goes by what a viewer could see, and not by the ledger's own idea of who was there.
fn expect_only_witnesses_object(before: Habitat, after: Habitat) {
  for id, one in after.fish {
    for keeper in Cleaner.all {
      if after.opinion(id, keeper) >= before.opinion(id, keeper) { continue }
      foot = after.foot(keeper) else panic("a cleaner with no station lost someone's trust")
      expect one.jolt == 1 or one.alarm == 1
      expect (one.body.at - foot).length() < 40
      expect after.fish.any(
        victim => victim.jolt == 1 and (victim.body.at - queue.stage(foot)).length() < 5
      )
    }
  }
}

test "an opinion only falls when a fish jolts on a stage nearby" {
  var world = World(1)
  for _ in 0..60 * steps_a_second {
    before = copy world.habitat
    world.step()
    expect_only_witnesses_object(before, world.habitat)
  }

  expect world.habitat.ledger.clients.count(
    fish => fish.memories.any(memory => memory.bites_seen > 0)
  ) > 5
  expect world.habitat.stations.open.all(
    station => world.habitat.ledger.meals_of(station.keeper) > 5
  )
}

test "a cleaner grows wary when customers walk out" {
  var world = World(1), wariest = 0
  for _ in 0..120 {
    world.run(1)
    wariest = max(wariest, world.wrasse(:ziggy).wariness)
  }

  expect wariest > 10
}

test "a cleaner without a station calms down by a point a second" {
  var world = World(1)
  world.wrasses[0].wariness = 30
  world.close_station(:nip)
  world.run(10)
  expect world.wrasse(:nip).wariness == 20
  world.run(30)
  expect world.wrasse(:nip).wariness == 0
}

// The bites that Nip's captive neighbors have felt.
fn bites_on_the_left(world: World) -> Int {
  world.residents
    .filter(resident => resident.home.spot.x < 0.4)
    .sum(
      resident => world.habitat.ledger.clients[resident.id].memories.sum(
        memory => memory.bites_felt
      )
    )
}

// Having a choice halves a client's risk, but rivals also split the audience between them.
test "a rival next door spares a monopolist's neighbors over a third of their bites" {
  seed = each(1, 2, 3)
  var monopoly = World(seed), rivalry = World(seed)
  expect rivalry.plant_station(:moss, vec2(0.22, 0.89))
  rivalry.move_station(:pearl, vec2(0.3, 0.39))
  monopoly.run(240)
  rivalry.run(240)
  expect bites_on_the_left(rivalry) * 3 < bites_on_the_left(monopoly) * 2
}

test "a steady audience of travelers spares them over half" {
  seed = each(1, 2, 3)
  var private = World(seed), watched = World(seed)
  private.run(240)
  for _ in 0..240 {
    if watched.habitat.customers(:nip) < 10 { watched.call_shoal(:nip) }
    watched.run(1)
  }

  expect bites_on_the_left(watched) * 2 < bites_on_the_left(private)
}

test "with no stations nobody is cleaned, and the reef recovers when one opens" {
  var world = World(1)
  for keeper in Cleaner.all { world.close_station(keeper) }
  world.run(300)
  expect world.habitat.ledger.clients.all(client => client.parasites == 8)

  expect world.plant_station(:nip, vec2(0.5, 0.6))
  world.run(60)
  expect world.habitat.ledger.meals_of(:nip) > 30
}

test "left to itself, the reef treats a watched client better, and a captive one worst" {
  var world = World(each(1, 2, 3))
  world.run(300)
  [:bites(alone), :bites(few), :bites(crowd)] = Audience.all.map(
    audience => world.notes.bite_rate_before(audience)
  ) else panic("an audience is missing")
  expect alone > few > crowd
  [:bites(captive), :bites(choosy), :bites(traveling)] = Freedom.all.map(
    freedom => world.notes.bite_rate_for(freedom)
  ) else panic("a kind of client is missing")
  expect captive > 2 * max(choosy, traveling)
}

test "with no new bites, every grudge fades within 100 seconds" {
  var world = World.opening()
  expect world.habitat.ledger.clients.any(fish => fish.opinion(:nip) < 40)
  world.close_station(:nip)
  world.run(100)
  expect world.habitat.ledger.clients.all(fish => fish.opinion(:nip) >= 50)
}

test "every fish's grudge against every cleaner softens by a point in two seconds, up to neutral" {
  var world = World(1)
  for keeper in Cleaner.all {
    staging.gather(edit world.habitat, keeper, List.filled_by(48, id => Size(id)))
    staging.serve(edit world.habitat, keeper, :slime)
    staging.disperse(edit world.habitat)
    world.close_station(keeper)
  }

  // Fish 0 was bitten, and starts from 10. The others saw it, and start from 32.
  for (victim, witness) in [(20, 42), (30, 50), (40, 50), (50, 50), (50, 50)] {
    world.run(20)
    for id, client in world.habitat.ledger.clients {
      expect client.memories.all(memory => memory.opinion == if id == 0 { victim } else { witness })
    }
  }
}

test "on a running reef, a bitten client goes elsewhere unless it has no choice" {
  var world = World(1), victims = Set<Freedom>()
  for _ in 0..300 * steps_a_second {
    world.step()
    for service in just_served(world) {
      if service.mouthful != :slime { continue }
      biter = service.keeper
      id = world.habitat.ledger.served_by(biter) else panic("the victim is still on the stage")
      expect (world.habitat.fish[id].errand == biter) == (world.freedom(id) == :captive)
      victims.add(world.freedom(id))
    }
  }

  expect victims.size == 3
}

test "with six stations, all six cleaners earn meals, and each twinkle is one of them" {
  var world = World(1), twinkles = [0; 6]
  for nth, spot in [vec2(0.22, 0.89), vec2(0.32, 0.39), vec2(0.47, 0.77)] {
    expect world.plant_station(Cleaner.all[3 + nth], spot)
  }

  for _ in 0..60 * steps_a_second {
    world.step()
    for service in just_served(world) {
      if service.mouthful == :parasite { twinkles[service.keeper.index()] += 1 }
    }
  }

  for keeper in Cleaner.all {
    expect world.habitat.ledger.meals_of(keeper) == twinkles[keeper.index()]
    expect twinkles[keeper.index()] > 5
  }
}

// Whether each label shows a client, and how many it says are watching. Nip's comes first.
fn audiences(world: World) -> List<(Bool, Int)> {
  reports.all(world)
    .sorted_by(report => report.keeper.index())
    .map(report => (report.has_client, Int(report.spectators)))
}

test "while the reef is paused, a station that's carried off or planted anew has no audience" {
  var world = World.opening()
  far_away = vec2(0.9, 0.45)
  before = audiences(world)
  expect before[0].0 and before[0].1 > 0
  if each(true, false) {
    world.move_station(:nip, far_away)
  } else {
    world.close_station(:nip)
    expect world.plant_station(:nip, far_away)
  }

  after = audiences(world)
  expect after[0] == (false, 0) and after[1..] == before[1..]
}

test "a station that's only nudged keeps its client, and its queue in order" {
  var world = World.opening()
  before = copy world.habitat
  world.move_station(:nip, vec2(0.26, 0.66))
  expect world.habitat.foot(:nip) != before.foot(:nip) and world.habitat.ledger == before.ledger
}

test "when every shoal is called to Pearl, no fish is left hanging just outside the queue" {
  var world = World.opening(), longest = 0
  for _ in 0..40 {
    world.call_shoal(:pearl)
    world.run(1)
    longest = max(longest, world.habitat.customers(:pearl))
    for id, one in world.habitat.fish {
      if one.errand == :pearl and one.body.velocity.length() < 0.5 {
        expect world.habitat.is_at(id, :pearl)
      }
    }
  }

  expect longest > 23
}

test "six calls bring all six shoals to a station, and a seventh changes nothing" {
  var world = World.opening()
  for _ in 0..6 { world.call_shoal(:nip) }
  expect world.shoals.count(shoal => shoal.plan == :visiting(:nip)) == 6
  before = copy world
  world.call_shoal(:nip)
  expect world.shoals == before.shoals
  expect world.habitat.fish == before.habitat.fish and world.habitat.ledger == before.habitat.ledger
}

// How far a shoal's nearest fish is from a place, to the nearest unit.
fn distance_of(world: World, species: Species, at: Vec2) -> F32? {
  school = world.habitat.fish.filter(one => one.species == species)
  school.map(one => (one.body.at - at).length().round()).min()
}

test "a free shoal answers from 66 units off before visiting ones from 52, but not from 17" {
  world = World.opening()
  (grouper, butterflyfish) = (vec2(265, 436) / 5, vec2(482, 400) / 5)
  visiting = world.shoals.filter(shoal => shoal.plan is :visiting(_)).map(shoal => shoal.species)
  expect visiting.has(:manta) and not visiting.has(:fusilier)
  expect world.shoals[0].species == :blue_tang and world.shoals[0].plan == :visiting(:pearl)

  expect distance_of(world, :fusilier, grouper) == 66
  expect distance_of(world, :manta, grouper) == 52 and distance_of(world, :blue_tang, grouper) == 53
  expect world.shoals[world.readiest_shoal(grouper)].species == :fusilier

  expect distance_of(world, :blue_tang, butterflyfish) == 17
  expect world.shoals[world.readiest_shoal(butterflyfish)].species == :blue_tang
}

const upright: F32 = 390.0 / 844.0
const sideways: F32 = 844.0 / 390.0

test "turning a phone on its side costs no fish its place in line" {
  var world = World.opening()
  world.resize(upright)
  world.run(2)
  before = world.habitat.ledger.queue(:pearl)
  world.resize(sideways)
  expect world.habitat.ledger.queue(:pearl) == before
}

test "turning a phone upright leaves a meal's twinkle on its fish" {
  var world = World.opening()
  world.resize(upright)
  meal =
    world.echoes.last_where(echo => echo.service.keeper == :pearl) else panic("Pearl is eating")
  id = world.habitat.ledger.served_by(:pearl) else panic("Pearl has a client")
  expect (meal.service.at - world.habitat.fish[id].body.at).length() < 6
}

test "turning a phone upright leaves a shoal's plankton in the window" {
  var world = World.opening()
  world.lure_shoal(1, vec2(160, 20))
  world.release_shoal(1)
  world.resize(upright)
  expect world.shoals[1].bait() is some(at) and at.x < world.habitat.lagoon.size.x
}

fn is_close(one: Vec2, other: Vec2) -> Bool { (one - other).length() < 0.001 }

// Where a place is as the viewer would put it: from a cleaner's coral, or else in the window.
fn seen_from(habitat: Habitat, keeper: Cleaner?, at: Vec2) -> Vec2 {
  host = keeper else return at / habitat.lagoon.size
  at - (habitat.foot(host) else panic("it has a station"))
}

fn scenery(world: World) -> List<Vec2> {
  habitat = world.habitat
  fish = List.filled_by(habitat.fish.size, id => {
    seen_from(habitat, habitat.ledger.clients[id].host(), habitat.fish[id].body.at)
  })

  cleaners = habitat.stations.open.map(station => {
    seen_from(habitat, station.keeper, world.wrasse(station.keeper).body.at)
  })

  echoes = world.echoes.map(echo => seen_from(habitat, echo.service.keeper, echo.service.at))
  shoals = world.shoals.map(shoal => seen_from(habitat, none, shoal.center))
  baits = world.shoals.filter_map(shoal => seen_from(habitat, none, try shoal.bait()))
  fish + cleaners + echoes + shoals + baits
}

fn without_watchers(take books: Ledger) -> Ledger {
  for id in 0..books.clients.size {
    if books.clients[id].place is :watching(_) { books.leave(id) }
  }

  books
}

test "in a window of any new shape, each station's scene is whole, and the rest keeps its spot" (
  seed: u8,
  widths: (u8, u8),
  calls: List<Cleaner>,
  bait: (u8, u8),
  is_held: Bool,
) {
  var world = World(seed)
  world.resize(aspect_of(widths.0))
  for keeper in calls { world.call_shoal(keeper) }
  world.run(10 + Int(seed) % 10)
  world.lure_shoal(0, world.habitat.lagoon.place(vec2(F32(bait.0), F32(bait.1)) / 255))
  if not is_held { world.release_shoal(0) }

  before = copy world
  world.resize(aspect_of(widths.1))

  // Held plankton keeps its spot in the window, which may take it to a station or away from one.
  expect without_watchers(world.habitat.ledger) == without_watchers(before.habitat.ledger)
  expect_right_audiences(world)
  (was, now) = (scenery(before), scenery(world))
  expect now.size == was.size
  for index, place in was { expect is_close(now[index], place) }
}

// ## Making a living

test "on a running reef, each belly follows a plain tally of mouthfuls and ticks" {
  var world = World(each(1, 2)), tally = [50; 6]
  expect world.plant_station(:moss, vec2(0.43, 0.77))
  for step in 1..=240 * steps_a_second {
    if step == 50 * steps_a_second { world.close_station(:moss) }
    if step == 150 * steps_a_second { world.close_station(:pearl) }
    working = world.habitat.stations.open.map(station => station.keeper)
    world.step()
    for index, keeper in Cleaner.all {
      if step % 120 == 0 and working.has(keeper) and tally[index] > 0 { tally[index] -= 1 }
      if step % 120 == 0 and not working.has(keeper) and tally[index] < 50 { tally[index] += 1 }
      for service in just_served(world) {
        if service.keeper != keeper { continue }
        tally[index] = min(tally[index] + (if service.mouthful == :slime { 2 } else { 1 }), 100)
      }

      expect world.belly(keeper) == tally[index]
    }
  }
}

test "a starving cleaner and a full one show the same bite risk" {
  var world = World.opening()
  world.wrasses[0].belly = each(1, 100)
  expect reports.all(world)[0].risk() == 18
}

// Other files' tests can't reach a World's wrasses.
pub fn with_belly(take world: World, keeper: Cleaner, belly: Belly) -> World {
  world.wrasses[keeper.index()].belly = belly
  world
}

test "a closed cleaner keeps a full belly, calms down, and is planted again with all that it had" {
  var world = with_belly(World.opening(), :nip, 80)
  world.wrasses[0].wariness = 30
  world.close_station(:nip)
  world.run(10)
  books = copy world.habitat.ledger
  expect world.plant_station(:nip, vec2(0.24, 0.64))
  expect (world.belly(:nip), world.wrasse(:nip).wariness) == (80, 20)
  expect world.habitat.ledger == books and books.meals_of(:nip) == 124
}

test "a cleaner that's closed at 11 can be planted 28 seconds later, and not at 26" {
  var world = World(1)
  for _ in 0..each(0, 1, 60, 119) { world.step() }
  world.wrasses[0].belly = 11
  world.close_station(:nip)
  world.run(26)
  expect world.first_to_plant() == :moss and not world.plant_station(:nip, vec2(0.24, 0.64))
  world.run(2)
  expect world.first_to_plant() == :nip and world.plant_station(:nip, vec2(0.24, 0.64))
}

// ## Giving up

// A reef where no fish takes it into its head to visit a cleaner.
fn quiet_reef() -> World { World { ..World(1), residents: [], shoals: [] } }

test "a cleaner that no fish visits goes hungry, gives up once, and forages back to 50" {
  var world = quiet_reef(), waited = 0
  for _ in 0..each(0, 1, 60, 119) { world.step() }
  expect world.plant_station(:moss, vec2(0.43, 0.77))
  world.run(50)
  expect world.belly(:moss) == 25
  world.run(2)
  expect hunger.is_hungry(world.belly(:moss))

  while world.habitat.stations.has(:moss) {
    expect not world.quitters.has(:moss) and waited < 48 * steps_a_second
    world.step()
    waited += 1
  }

  expect waited > 46 * steps_a_second
  world.run(48)
  expect not world.can_plant(:moss)
  world.run(2)
  expect world.can_plant(:moss)
  world.run(300)
  expect (world.belly(:moss), world.habitat.ledger.meals_of(:moss)) == (50, 0)
  expect world.quitters.count(keeper => keeper == :moss) == 1
}

// Nip's belly has just reached 0, and the turtle that it has called is still swimming to its stage.
fn last_chance() -> (World, Size) {
  var world = quiet_reef()
  turtle = World(1).shoals[5]
  world.shoals = [turtle]
  world.call_shoal(:nip)
  id = turtle.members[0]
  while world.habitat.ledger.served_by(:nip) is none { world.step() }
  world.wrasses[0].belly = 0
  world.step()
  expect world.wrasse(:nip).client_on_stage(world.habitat) is none
  expect world.habitat.stations.has(:nip)
  (world, id)
}

test "a cleaner with an empty belly waits for the client that it has called, and serves it" {
  var (world, id) = last_chance()
  while world.echoes.is_empty() {
    world.step()
    expect world.habitat.stations.has(:nip)
  }

  expect world.belly(:nip) > 0 and world.habitat.is_at(id, :nip)
}

test "if that client is herded off or left behind, it gives up, but not while the reef is paused" {
  var (world, _) = last_chance()
  if each(true, false) {
    world.lure_shoal(0, vec2(150, 20))
  } else {
    world.move_station(:nip, vec2(0.9, 0.45))
  }

  expect world.habitat.stations.has(:nip) and world.quitters.is_empty()
  world.step()
  expect not world.habitat.stations.has(:nip) and world.quitters == [:nip]
}

test "it stays if its client is herded away while another fish is queuing" {
  var (world, _) = last_chance()
  world.habitat.fish[0].body.at = queue.place(world.habitat.lagoon.place(vec2(0.24, 0.64)), 0)
  world.habitat.fish[0].errand = :nip
  world.step()
  world.lure_shoal(0, vec2(150, 20))
  world.step()
  expect world.habitat.ledger.served_by(:nip) == 0 and world.quitters.is_empty()
}

test "cleaners that give up in the same step are all announced" {
  var world = quiet_reef()
  for _ in 0..100 * steps_a_second - 1 { world.step() }
  expect world.quitters.is_empty()
  world.step()
  expect world.quitters == [:nip, :pearl, :ziggy]
}

test "giving up is like being closed: fish on their way choose again, and a neighbor gains a monopoly" {
  var starved = World(1)
  while starved.habitat.customers(:pearl) == 0 { starved.step() }
  var closed = copy starved
  starved.wrasses[1].belly = 0
  starved.step()
  closed.step()
  closed.close_station(:pearl)
  expect starved.quitters == [:pearl] and starved.habitat.customers(:pearl) > 0
  expect reports.all(starved).map(report => report.market) == [:monopoly, :monopoly]

  starved.run(20)
  closed.run(20)
  expect starved.habitat.fish == closed.habitat.fish
    and starved.habitat.ledger == closed.habitat.ledger
  expect starved.habitat.customers(:pearl) == 0
}

test "a cleaner that gives up swims out of the window, and is back when it's planted" {
  var world = quiet_reef()
  keeper = each(Cleaner.nip, Cleaner.ziggy)
  world.run(102)
  expect 0 < world.wrasse(keeper).body.at.x < 176
  world.run(48)
  expect not (-6 < world.wrasse(keeper).body.at.x < 182)

  expect world.plant_station(keeper, vec2(0.5, 0.6))
  world.run(1)
  worker = world.wrasse(keeper)
  expect worker.abandoned is none and (worker.body.at - vec2(88, 50.5)).length() < 6
}

// ## Whether cheating pays

type Venture = left_alone | fang_among_rivals | fang_with_shoals | moss_among_rivals | fang_for_nip

// Who gives up in the 30 minutes after the opening.
fn quitters_of(venture: Venture, seed: Int) -> List<Cleaner> {
  var world = World(seed)
  world.run(121)
  match venture {
    :left_alone => {}
    :fang_among_rivals | :fang_with_shoals => {
      expect world.plant_station(:fang, vec2(0.43, 0.77))
    }
    :moss_among_rivals => { expect world.plant_station(:moss, vec2(0.43, 0.77)) }
    :fang_for_nip => {
      world.close_station(:nip)
      expect world.plant_station(:fang, vec2(0.24, 0.64))
    }
  }

  for _ in 0..90 {
    if venture == :fang_with_shoals { world.call_shoal(:fang) }
    world.run(20)
  }

  world.quitters
}

// These are tendencies, so one seed in five may differ, though not the opening's own.
test "in half an hour, only a Fang that has rivals and no called shoals gives up" {
  set_time_limit(5m)
  venture = each(Venture.all)
  expected: List<Cleaner> = if venture == :fang_among_rivals { [:fang] } else { [] }
  expect quitters_of(venture, 37) == expected
  expect [1, 2, 3, 4].count(seed => quitters_of(venture, seed) != expected) <= 1
}

// ## For the tests of watching, which can't reach into a World

// A reef with no residents, and just one shoal.
pub fn alone_with(species: Species) -> World {
  World { ..quiet_reef(), shoals: World(1).shoals.filter(shoal => shoal.species == species) }
}

// The first few residents, which can only reach Nip, are its client and its queue.
pub fn with_line_at_nip(take world: World, size: Size) -> World {
  foot = world.habitat.foot(:nip) else panic("Nip has a station")
  world.residents = World(1).residents[..size]
  for id in 0..size {
    world.habitat.fish[id].body.at = if id == 0 {
      queue.stage(foot)
    } else {
      queue.place(foot, id - 1)
    }

    for _ in 0..8 { world.habitat.ledger.infest(id) }
  }

  staging.gather(edit world.habitat, :nip, world.residents.map(one => one.id))
  world
}

pub fn with_a_throw_skipped(take world: World) -> World {
  _ = world.habitat.luck.below(100)
  world
}
