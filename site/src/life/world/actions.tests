import shading { vec2 }
import ../audience_model { expect_right_audiences }
import ../reports
import ../species { Species }
import ../staging { aspect_of }

// ## Planting, moving and closing

// Whether each label shows a client, and how many it says are watching. Nip's comes first.
fn audiences(world: World) -> List<(Bool, Int)> {
  reports.all(world)
    .sorted_by(report => report.keeper.index())
    .map(report => (report.has_client, Int(report.spectators)))
}

// Luck: Nip has a client and a queue at the opening.
test "while the reef is paused, a station that's carried off or planted anew has no audience" {
  var world = World.opening()
  far_away = vec2(0.9, 0.45)
  before = audiences(world)
  expect before[0].0 and before[0].1 > 0
  if each(true, false) {
    world.move_station(:nip, far_away)
  } else {
    world.close_station(:nip)
    expect world.plant_station(:nip, far_away)
  }

  after = audiences(world)
  expect after[0] == (false, 0) and after[1..] == before[1..]
}

test "a station that's only nudged keeps its client, and its queue in order" {
  var world = World.opening()
  before = copy world.habitat
  world.move_station(:nip, vec2(0.26, 0.66))
  expect world.habitat.foot(:nip) != before.foot(:nip) and world.habitat.ledger == before.ledger
}

// Luck: Nip has had 124 meals at the opening.
test "a closed cleaner keeps a full belly, calms down, and is planted again with all that it had" {
  var world = with_belly(World.opening(), :nip, 80)
  world.wrasses[0].wariness = 30
  world.close_station(:nip)
  world.run(10)
  books = copy world.habitat.ledger
  expect world.plant_station(:nip, vec2(0.24, 0.64))
  expect (world.belly(:nip), world.wrasse(:nip).wariness) == (80, 20)
  expect world.habitat.ledger == books and books.meals_of(:nip) == 124
}

test "a cleaner that's closed at 11 can be planted 28 seconds later, and not at 26" {
  var world = World(1)
  for _ in 0..each(0, 1, 60, 119) { world.step() }
  world.wrasses[0].belly = 11
  world.close_station(:nip)
  world.run(26)
  expect world.first_to_plant() == :moss and not world.plant_station(:nip, vec2(0.24, 0.64))
  world.run(2)
  expect world.first_to_plant() == :nip and world.plant_station(:nip, vec2(0.24, 0.64))
}

// ## Calling a shoal

test "six calls bring all six shoals to a station, and a seventh changes nothing" {
  var world = World.opening()
  for _ in 0..6 { world.call_shoal(:nip) }
  expect world.shoals.count(shoal => shoal.plan == :visiting(:nip)) == 6
  before = copy world
  world.call_shoal(:nip)
  expect world.shoals == before.shoals
  expect world.habitat.fish == before.habitat.fish and world.habitat.ledger == before.habitat.ledger
}

// How far a shoal's nearest fish is from a place, to the nearest unit.
fn distance_of(world: World, species: Species, at: Vec2) -> F32? {
  school = world.habitat.fish.filter(one => one.species == species)
  school.map(one => (one.body.at - at).length().round()).min()
}

// Luck: these are the shoals' places and plans at the opening.
test "a free shoal answers from 66 units off before visiting ones from 52, but not from 17" {
  world = World.opening()
  (grouper, butterflyfish) = (vec2(265, 436) / 5, vec2(482, 400) / 5)
  visiting = world.shoals.filter(shoal => shoal.plan is :visiting(_)).map(shoal => shoal.species)
  expect visiting.has(:manta) and not visiting.has(:fusilier)
  expect world.shoals[0].species == :blue_tang and world.shoals[0].plan == :visiting(:pearl)

  expect distance_of(world, :fusilier, grouper) == 66
  expect distance_of(world, :manta, grouper) == 52 and distance_of(world, :blue_tang, grouper) == 53
  expect world.shoals[world.readiest_shoal(grouper)].species == :fusilier

  expect distance_of(world, :blue_tang, butterflyfish) == 17
  expect world.shoals[world.readiest_shoal(butterflyfish)].species == :blue_tang
}

// ## Reshaping the window

const upright: F32 = 390.0 / 844.0
const sideways: F32 = 844.0 / 390.0

test "turning a phone on its side costs no fish its place in line" {
  var world = World.opening()
  world.resize(upright)
  world.run(2)
  before = world.habitat.ledger.queue(:pearl)
  world.resize(sideways)
  expect world.habitat.ledger.queue(:pearl) == before
}

// Luck: Pearl has just had a meal at the opening.
test "turning a phone upright leaves a meal's twinkle on its fish" {
  var world = World.opening()
  world.resize(upright)
  meal =
    world.echoes.last_where(echo => echo.service.keeper == :pearl) else panic("Pearl is eating")
  id = world.habitat.ledger.served_by(:pearl) else panic("Pearl has a client")
  expect (meal.service.at - world.habitat.fish[id].body.at).length() < 6
}

test "turning a phone upright leaves a shoal's plankton in the window" {
  var world = World.opening()
  world.lure_shoal(1, vec2(160, 20))
  world.release_shoal(1)
  world.resize(upright)
  expect world.shoals[1].bait() is some(at) and at.x < world.habitat.lagoon.size.x
}

fn is_close(one: Vec2, other: Vec2) -> Bool { (one - other).length() < 0.001 }

// Where a place is as the viewer would put it: from a cleaner's coral, or else in the window.
fn seen_from(habitat: Habitat, keeper: Cleaner?, at: Vec2) -> Vec2 {
  host = keeper else return at / habitat.lagoon.size
  at - (habitat.foot(host) else panic("it has a station"))
}

fn scenery(world: World) -> List<Vec2> {
  habitat = world.habitat
  fish = List.filled_by(habitat.fish.size, id => {
    seen_from(habitat, habitat.ledger.clients[id].host(), habitat.fish[id].body.at)
  })

  cleaners = habitat.stations.open.map(station => {
    seen_from(habitat, station.keeper, world.wrasse(station.keeper).body.at)
  })

  echoes = world.echoes.map(echo => seen_from(habitat, echo.service.keeper, echo.service.at))
  shoals = world.shoals.map(shoal => seen_from(habitat, none, shoal.center))
  baits = world.shoals.filter_map(shoal => seen_from(habitat, none, try shoal.bait()))
  fish + cleaners + echoes + shoals + baits
}

fn without_watchers(take books: Ledger) -> Ledger {
  for id in 0..books.clients.size {
    if books.clients[id].place is :watching(_) { books.leave(id) }
  }

  books
}

test "in a window of any new shape, each station's scene is whole, and the rest keeps its spot" (
  seed: u8,
  widths: (u8, u8),
  calls: List<Cleaner>,
  bait: (u8, u8),
  is_held: Bool,
) {
  var world = World(seed)
  world.resize(aspect_of(widths.0))
  for keeper in calls { world.call_shoal(keeper) }
  world.run(10 + Int(seed) % 10)
  world.lure_shoal(0, world.habitat.lagoon.place(vec2(F32(bait.0), F32(bait.1)) / 255))
  if not is_held { world.release_shoal(0) }

  before = copy world
  world.resize(aspect_of(widths.1))

  // Held plankton keeps its spot in the window, which may take it to a station or away from one.
  expect without_watchers(world.habitat.ledger) == without_watchers(before.habitat.ledger)
  expect_right_audiences(world)
  (was, now) = (scenery(before), scenery(world))
  expect now.size == was.size
  for index, place in was { expect is_close(now[index], place) }
}
