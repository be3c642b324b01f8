import ../life/audience_model { expect_right_audiences }
import ../life/staging { aspect_of }
import ../life/world { alone_with, with_belly }

const on_nip = vec2(0.24, 0.6)
const open_water = vec2(0.3, 0.05)
const open_sand = vec2(0.22, 0.89)

fn tap(edit hand: Hand, edit world: World, spot: Vec2) {
  hand.press(edit world, spot)
  hand.release(edit world)
}

test "a shoal follows a drag, and queues at the station where it's let go" {
  var world = World(1), hand = Hand()
  hand.press(edit world, open_water)
  hand.move(edit world, on_nip)
  index = hand.herded_shoal() else panic("the drag lured nothing")
  members = copy world.shoals[index].members
  world.run(8)
  expect members.all(id => (world.habitat.fish[id].body.at - vec2(42, 66)).length() < 22)
  expect members.all(id => not world.habitat.is_at(id, :nip))

  hand.release(edit world)
  world.step()
  expect members.all(id => world.habitat.is_at(id, :nip))
}

test "a shoal that's let go in open water feeds, and then chooses for itself" {
  var world = World(1), hand = Hand()
  hand.press(edit world, open_water - vec2(0.02, 0))
  hand.move(edit world, open_water)
  hand.release(edit world)
  index = world.shoals.find_where(shoal => shoal.plan is :feeding(_)) else panic("none is feeding")
  world.run(8)
  expect world.shoals[index].plan is :visiting(_)
}

// Luck: at the opening, no fish hides the first blue tang or is at `open_water`.
test "a tap reads about a traveler or puts its card away, and only a drag herds it" {
  var world = World.opening(), hand = Hand()
  (id, plan) = (world.shoals[0].members[0], world.shoals[0].plan)
  spot = world.habitat.fish[id].body.at / world.habitat.lagoon.size
  tap(edit hand, edit world, spot)
  expect hand.subject == :fish(id) and world.shoals[0].plan == plan

  tap(edit hand, edit world, open_water)
  expect hand.subject is none and world.shoals.all(shoal => shoal.bait() is none)

  hand.press(edit world, spot)
  hand.move(edit world, open_water)
  expect world.shoals[0].plan is :herded(_)
}

test "a press that stays put is still a tap, though the window is reshaped under it" (width: u8) {
  var world = World(1), hand = Hand()
  spot = world.habitat.fish[0].body.at / world.habitat.lagoon.size
  hand.press(edit world, spot)
  world.resize(aspect_of(width))
  hand.move(edit world, spot)
  expect hand.grip is :shoal(_) and hand.tap_start is not none
}

test "a station is dragged by the place where it's held, and its cleaner goes with it" {
  var world = World(1), hand = Hand()
  before = world.wrasse(:nip).body.at
  hand.press(edit world, on_nip)
  hand.move(edit world, on_nip + vec2(0.05, 0.1))
  hand.release(edit world)
  hand.move(edit world, open_sand)
  expect world.habitat.foot(:nip) is some(foot) and (foot - vec2(51, 81.4)).length() < 0.1
  expect (world.wrasse(:nip).body.at - before - vec2(8.8, 11)).length() < 0.1
}

test "a seedling stays in the hand until there's room for it" {
  var world = World(1), hand = Hand()
  hand.toggle_seedling(world)
  tap(edit hand, edit world, open_water)
  expect hand.grip == :seedling(:moss) and world.habitat.stations.open.size == 3

  tap(edit hand, edit world, open_sand)
  expect hand.grip == :empty and hand.subject == :cleaner(:moss)
  expect world.habitat.stations.of(:moss)?.spot == open_sand
}

test "any cleaner can be picked for a seedling, unless it has a station or is hungry" {
  var world = with_belly(World(1), :moss, 24), hand = Hand()
  hand.toggle_seedling(world)
  for refused in [Cleaner.moss, :pearl] {
    hand.pick(world, refused)
    expect hand.seedling() == :juno
  }

  hand.pick(world, :fang)
  tap(edit hand, edit world, open_sand)
  expect world.habitat.stations.of(:fang)?.spot == open_sand
  expect world.habitat.stations.idle_cleaners() == [:moss, :juno]
}

test "a hand loses the station that it holds, and no other" {
  var world = World(1), hand = Hand()
  hand.press(edit world, on_nip)
  hand.lose_station(:pearl)
  expect hand.grip is :coral(:nip, _)
  hand.lose_station(:nip)
  expect hand.grip == :empty and hand.subject == :cleaner(:nip)
}

test "a station that's put too near another slides clear of it" {
  var world = World(1), hand = Hand()
  crowded = vec2(0.26, 0.47)
  expect not world.habitat.stations.has_room(:moss, crowded, world.habitat.lagoon)
  hand.toggle_seedling(world)
  tap(edit hand, edit world, crowded)
  expect world.habitat.stations.of(:moss) is some(station) and 0.38 < station.spot.y < 0.42
}

type Gesture =
  | press(u8, u8)
  | move(u8, u8)
  | release
  | steer(i8, i8)
  | enter
  | seedling
  | pick(Cleaner)
  | close(Cleaner)
  | call(Cleaner)
  | resize(u8)

fn perform(edit hand: Hand, edit world: World, gesture: Gesture) {
  match gesture {
    :press(x, y) => hand.press(edit world, vec2(F32(x), F32(y)) / 255)
    :move(x, y) => hand.move(edit world, vec2(F32(x), F32(y)) / 200 - 0.1)
    :release => hand.release(edit world)
    :steer(x, y) => hand.steer(edit world, vec2(F32(x), F32(y)) / 8)
    :enter => hand.take_or_let_go(edit world)
    :seedling => hand.toggle_seedling(world)
    :pick(keeper) => hand.pick(world, keeper)
    :close(keeper) => world.close_station(keeper)
    :call(keeper) => world.call_shoal(keeper)
    :resize(width) => world.resize(aspect_of(width))
  }
}

fn expect_queues_near_stations(habitat: Habitat) {
  for id, client in habitat.ledger.clients {
    keeper = client.host() else continue
    expect habitat.foot(keeper) is some(foot) and (habitat.fish[id].body.at - foot).length() < 40
  }
}

test "whatever the viewer does, only fish near an open station queue, and no shoal stays held" (
  gestures: List<Gesture>,
  is_busy: Bool,
) {
  var world = World(1), hand = Hand()
  if is_busy { world.run(15) }
  for gesture in gestures {
    perform(edit hand, edit world, gesture)

    // The reef may be paused, so this can't wait for the next step.
    expect_queues_near_stations(world.habitat)
    expect_right_audiences(world)
    for _ in 0..10 { world.step() }
    expect_queues_near_stations(world.habitat)
    expect_right_audiences(world)
  }

  hand.release(edit world)
  expect world.shoals.all(shoal => shoal.plan is not :herded(_))
  expect world.habitat.fish.all(one => one.body.at.is_finite())
}

// ## Taps

// A busy reef that the viewer has played with, and then reshaped. The hand holds at most a
// seedling.
fn after(gestures: [Gesture], width: u8) -> (Hand, World) {
  var world = World(1), hand = Hand()
  expect world.plant_station(:moss, vec2(0.32, 0.39))
  world.run(15)
  for gesture in gestures { perform(edit hand, edit world, gesture) }
  hand.release(edit world)
  world.resize(aspect_of(width))
  (hand, world)
}

// A grid over the window, and the coral of every station.
fn spots_to_try(habitat: Habitat) -> List<Vec2> {
  List.filled_by(36, k => (vec2(F32(k % 6), F32(k / 6)) + 0.5) / 6)
    + habitat.stations.open.map(station => station.spot - vec2(0, 3) / habitat.lagoon.size)
}

test "wherever a tap lands and however it slips, the reef is as it was, but for what it plants" (
  gestures: List<Gesture>,
  width: u8,
  slips: List<(i8, i8)>,
) {
  (first_hand, first_world) = after(gestures, width)
  for spot in spots_to_try(first_world.habitat) {
    var hand = copy first_hand, world = copy first_world, expected = copy first_world
    hand.move(edit world, spot)
    if hand.planting_site(world.habitat) is some(site) {
      expect expected.plant_station(site.keeper, site.spot)
    }

    hand.press(edit world, spot)
    for (x, y) in slips {
      slip = vec2(F32(x), F32(y)).normalize_or_zero() * 1.99
      hand.move(edit world, spot + slip / world.habitat.lagoon.size)
    }

    hand.release(edit world)
    expect world.habitat.stations == expected.habitat.stations
    expect world.shoals == expected.shoals
    expect world.habitat.fish == expected.habitat.fish
    expect world.habitat.ledger == expected.habitat.ledger
  }
}

test "wherever Enter is pressed, and however often, every station stays where it is" (
  gestures: List<Gesture>,
  width: u8,
) {
  (first_hand, first_world) = after(gestures, width)
  for spot in spots_to_try(first_world.habitat) {
    var hand = copy first_hand, world = copy first_world
    hand.move(edit world, spot)
    for _ in 0..4 {
      hand.take_or_let_go(edit world)
      stations = copy world.habitat.stations
      expect stations.open[..first_world.habitat.stations.open.size]
        == first_world.habitat.stations.open

      // The page does this as any key comes up.
      hand.steer(edit world, Vec2.zero())
      expect world.habitat.stations == stations
    }
  }
}

test "a press is a drag once it strays beyond 2 units, even if it comes back" {
  var world = World(1), hand = Hand()
  (start, unit) = (each(on_nip, open_water), vec2(1, 0) / world.habitat.lagoon.size)
  hand.press(edit world, start)
  path: List<(F32, Bool)> = [(1.99, false), (-1.99, false), (2.01, true), (1, true)]
  for (along, is_drag) in path {
    hand.move(edit world, start + unit * along)
    moved = (world.habitat.foot(:nip) else panic("Nip has a station")).x - 0.24 * 176
    expect (moved - if is_drag and start == on_nip { along } else { 0 }).abs() < 0.001
    expect world.shoals.any(shoal => shoal.plan is :herded(_)) == (is_drag and start == open_water)
  }
}

// ## The keys

test "wherever the keys' strides fall, one of them meets a fusilier that's over a station's coral" {
  var world = alone_with(:fusilier)
  world.call_shoal(:nip)
  while world.echoes.is_empty() { world.step() }
  id = world.habitat.ledger.served_by(:nip) else panic("Nip has a client")
  for shift in 0..100 {
    corner = world.habitat.fish[id].body.at - 6 + vec2(F32(shift % 10), F32(shift / 10)) * 0.29
    stops = List.filled_by(16, k => corner + vec2(F32(k % 4), F32(k / 4)) * stride)
    expect stops.any(at => picking.subject_at(world.habitat, at) == :fish(id))
  }
}

// Luck: at the opening, the blue tangs are at Pearl, and no fish is at this place.
test "Enter on the sand by a queuing shoal has all of it watch, though the reef is paused" {
  var world = World.opening(), hand = Hand()
  tangs = copy world.shoals[0].members
  expect tangs.size == 6 and tangs.all(id => world.habitat.is_at(id, :pearl))
  hand.move(edit world, vec2(560, 310) / vec2(880, 550))
  hand.take_or_let_go(edit world)
  expect tangs.all(id => world.habitat.ledger.clients[id].place == :watching(:pearl))
}
