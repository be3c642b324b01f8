import shading { Vec2, vec2 }
import ../rules/cleaner { Cleaner }
import ../rules/client { Mouthful }
import ../rules/ledger { ClientId }
import ./audience_model { expect_right_audiences }
import ./lagoon { steps_a_second }
import ./reports
import ./species { Species }
import ./staging { aspect_of, just_served }
import ./world {
  World, alone_with, opening_seconds, opening_seed, with_a_throw_skipped, with_belly,
  with_line_at_nip,
}

const open_water = vec2(60, 12)

fn stage_of(world: World, keeper: Cleaner) -> Vec2 {
  queue.stage(world.habitat.foot(keeper) else panic("it has a station"))
}

fn fusiliers(world: World) -> Size {
  world.shoals.find_where(shoal => shoal.species == :fusilier) else panic("the reef has some")
}

fn party(world: World) -> List<ClientId> { world.shoals[fusiliers(world)].members }

fn lead(edit world: World, to: Vec2) { world.lure_shoal(fusiliers(world), to) }

// How many of the fusiliers are watching a cleaner.
fn watching(world: World, keeper: Cleaner) -> Int {
  party(world).count(id => world.habitat.ledger.clients[id].place == :watching(keeper))
}

// The audience and the risk on a cleaner's label.
fn label(world: World, keeper: Cleaner) -> (Int, Int) {
  report = reports.all(world).first_where(one => one.keeper == keeper) else panic("it has a label")
  (report.spectators, report.risk())
}

// The only shoal on a quiet reef circles its plankton on Nip's stage.
fn held_at_nip(species: Species = :fusilier) -> World {
  var world = alone_with(species)
  world.lure_shoal(0, stage_of(world, :nip))
  world.run(8)
  world
}

// Nip is serving a resident that has no choice, and this many more are queuing.
fn busy(take world: World, queuing: Size) -> World { with_line_at_nip(world, queuing + 1) }

fn mouthful_just_taken(world: World, keeper: Cleaner) -> Mouthful? {
  just_served(world).last_where(service => service.keeper == keeper)?.mouthful
}

// Runs on to Nip's next mouthful, and lets throws of the die go by until it's of this kind.
fn eat(edit world: World, wanted: Mouthful) {
  for _ in 0..500 {
    var twin = world
    twin.step()
    while mouthful_just_taken(twin, :nip) is none { twin.step() }
    if mouthful_just_taken(twin, :nip) == wanted {
      world = twin
      return
    }

    world = with_a_throw_skipped(world)
  }

  panic("Nip never took one")
}

test "a held shoal counts on the label and in the risk, as a queue does" {
  expect label(busy(alone_with(:fusilier), 0), :nip) == (0, 55)
  expect label(busy(held_at_nip(), 0), :nip) == (8, 8)
  expect label(busy(held_at_nip(), 2), :nip) == (10, 7)
  expect label(busy(held_at_nip(species: :manta), 0), :nip) == (1, 33)
}

test "a held fusilier's 50 becomes 51 at a parasite and 33 at a bite, which alarms it" {
  var world = busy(held_at_nip(), 0)
  eat(edit world, :parasite)
  expect party(world).all(id => world.habitat.opinion(id, :nip) == 51)

  eat(edit world, :slime)
  for id in party(world) {
    memory = world.habitat.ledger.clients[id].memory(:nip)
    expect (memory.opinion, memory.bites_felt, memory.bites_seen) == (33, 0, 1)
    expect world.habitat.fish[id].alarm == 1 and world.habitat.opinion(id, :pearl) == 50
  }
}

// The client, and then the queue.
fn line_at_nip(world: World) -> List<ClientId> {
  ledger = world.habitat.ledger
  (ledger.served_by(:nip).map(id => List.filled(1, id)) else []) + ledger.queue(:nip)
}

// Luck: on each of these seeds, Nip takes over 50 mouthfuls in that time, and bites over twice.
test "for two minutes, a held shoal watches every mouthful, but is never called and never walks out" {
  var world = World(each(opening_seed, 1, 2)), mouthfuls = 0
  world.run(opening_seconds)
  lead(edit world, stage_of(world, :nip))
  world.run(8)
  world.news = none
  start = copy world
  for _ in 0..120 * steps_a_second {
    (before, line) = (copy world.habitat.ledger, line_at_nip(world))
    world.step()
    expect watching(world, :nip) == 8 and world.news?.species != :fusilier
    expect party(world).all(id => world.habitat.parasites(id) >= before.clients[id].parasites)

    // Those who stay are in the order that they came, and ahead of any newcomer.
    now = line_at_nip(world)
    stayed = line.filter(id => now.has(id))
    expect now[..stayed.size] == stayed

    for service in just_served(world) {
      if service.keeper != :nip { continue }
      expect service.spectators == 8 + world.habitat.ledger.queue(:nip).size
      mouthfuls += 1
    }
  }

  bites = world.habitat.ledger.bites_of(:nip) - start.habitat.ledger.bites_of(:nip)
  expect mouthfuls > 50 and bites > 2
  for id in party(world) {
    (was, now) = (start.habitat.ledger.clients[id], world.habitat.ledger.clients[id])
    expect now.memory(:nip).bites_seen == was.memory(:nip).bites_seen + bites
  }
}

test "bites before a held shoal make Nip no warier, and all go under '4 or more watching'" {
  var world = busy(held_at_nip(), 0)
  for mouthful in [Mouthful.slime, :slime, :parasite, :slime] { eat(edit world, mouthful) }
  expect party(world).all(id => world.habitat.opinion(id, :nip) == 0)
  expect world.wrasse(:nip).wariness == 0 and world.news is none and watching(world, :nip) == 8

  // The panel needs 20 mouthfuls for a figure.
  for nth in 4..20 {
    eat(edit world, if nth % 4 == 0 { :parasite } else { :slime })
  }

  expect world.notes.bite_rate_before(:crowd) == :bites(75)
  expect world.notes.bite_rate_before(:few) == :unseen
  expect world.notes.bite_rate_before(:nobody) == :unseen
}

test "a shoal that's let go queues behind those who were there, and is never counted twice" {
  var world = busy(held_at_nip(), 2)
  world.release_shoal(fusiliers(world))
  while world.habitat.ledger.queue(:nip).size < 10 {
    expect label(world, :nip).0 == world.habitat.ledger.queue(:nip).size
    expect world.habitat.steps < 12 * steps_a_second
    world.step()
  }

  line = line_at_nip(world)
  expect line[..3] == [0, 1, 2] and line[3..].sorted() == party(world)
  for _ in 0..20 * steps_a_second {
    expect label(world, :nip).0 <= 10
    world.step()
  }
}

test "a shoal that's led to open water stops counting at once, and sees no more bites" {
  var world = busy(held_at_nip(), 2)
  lead(edit world, open_water)
  expect label(world, :nip) == (2, 23)
  eat(edit world, :slime)
  for id in party(world) {
    expect world.habitat.opinion(id, :nip) == 50 and world.habitat.fish[id].alarm == 0
  }
}

test "a held shoal doesn't keep Moss from giving up, and still follows the plankton afterward" {
  var world = alone_with(:fusilier)
  expect world.plant_station(:moss, vec2(0.9, 0.45))
  bait = stage_of(world, :moss)
  lead(edit world, bait)
  world.run(10)
  world = with_belly(world, :moss, 1)
  for _ in 1..2 * steps_a_second { world.step() }
  expect watching(world, :moss) == 8 and world.quitters.is_empty()

  world.step()
  expect world.quitters == [:moss] and watching(world, :moss) == 0
  expect world.shoals[fusiliers(world)].plan == :herded(bait)
  lead(edit world, open_water)
  world.run(6)
  expect party(world).all(id => (world.habitat.fish[id].body.at - open_water).length() < 22)
}

test "a shoal that's drawn from afar sees no bite until it's within sight" {
  var world = World.opening()
  lead(edit world, vec2(170, 5))
  world.run(8)
  lead(edit world, stage_of(world, :nip))
  var counts = Set<Int>()
  for _ in 0..8 * steps_a_second {
    in_sight =
      party(world).count(id => (world.habitat.fish[id].body.at - vec2(42.24, 64.4)).length() < 34)
    expect watching(world, :nip) == in_sight
    counts.add(in_sight)
    world.step()
  }

  expect counts.has(0) and counts.has(8) and counts.size > 4
}

test "on a paused reef, a queuing shoal that's held at its station watches, and counts once" {
  var world = held_at_nip()
  world.release_shoal(fusiliers(world))
  world.step()
  expect line_at_nip(world).size > 4
  lead(edit world, stage_of(world, :nip))
  expect line_at_nip(world).is_empty() and label(world, :nip).0 == 8
}

test "when a station closes, plankton that's at its neighbor too has the shoal watch the neighbor" {
  var world = alone_with(:fusilier)
  expect world.plant_station(:moss, vec2(0.3, 0.39))
  lead(edit world, vec2(47, 49))
  world.run(8)
  expect (watching(world, :moss), watching(world, :nip)) == (8, 0)
  if each(true, false) {
    world.close_station(:moss)
  } else {
    world = with_belly(world, :moss, 0)
    world.step()
  }

  expect (watching(world, :moss), watching(world, :nip)) == (0, 8)
}

// ## Against the plain model

// Places are measured from Nip's first stage, so that they're often at a station or near its edge.
type Event =
  | lead(i8, i8)
  | let_go
  | move(Cleaner, i8, i8)
  | plant(i8, i8)
  | close(Cleaner)
  | call(Cleaner)
  | resize(u8)
  | wait(u8)

fn spot_near_nip(across: i8, down: i8) -> Vec2 {
  vec2(0.24, 0.5) + vec2(F32(across) / 600, F32(down) / 400)
}

test "whatever happens around a held shoal, paused or not, each label has the right audience" (
  events: List<Event>,
) {
  set_time_limit(2m)
  var world = World(1)
  lead(edit world, stage_of(world, :nip))
  world.run(5)
  for event in events {
    match event {
      :lead(x, y) => lead(edit world, world.habitat.lagoon.place(spot_near_nip(x, y)))
      :let_go => world.release_shoal(fusiliers(world))
      :move(keeper, x, y) => world.move_station(keeper, spot_near_nip(x, y))
      :plant(x, y) => if world.first_to_plant() is some(keeper) {
        _ = world.plant_station(keeper, spot_near_nip(x, y))
      }
      :close(keeper) => world.close_station(keeper)
      :call(keeper) => world.call_shoal(keeper)
      :resize(width) => world.resize(aspect_of(width))
      :wait(steps) => {
        for _ in 0..=Int(steps) { world.step() }
        if world.shoals[fusiliers(world)].plan is :herded(_) {
          expect party(world).all(id => world.habitat.ledger.clients[id].host() is none)
        }
      }
    }

    expect_right_audiences(world)
  }
}
