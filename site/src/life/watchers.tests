import shading { Vec2, vec2 }
import ../rules/cleaner { Cleaner }
import ../rules/client { Mouthful }
import ../rules/ledger { ClientId }
import ./lagoon { steps_a_second }
import ./reports
import ./species { Species }
import ./world { World }

const open_water = vec2(60, 12)

fn stage_of(reef: World, keeper: Cleaner) -> Vec2 {
  queue.stage(reef.habitat.foot(keeper) else panic("it has a station"))
}

fn fusiliers(reef: World) -> Size {
  reef.shoals.find_where(shoal => shoal.species == :fusilier) else panic("the reef has some")
}

fn party(reef: World) -> List<ClientId> { reef.shoals[fusiliers(reef)].members }

fn lead(edit reef: World, to: Vec2) { reef.lure_shoal(fusiliers(reef), to) }

// How many of the fusiliers are watching a cleaner.
fn watching(reef: World, keeper: Cleaner) -> Int {
  party(reef).count(id => reef.habitat.ledger.clients[id].place == :watching(keeper))
}

// The audience and the risk on a cleaner's label.
fn label(reef: World, keeper: Cleaner) -> (Int, Int) {
  report = reports.all(reef).first_where(one => one.keeper == keeper) else panic("it has a label")
  (report.spectators, report.risk())
}

// The only shoal on a quiet reef circles its plankton on Nip's stage.
fn held_at_nip(species: Species = :fusilier) -> World {
  var reef = world.alone_with(species)
  reef.lure_shoal(0, stage_of(reef, :nip))
  reef.run(8)
  reef
}

// Nip is serving a resident that has no choice, and this many more are queuing.
fn busy(take reef: World, queuing: Size) -> World { world.with_line_at_nip(reef, queuing + 1) }

fn mouthful_just_taken(reef: World, keeper: Cleaner) -> Mouthful? {
  reef.echoes.last_where(echo => echo.age == 0 and echo.service.keeper == keeper)?.service.mouthful
}

// Runs on to Nip's next mouthful, and lets throws of the die go by until it's of this kind.
fn eat(edit reef: World, wanted: Mouthful) {
  for _ in 0..500 {
    var twin = reef
    twin.step()
    while mouthful_just_taken(twin, :nip) is none { twin.step() }
    if mouthful_just_taken(twin, :nip) == wanted {
      reef = twin
      return
    }

    reef = world.with_a_throw_skipped(reef)
  }

  panic("Nip never took one")
}

test "a held shoal counts on the label and in the risk, as a queue does" {
  expect label(busy(world.alone_with(:fusilier), 0), :nip) == (0, 55)
  expect label(busy(held_at_nip(), 0), :nip) == (8, 8)
  expect label(busy(held_at_nip(), 2), :nip) == (10, 7)
  expect label(busy(held_at_nip(species: :manta), 0), :nip) == (1, 33)
}

test "a held fusilier's 50 becomes 51 at a parasite and 33 at a bite, which alarms it" {
  var reef = busy(held_at_nip(), 0)
  eat(edit reef, :parasite)
  expect party(reef).all(id => reef.habitat.opinion(id, :nip) == 51)

  eat(edit reef, :slime)
  for id in party(reef) {
    memory = reef.habitat.ledger.clients[id].memory(:nip)
    expect (memory.opinion, memory.bites_felt, memory.bites_seen) == (33, 0, 1)
    expect reef.habitat.fish[id].alarm == 1 and reef.habitat.opinion(id, :pearl) == 50
  }
}

// The client, and then the queue.
fn line_at_nip(reef: World) -> List<ClientId> {
  ledger = reef.habitat.ledger
  (ledger.served_by(:nip).map(id => List.filled(1, id)) else []) + ledger.queue(:nip)
}

test "for two minutes, a held shoal watches every mouthful, but is never called and never walks out" {
  var reef = World(each(37, 1, 2)), mouthfuls = 0
  reef.run(121)
  lead(edit reef, stage_of(reef, :nip))
  reef.run(8)
  reef.news = none
  start = copy reef
  for _ in 0..120 * steps_a_second {
    (before, line) = (copy reef.habitat.ledger, line_at_nip(reef))
    reef.step()
    expect watching(reef, :nip) == 8 and reef.news?.species != :fusilier
    expect party(reef).all(id => reef.habitat.parasites(id) >= before.clients[id].parasites)

    // Those who stay are in the order that they came, and ahead of any newcomer.
    now = line_at_nip(reef)
    stayed = line.filter(id => now.has(id))
    expect now[..stayed.size] == stayed

    for echo in reef.echoes {
      if echo.age > 0 or echo.service.keeper != :nip { continue }
      expect echo.service.spectators == 8 + reef.habitat.ledger.queue(:nip).size
      mouthfuls += 1
    }
  }

  bites = reef.habitat.ledger.bites_of(:nip) - start.habitat.ledger.bites_of(:nip)
  expect mouthfuls > 50 and bites > 2
  for id in party(reef) {
    (was, now) = (start.habitat.ledger.clients[id], reef.habitat.ledger.clients[id])
    expect now.memory(:nip).bites_seen == was.memory(:nip).bites_seen + bites
  }
}

test "bites before a held shoal make Nip no warier, and all go under '4 or more watching'" {
  var reef = busy(held_at_nip(), 0)
  for mouthful in [Mouthful.slime, :slime, :parasite, :slime] { eat(edit reef, mouthful) }
  expect party(reef).all(id => reef.habitat.opinion(id, :nip) == 0)
  expect reef.wrasse(:nip).wariness == 0 and reef.news is none and watching(reef, :nip) == 8

  // The panel needs 20 mouthfuls for a figure.
  for nth in 4..20 {
    eat(edit reef, if nth % 4 == 0 { :parasite } else { :slime })
  }

  expect reef.notes.bite_rate_before(:crowd) == :bites(75)
  expect reef.notes.bite_rate_before(:few) == :unseen
  expect reef.notes.bite_rate_before(:nobody) == :unseen
}

test "a shoal that's let go queues behind those who were there, and is never counted twice" {
  var reef = busy(held_at_nip(), 2)
  reef.release_shoal(fusiliers(reef))
  while reef.habitat.ledger.queue(:nip).size < 10 {
    expect label(reef, :nip).0 == reef.habitat.ledger.queue(:nip).size
    expect reef.habitat.steps < 12 * steps_a_second
    reef.step()
  }

  line = line_at_nip(reef)
  expect line[..3] == [0, 1, 2] and line[3..].sorted() == party(reef)
  for _ in 0..20 * steps_a_second {
    expect label(reef, :nip).0 <= 10
    reef.step()
  }
}

test "a shoal that's led to open water stops counting at once, and sees no more bites" {
  var reef = busy(held_at_nip(), 2)
  lead(edit reef, open_water)
  expect label(reef, :nip) == (2, 23)
  eat(edit reef, :slime)
  for id in party(reef) {
    expect reef.habitat.opinion(id, :nip) == 50 and reef.habitat.fish[id].alarm == 0
  }
}

test "a held shoal doesn't keep Moss from giving up, and still follows the plankton afterward" {
  var reef = world.alone_with(:fusilier)
  expect reef.plant_station(:moss, vec2(0.9, 0.45))
  bait = stage_of(reef, :moss)
  lead(edit reef, bait)
  reef.run(10)
  reef = world.with_belly(reef, :moss, 1)
  for _ in 1..2 * steps_a_second { reef.step() }
  expect watching(reef, :moss) == 8 and reef.quitters.is_empty()

  reef.step()
  expect reef.quitters == [:moss] and watching(reef, :moss) == 0
  expect reef.shoals[fusiliers(reef)].plan == :herded(bait)
  lead(edit reef, open_water)
  reef.run(6)
  expect party(reef).all(id => (reef.habitat.fish[id].body.at - open_water).length() < 22)
}

test "a shoal that's drawn from afar sees no bite until it's within sight" {
  var reef = World.opening()
  lead(edit reef, vec2(170, 5))
  reef.run(8)
  lead(edit reef, stage_of(reef, :nip))
  var counts = Set<Int>()
  for _ in 0..8 * steps_a_second {
    in_sight =
      party(reef).count(id => (reef.habitat.fish[id].body.at - vec2(42.24, 64.4)).length() < 34)
    expect watching(reef, :nip) == in_sight
    counts.add(in_sight)
    reef.step()
  }

  expect counts.has(0) and counts.has(8) and counts.size > 4
}

test "on a paused reef, a queuing shoal that's held at its station watches, and counts once" {
  var reef = held_at_nip()
  reef.release_shoal(fusiliers(reef))
  reef.step()
  expect line_at_nip(reef).size > 4
  lead(edit reef, stage_of(reef, :nip))
  expect line_at_nip(reef).is_empty() and label(reef, :nip).0 == 8
}

test "when a station closes, plankton that's at its neighbor too has the shoal watch the neighbor" {
  var reef = world.alone_with(:fusilier)
  expect reef.plant_station(:moss, vec2(0.3, 0.39))
  lead(edit reef, vec2(47, 49))
  reef.run(8)
  expect (watching(reef, :moss), watching(reef, :nip)) == (8, 0)
  if each(true, false) {
    reef.close_station(:moss)
  } else {
    reef = world.with_belly(reef, :moss, 0)
    reef.step()
  }

  expect (watching(reef, :moss), watching(reef, :nip)) == (0, 8)
}

// ## A plain model

// The cleaner that a fish should be watching. It finds the station by letting go on a copy.
fn should_watch(reef: World, id: ClientId) -> Cleaner? {
  index = try reef.shoals.find_where(shoal => shoal.members.has(id) and shoal.plan is :herded(_))
  var twin = reef
  twin.release_shoal(index)
  :visiting(keeper) = twin.shoals[index].plan else return none
  middle = (try reef.habitat.foot(keeper)) - vec2(0, 6)
  if (reef.habitat.fish[id].body.at - middle).length() < 34 { keeper } else { none }
}

// Just those fish watch that should, and each label counts them and its queue.
pub fn expect_right_audiences(reef: World) {
  var watched = List<Cleaner>()
  for id, client in reef.habitat.ledger.clients {
    if client.host() is not none { continue }
    keeper = should_watch(reef, id)
    expect client.place == if keeper is some(one) { :watching(one) } else { :away }
    if keeper is some(one) { watched.push(one) }
  }

  for report in reports.all(reef) {
    queuing = reef.habitat.ledger.queue(report.keeper).size
    expect report.spectators == queuing + watched.count(keeper => keeper == report.keeper)
  }
}

// Places are measured from Nip's first stage, so that they're often at a station or near its edge.
type Event =
  | lead(i8, i8)
  | let_go
  | move(Cleaner, i8, i8)
  | plant(i8, i8)
  | close(Cleaner)
  | call(Cleaner)
  | resize(u8)
  | wait(u8)

fn spot_near_nip(across: i8, down: i8) -> Vec2 {
  vec2(0.24, 0.5) + vec2(F32(across) / 600, F32(down) / 400)
}

test "whatever happens around a held shoal, paused or not, each label has the right audience" (
  events: List<Event>,
) {
  set_time_limit(2m)
  var reef = World(1)
  lead(edit reef, stage_of(reef, :nip))
  reef.run(5)
  for event in events {
    match event {
      :lead(x, y) => lead(edit reef, reef.habitat.lagoon.place(spot_near_nip(x, y)))
      :let_go => reef.release_shoal(fusiliers(reef))
      :move(keeper, x, y) => reef.move_station(keeper, spot_near_nip(x, y))
      :plant(x, y) => if reef.first_to_plant() is some(keeper) {
        _ = reef.plant_station(keeper, spot_near_nip(x, y))
      }
      :close(keeper) => reef.close_station(keeper)
      :call(keeper) => reef.call_shoal(keeper)
      :resize(width) => reef.resize(0.3 + F32(width) / 80)
      :wait(steps) => {
        for _ in 0..=Int(steps) { reef.step() }
        if reef.shoals[fusiliers(reef)].plan is :herded(_) {
          expect party(reef).all(id => reef.habitat.ledger.clients[id].host() is none)
        }
      }
    }

    expect_right_audiences(reef)
  }
}
