// The whole reef. It's a plain value that needs no GPU, so tests can run it for minutes.
import shading { Vec2 }
import ../rules/cleaner { Cleaner }
import ../rules/hunger { Belly }
import ../rules/ledger { ClientId, Ledger }
import ../rules/temptation { Freedom }
import ./fish { Fish }
import ./habitat { Habitat }
import ./lagoon { Lagoon, step_seconds, steps_a_second, thoughts_a_second }
import ./notes { Notes }
import ./population
import ./queue
import ./record { Column, Reading, Record }
import ./resident { Resident }
import ./shoal { Shoal, Walkout }
import ./stations { Stations }
import ./swimmer { Swimmer }
import ./watchers
import ./wrasse { Service, Wrasse }

// A grudge softens by one point in this many steps.
const steps_to_forgive = 2 * steps_a_second

// A mouthful that was taken within the last second, and so still shows.
pub data Echo { service: Service, age: F32 = 0 }

// `wrasses` and `records` have every cleaner, with or without a station, by its index. `news` is
// the latest walkout that hasn't been announced, and `quitters` are all who gave up and haven't
// been.
pub type World {
  pub readonly habitat: Habitat,
  pub readonly wrasses: List<Wrasse>,
  pub readonly residents: List<Resident>,
  pub readonly shoals: List<Shoal>,
  records: List<Record> = List.filled(cleaner.count, Record()),
  pub readonly echoes: List<Echo> = [],
  pub readonly notes: Notes = Notes(),
  pub news: Walkout? = none,
  pub quitters: List<Cleaner> = [],
}
  claim every keeper: Cleaner { @wrasses.get(keeper.index())?.keeper == keeper }
  claim @habitat.has_queues_in_sight()
  claim watchers.are_in_order(@habitat, @shoals)
  // Nothing that the viewer does changes a parasite, a meal or an opinion. Only time does.
  claim every pub method except [run, step] {
    @habitat.ledger.has_same_accounts(old @habitat.ledger)
  }
  // Nor can the viewer embolden or hurry a cleaner, as by bringing it a crowd.
  claim every pub method except [run, step] {
    every keeper: Cleaner {
      @wrasses[keeper.index()].has_same_temper(old @wrasses[keeper.index()])
    }
  }
  // Nor can the viewer feed or starve one.
  claim every pub method except [run, step] {
    every keeper: Cleaner {
      @wrasses[keeper.index()].belly == old @wrasses[keeper.index()].belly
    }
  }
  // A cleaner's record outlasts moving, closing and replanting.
  claim every pub method except [run, step] { @records == old @records }
  // However much time passes, no meal is lost, and no opinion falls without a bite.
  claim every method { @habitat.ledger.follows(old @habitat.ledger) }

pub fn World.new(seed: Int) -> World {
  claim every keeper: Cleaner { result.belly(keeper) == 50 }

  var fish = List<Fish>()
  residents = population.add_residents(edit fish)
  shoals = population.add_travelers(edit fish)
  var habitat = Habitat(fish, seed)
  for id in 0..habitat.fish.size {
    for _ in 0..=habitat.luck.below(5) { habitat.ledger.infest(id) }
  }

  wrasses = Cleaner.all.map(keeper => Wrasse {
    keeper,
    body: Swimmer { at: habitat.foot(keeper) else Vec2.zero() },
  })

  World { habitat, wrasses, residents, shoals }
}

// The reef that a viewer first sees, where the cleaners already have reputations and the field
// notes have enough to go by. The seed and the time were picked for a lively first picture.
pub fn World.opening() -> World {
  var world = World(37)
  world.run(121)
  world.news = none
  world
}

pub fn World.belly(self, keeper: Cleaner) -> Belly { @wrasses[keeper.index()].belly }

fn World.reading(self, keeper: Cleaner) -> Reading {
  Reading {
    second: @habitat.steps / steps_a_second,
    meals: @habitat.ledger.meals_of(keeper),
    bites: @habitat.ledger.bites_of(keeper),
    belly: @belly(keeper),
    market: @habitat.stations.of(keeper).map(station => @habitat.stations.market(station)),
  }
}

pub fn World.record(self, keeper: Cleaner) -> List<Column> {
  @records[keeper.index()].columns(@reading(keeper))
}

pub fn World.resident(self, id: ClientId) -> Resident? {
  @residents.first_where(one => one.id == id)
}

pub fn World.freedom(self, id: ClientId) -> Freedom {
  resident = @resident(id) else return :traveling
  resident.freedom(@habitat)
}

// A client's freedom comes from where the stations stand, and not from who is queuing at them.
pub proof fn freedom_ignores_the_audience(one: World, other: World, id: ClientId) {
  require identical(one.residents, other.residents)
  require identical(one.habitat.stations, other.habitat.stations)
  claim one.freedom(id) == other.freedom(id)
}

// ## What the viewer can do

// Whatever is at a station keeps its place there, and the rest keeps its place in the window.
pub fn World.resize(edit self, aspect: F32) {
  reshaped = Lagoon(aspect)
  if reshaped == @habitat.lagoon { return }

  for id, client in @habitat.ledger.clients {
    @habitat.fish[id].body.at = @habitat.carry(@habitat.fish[id].body.at, client.host(), reshaped)
  }

  for edit worker in @wrasses {
    worker.body.at = @habitat.carry(worker.body.at, worker.keeper, reshaped)
  }

  for edit echo in @echoes {
    echo.service.at = @habitat.carry(echo.service.at, echo.service.keeper, reshaped)
  }

  for edit shoal in @shoals { shoal.stretch(reshaped.size / @habitat.lagoon.size) }
  @habitat.lagoon = reshaped

  // Rounding could take a fish from the very edge of sight to just beyond it.
  @habitat.dismiss_out_of_sight()
  watchers.recount(edit @habitat, @shoals)
}

pub fn World.can_plant(self, keeper: Cleaner) -> Bool {
  not @habitat.stations.has(keeper) and not hunger.is_hungry(@belly(keeper))
}

pub fn World.first_to_plant(self) -> Cleaner? {
  Cleaner.all.first_where(keeper => @can_plant(keeper))
}

pub fn World.plant_station(edit self, keeper: Cleaner, spot: Vec2) -> Bool {
  claim result
    == (old @belly(keeper) >= 25
      and not old @habitat.stations.has(keeper)
      and old @habitat.stations.has_room(keeper, spot, @habitat.lagoon))
  claim if result { @habitat.stations.has(keeper) } else { identical(self, old self) }
  claim @habitat.ledger.has_same_queues(old @habitat.ledger)

  if not @can_plant(keeper) { return false }
  if not @habitat.stations.plant(keeper, spot, @habitat.lagoon) { return false }
  @wrasses[keeper.index()].body = Swimmer { at: queue.stage(@habitat.lagoon.place(spot)) }
  @wrasses[keeper.index()].abandoned = none
  watchers.recount(edit @habitat, @shoals)
  true
}

pub fn World.move_station(edit self, keeper: Cleaner, spot: Vec2) {
  from = @habitat.foot(keeper) else return
  @habitat.stations.move(keeper, spot, @habitat.lagoon)
  to = @habitat.foot(keeper) else return
  @wrasses[keeper.index()].body.at += to - from
  @habitat.dismiss_out_of_sight()
  watchers.recount(edit @habitat, @shoals)
}

pub fn World.close_station(edit self, keeper: Cleaner) {
  // It disturbs no other cleaner's client, queue or watchers, and puts no fish in a queue.
  claim every id, fish in old @habitat.ledger.clients {
    now = @habitat.ledger.clients[id]
    now.ticket == fish.ticket
      and if fish.cleaner_in_view() is some(other) and other != keeper {
        now.place == fish.place
      } else {
        now.place is :away | :watching(_)
      }
  }

  @habitat.stations.close(keeper)
  @habitat.dismiss_out_of_sight()

  // Plankton that was held there may be at a neighbor's station too.
  watchers.admit(edit @habitat, @shoals)
}

// The shoals' indexes, starting with the one that would most readily answer a call from here.
fn World.shoals_by_readiness(self, at: Vec2) -> List<Size> {
  indexes = List.filled_by(@shoals.size, index => Size(index))
  indexes.sorted_by(index => @shoals[index].reluctance(@habitat, at))
}

pub fn World.nearest_shoal(self, at: Vec2) -> Size { @shoals_by_readiness(at)[0] }

// Which shoal a fish travels with. A resident has none.
pub fn World.shoal_of(self, id: ClientId) -> Size? {
  @shoals.find_where(shoal => shoal.members.has(id))
}

pub fn World.lure_shoal(edit self, index: Size, at: Vec2) {
  @shoals[index].follow(edit @habitat, at)
  watchers.recount(edit @habitat, @shoals)
}

pub fn World.release_shoal(edit self, index: Size) {
  @shoals[index].let_go(edit @habitat)
  watchers.recount(edit @habitat, @shoals)
}

// Sends a station the nearest shoal that isn't visiting it already.
pub fn World.call_shoal(edit self, keeper: Cleaner) {
  foot = @habitat.foot(keeper) else return
  chosen = @shoals_by_readiness(foot).first_where(index => @shoals[index].plan != :visiting(keeper))
    else return
  @shoals[chosen].visit(edit @habitat, keeper)
  watchers.recount(edit @habitat, @shoals)
}

// ## Time

pub fn World.run(edit self, seconds: Int) {
  for _ in 0..seconds * steps_a_second { @step() }
}

pub fn World.step(edit self) {
  claim @habitat.ledger.only_witnesses_object(old @habitat.ledger)
  claim @habitat.ledger.only_clients_are_cleaned(old @habitat.ledger)

  // However many are watching, no cleaner gets a second turn, or loses its wariness any faster.
  claim @habitat.steps == old @habitat.steps + 1
  claim every keeper: Cleaner {
    @wrasses[keeper.index()].is_one_turn_after(old @wrasses[keeper.index()], @habitat.steps)
  }

  // A belly changes by the clock and by that cleaner's own mouthful, and by nothing else.
  claim every keeper: Cleaner { @has_lived_one_step(old self, keeper, @habitat.steps) }

  // A station only goes when its cleaner's belly is empty, and each that goes is announced once.
  claim every keeper: Cleaner {
    (had, has) = (old @habitat.stations.has(keeper), @habitat.stations.has(keeper))
    notices = @quitters.count(one => one == keeper) - (old @quitters).count(one => one == keeper)
    if had and not has { @belly(keeper) == 0 and notices == 1 } else { has == had and notices == 0 }
  }

  // No cleaner hangs on with nothing to eat and nobody to serve.
  claim every keeper: Cleaner { not @is_starved(keeper) }

  // Every station that goes is closed by this, whose claims spare one that has a client or a queue.
  claim never uses Stations.close except [World.close_starved_stations]

  // Every mouthful goes through these two, whose claims keep the audience away from the die.
  claim never uses Wrasse.work except [World.tend_station]
  claim never uses Ledger.nibble except [Wrasse.work]

  @move_fish()
  @tend_stations()
  @close_starved_stations()
  if @habitat.steps % record.steps_a_column == 0 { @start_columns() }
}

fn World.move_fish(edit self) {
  claim ledger.nobody_loses_anything(old @habitat.ledger.clients, @habitat.ledger.clients)
  claim @habitat.steps == old @habitat.steps + 1 and identical(@wrasses, old @wrasses)
  claim @has_same_stations(old self)
    and every keeper: Cleaner { @has_same_living(old self, keeper) }

  if @habitat.steps % (steps_a_second / thoughts_a_second) == 0 { @think() }
  if @habitat.steps % steps_to_forgive == 0 { @forgive() }
  for resident in @residents {
    @habitat.fish[resident.id].haunt = resident.haunt(@habitat.lagoon, @habitat.time())
  }

  for edit shoal in @shoals { shoal.swim(edit @habitat) }
  for edit echo in @echoes { echo.age += step_seconds }
  @echoes.retain(echo => echo.age < 1)
  @habitat.step()
  watchers.admit(edit @habitat, @shoals)
}

fn World.tend_stations(edit self) {
  claim @habitat.ledger.only_witnesses_object(old @habitat.ledger)
  claim @habitat.ledger.only_clients_are_cleaned(old @habitat.ledger)
  claim @habitat.steps == old @habitat.steps and @has_same_stations(old self)
  claim every keeper: Cleaner {
    @wrasses[keeper.index()].is_one_turn_after(old @wrasses[keeper.index()], @habitat.steps)
      and @has_lived_one_step(old self, keeper, @habitat.steps)
  }

  for turn, keeper in Cleaner.all {
    invariant every other: Cleaner {
      (was, now) = (old @wrasses[other.index()], @wrasses[other.index()])
      if other.index() < turn {
        now.is_one_turn_after(was, @habitat.steps)
          and @has_lived_one_step(old self, other, @habitat.steps)
      } else {
        now.has_same_temper(was) and @has_same_living(old self, other)
      }
    }

    invariant @habitat.ledger.follows(old @habitat.ledger)
    invariant @habitat.ledger.only_witnesses_object(old @habitat.ledger)
    invariant @habitat.ledger.only_clients_are_cleaned(old @habitat.ledger)

    @tend_station(keeper)
  }
}

spec fn World.has_lived_one_step(self, earlier: World, keeper: Cleaner, steps: Int) -> Bool {
  left = wrasse.clocked(earlier.belly(keeper), steps, earlier.habitat.stations.has(keeper))
  @belly(keeper) == min(left + @habitat.ledger.food_since(earlier.habitat.ledger, keeper), 100)
}

spec fn World.has_same_living(self, earlier: World, keeper: Cleaner) -> Bool {
  @belly(keeper) == earlier.belly(keeper)
    and @habitat.ledger.has_same_diet(earlier.habitat.ledger, keeper)
}

spec fn World.has_same_stations(self, earlier: World) -> Bool {
  identical(@habitat.stations, earlier.habitat.stations) and @quitters == earlier.quitters
}

fn World.think(edit self) {
  claim ledger.nobody_loses_anything(old @habitat.ledger.clients, @habitat.ledger.clients)
  claim @has_same_stations(old self)
    and every keeper: Cleaner { @has_same_living(old self, keeper) }

  @habitat.hatch_parasites()
  @habitat.dismiss_clean_clients()
  for resident in @residents { resident.think(edit @habitat) }
  for edit shoal in @shoals {
    invariant watchers.have_same_holds(@shoals, old @shoals)

    shoal.think(edit @habitat)
  }

  proof watchers.stay_in_order(old @habitat, old @shoals, @habitat, @shoals)
}

fn World.forgive(edit self) {
  claim ledger.nobody_loses_anything(old @habitat.ledger.clients, @habitat.ledger.clients)
  claim @has_same_stations(old self)
    and every keeper: Cleaner { @has_same_living(old self, keeper) }

  for id in 0..@habitat.fish.size {
    for keeper in Cleaner.all { @habitat.ledger.forgive(id, keeper) }
  }
}

fn World.tend_station(edit self, keeper: Cleaner) {
  claim @habitat.ledger.only_witnesses_object(old @habitat.ledger)
  claim @habitat.ledger.only_clients_are_cleaned(old @habitat.ledger)
  claim every id, fish in old @habitat.ledger.clients {
    place = @habitat.ledger.clients[id].place
    place == fish.place or (fish.place == :waiting(keeper) and place == :served(keeper))
  }

  // Nothing that happens at its station makes a cleaner bolder, or touches another cleaner.
  claim @habitat.steps == old @habitat.steps
  claim every other: Cleaner {
    (was, now) = (old @wrasses[other.index()], @wrasses[other.index()])
    if other == keeper {
      now.is_one_turn_after(was, @habitat.steps)
    } else {
      now.has_same_temper(was)
    }
  }

  // Only this cleaner's belly changes, and only by the clock and its own mouthful.
  claim @has_same_stations(old self)
  claim @has_lived_one_step(old self, keeper, @habitat.steps)
  claim every other: Cleaner { other == keeper or @has_same_living(old self, other) }

  // The cleaner works once at most, with its own client's freedom, and with the reef's luck.
  claim Wrasse.work.calls.size <= 1
  claim before Wrasse.work(worker, water, id, freedom) {
    worker.keeper == keeper
      and worker.wariness
        == wrasse.calmed(old @wrasses[keeper.index()].wariness, old @habitat.steps)
      and water.ledger.clients.get(id)?.place == :served(keeper)
      and freedom == (old self).freedom(id)
      and water.luck == old @habitat.luck
  }

  @wrasses[keeper.index()].pass_time(@habitat.steps, @habitat.stations.has(keeper))
  foot = @habitat.foot(keeper) else {
    @wrasses[keeper.index()].swim_off(@habitat.lagoon)
    return
  }

  @habitat.ledger.call_next(keeper)
  @wrasses[keeper.index()].swim(@habitat, foot)
  proof watchers.stay_in_order(old @habitat, old @shoals, @habitat, @shoals)
  prove @habitat.has_queues_in_sight()

  id = @wrasses[keeper.index()].client_on_stage(@habitat) else return
  freedom = @freedom(id)
  outcome = @wrasses[keeper.index()].work(edit @habitat, id, freedom)
  proof watchers.stay_in_order(old @habitat, old @shoals, @habitat, @shoals)
  service = outcome else return
  @echoes.push(Echo { service })
  @notes.record(service)
  if service.mouthful == :slime { @react_to_bite(keeper) }
}

fn World.react_to_bite(edit self, biter: Cleaner) {
  claim @habitat.has_same_layout(old @habitat) and identical(@habitat.ledger, old @habitat.ledger)
  claim @habitat.steps == old @habitat.steps
  claim every keeper: Cleaner {
    (was, now) = (old @wrasses[keeper.index()], @wrasses[keeper.index()])
    now.effort == was.effort
      and now.belly == was.belly
      and if keeper == biter { now.wariness >= was.wariness } else { now.wariness == was.wariness }
  }

  customers = @habitat.customers(biter)
  for resident in @residents { resident.react_to_bite(edit @habitat, biter) }
  for edit shoal in @shoals {
    invariant watchers.have_same_holds(@shoals, old @shoals)

    if shoal.react_to_bite(edit @habitat, biter) is some(walkout) { @news = walkout }
  }

  @wrasses[biter.index()].lose_customers(customers - @habitat.customers(biter))
  proof watchers.stay_in_order(old @habitat, old @shoals, @habitat, @shoals)
}

// It has a station, but no food in its belly, no client and no queue.
spec fn World.is_starved(self, keeper: Cleaner) -> Bool {
  @habitat.stations.has(keeper) and @belly(keeper) == 0 and every fish in @habitat.ledger.clients {
    fish.place != :served(keeper) and fish.place != :waiting(keeper)
  }
}

fn World.close_starved_stations(edit self) {
  claim every keeper: Cleaner {
    @has_settled(old self, keeper, (old self).is_starved(keeper))
  }

  // Giving up changes no parasite, meal or opinion, and costs no fish its place.
  claim @has_only_moved_watchers(old self)

  for turn, keeper in Cleaner.all {
    invariant @has_only_moved_watchers(old self)
    invariant every other: Cleaner {
      @has_settled(old self, other, other.index() < turn and (old self).is_starved(other))
    }

    if @belly(keeper) == 0 and @habitat.ledger.is_deserted(keeper) { @give_up(keeper) }
  }
}

// No time has passed, and the only change to the ledger is for those who watched a cleaner that had
// no client.
spec fn World.has_only_moved_watchers(self, earlier: World) -> Bool {
  (was, now) = (earlier.habitat.ledger, @habitat.ledger)
  @habitat.steps == earlier.habitat.steps
    and now.has_same_queues(was)
    and every id, fish in was.clients {
      if fish.place is :watching(keeper) and was.clients.any(one => one.place == :served(keeper)) {
        now.clients[id].place == fish.place
      }
    }
}

// A cleaner that `quits` has lost its station and is in the news. It's otherwise as it was.
spec fn World.has_settled(self, earlier: World, keeper: Cleaner, quits: Bool) -> Bool {
  (was, now) = (earlier.wrasses[keeper.index()], @wrasses[keeper.index()])
  now.has_same_temper(was)
    and now.belly == was.belly
    and @habitat.stations.has(keeper) == (earlier.habitat.stations.has(keeper) and not quits)
    and @quitters.count(one => one == keeper)
      == earlier.quitters.count(one => one == keeper) + (if quits { 1 } else { 0 })
}

fn World.give_up(edit self, keeper: Cleaner) {
  proved require @habitat.ledger.is_deserted(keeper)
  claim @has_only_moved_watchers(old self)
  claim every other: Cleaner {
    @has_settled(old self, other, other == keeper and old @habitat.stations.has(keeper))
  }

  station = @habitat.stations.of(keeper) else return
  @wrasses[keeper.index()].abandoned = station.spot
  @close_station(keeper)
  prove @habitat.steps == old @habitat.steps
  prove @habitat.ledger.has_same_queues(old @habitat.ledger)
  @quitters.push(keeper)
}

fn World.start_columns(edit self) {
  claim identical(self, World { ..old self, records: @records })

  for keeper in Cleaner.all {
    now = @reading(keeper)
    @records[keeper.index()].start_column(now)
  }
}
