// The whole reef. It's a plain value that needs no GPU, so tests can run it for minutes.
//
// This file says what a World holds, what's always true of it, and what can be asked of it. All
// that changes one is in its parts, in world/.
import shading { Vec2 }
import ../rules/cleaner { Cleaner }
import ../rules/hunger { Belly }
import ../rules/ledger { ClientId, Ledger }
import ../rules/temptation { Freedom }
import ./fish { Fish }
import ./habitat { Habitat }
import ./lagoon { Lagoon, step_seconds, steps_a_second, thoughts_a_second }
import ./notes { Notes }
import ./population
import ./queue
import ./record { Column, Reading, Record }
import ./resident { Resident }
import ./shoal { Shoal, Walkout }
import ./stations { Stations }
import ./swimmer { Swimmer }
import ./watchers
import ./wrasse { Service, Wrasse }

part world/actions, world/step, world/turns, world/giving_up

// These were picked for a lively first picture.
pub const opening_seed = 37
pub const opening_seconds = 121

// A mouthful that was taken within the last second, and so still shows.
pub data Echo { service: Service, age: F32 = 0 }

// `wrasses` and `records` have every cleaner, with or without a station, by its index. `news` is
// the latest walkout that hasn't been announced, and `quitters` are all who gave up and haven't
// been.
pub type World {
  pub readonly habitat: Habitat,
  pub readonly wrasses: List<Wrasse>,
  pub readonly residents: List<Resident>,
  pub readonly shoals: List<Shoal>,
  records: List<Record> = List.filled(cleaner.count, Record()),
  pub readonly echoes: List<Echo> = [],
  pub readonly notes: Notes = Notes(),
  pub news: Walkout? = none,
  pub quitters: List<Cleaner> = [],
}
  claim every keeper: Cleaner { @wrasses.get(keeper.index())?.keeper == keeper }
  claim @habitat.has_queues_in_sight()
  claim watchers.are_up_to_date(@habitat, @shoals)
  // Nothing that the viewer does changes a parasite, a meal or an opinion. Only time does.
  claim every pub method except [run, step] {
    @habitat.ledger.has_same_accounts(old @habitat.ledger)
  }
  // Nor can the viewer embolden or hurry a cleaner, as by bringing it a crowd.
  claim every pub method except [run, step] {
    every index, was in old @wrasses { @wrasses[index].has_same_temper(was) }
  }
  // Nor can the viewer feed or starve one.
  claim every pub method except [run, step] {
    every index, was in old @wrasses { @wrasses[index].belly == was.belly }
  }
  // A cleaner's record outlasts moving, closing and replanting.
  claim every pub method except [run, step] { @records == old @records }
  // However much time passes, no meal is lost, and no opinion falls without a bite.
  claim every method { @habitat.ledger.follows(old @habitat.ledger) }

pub fn World.new(seed: Int) -> World {
  claim every keeper: Cleaner { result.belly(keeper) == 50 }

  var fish = List<Fish>()
  residents = population.add_residents(edit fish)
  shoals = population.add_travelers(edit fish)
  var habitat = Habitat(fish, seed)
  for id in 0..habitat.fish.size {
    for _ in 0..=habitat.luck.below(5) { habitat.ledger.infest(id) }
  }

  wrasses = Cleaner.all.map(keeper => Wrasse {
    keeper,
    body: Swimmer { at: habitat.foot(keeper) else Vec2.zero() },
  })

  World { habitat, wrasses, residents, shoals }
}

// The reef that a viewer first sees, where the cleaners already have reputations and the field
// notes have enough to go by.
pub fn World.opening() -> World {
  var world = World(opening_seed)
  world.run(opening_seconds)
  world.news = none
  world
}

pub fn World.wrasse(self, keeper: Cleaner) -> read Wrasse {
  claim result.keeper == keeper

  @wrasses[keeper.index()]
}

pub fn World.belly(self, keeper: Cleaner) -> Belly { @wrasse(keeper).belly }

fn World.reading(self, keeper: Cleaner) -> Reading {
  Reading {
    second: @habitat.steps / steps_a_second,
    meals: @habitat.ledger.meals_of(keeper),
    bites: @habitat.ledger.bites_of(keeper),
    belly: @belly(keeper),
    market: @habitat.stations.of(keeper).map(station => @habitat.stations.market(station)),
  }
}

pub fn World.record(self, keeper: Cleaner) -> List<Column> {
  @records[keeper.index()].columns(@reading(keeper))
}

pub fn World.resident(self, id: ClientId) -> Resident? {
  @residents.first_where(one => one.id == id)
}

// Which shoal a fish travels with. A resident has none.
pub fn World.shoal_of(self, id: ClientId) -> Size? {
  @shoals.find_where(shoal => shoal.members.has(id))
}

pub fn World.freedom(self, id: ClientId) -> Freedom {
  resident = @resident(id) else return :traveling
  resident.freedom(@habitat)
}

// A client's freedom comes from where the stations stand, and not from who is queuing at them.
pub proof fn freedom_ignores_the_audience(one: World, other: World, id: ClientId) {
  require identical(one.residents, other.residents)
  require identical(one.habitat.stations, other.habitat.stations)
  claim one.freedom(id) == other.freedom(id)
}
