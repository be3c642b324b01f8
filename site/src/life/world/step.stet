// How time passes. In each step the fish move, each cleaner takes a turn, and the starved give up.
part of world

// A grudge softens by one point in this many steps.
const steps_to_forgive = 2 * steps_a_second

pub fn World.run(edit self, seconds: Int) {
  for _ in 0..seconds * steps_a_second { @step() }
}

pub fn World.step(edit self) {
  claim @habitat.ledger.only_witnesses_object(old @habitat.ledger)
  claim @habitat.ledger.only_clients_are_cleaned(old @habitat.ledger)

  // Whatever its audience, no cleaner gets a second turn, or loses its wariness any faster. Its
  // belly changes by the clock and by its own mouthful, and by nothing else.
  claim @habitat.steps == old @habitat.steps + 1
  claim every keeper: Cleaner { @has_had_one_turn(old self, keeper) }

  // A station only goes when its cleaner's belly is empty, and each that goes is announced once.
  claim every keeper: Cleaner {
    (had, has) = (old @habitat.stations.has(keeper), @habitat.stations.has(keeper))
    notices = @quitters.count(one => one == keeper) - (old @quitters).count(one => one == keeper)
    if had and not has { @belly(keeper) == 0 and notices == 1 } else { has == had and notices == 0 }
  }

  // No cleaner hangs on with nothing to eat and nobody to serve.
  claim every keeper: Cleaner { not @is_starved(keeper) }

  // Every station that goes is closed by this, whose claims spare one that has a client or a queue.
  claim never uses Stations.close except [World.close_starved_stations]

  // Every mouthful goes through these two, whose claims keep the audience away from the die.
  claim never uses Wrasse.work except [World.tend_station]
  claim never uses Ledger.nibble except [Wrasse.work]

  @move_fish()
  @tend_stations()
  @close_starved_stations()
  if @habitat.steps % record.steps_a_column == 0 { @start_columns() }
}

fn World.move_fish(edit self) {
  claim @has_taken_nothing(old self)
  claim @habitat.steps == old @habitat.steps + 1 and identical(@wrasses, old @wrasses)

  if @habitat.steps % (steps_a_second / thoughts_a_second) == 0 { @think() }
  if @habitat.steps % steps_to_forgive == 0 { @forgive() }
  for resident in @residents {
    @habitat.fish[resident.id].haunt = resident.haunt(@habitat.lagoon, @habitat.time())
  }

  for edit shoal in @shoals { shoal.swim(edit @habitat) }
  for edit echo in @echoes { echo.age += step_seconds }
  @echoes.retain(echo => echo.age < 1)
  @habitat.step()
  watchers.recount(edit @habitat, @shoals)
}

fn World.think(edit self) {
  claim @has_taken_nothing(old self)

  @habitat.hatch_parasites()
  prove ledger.nobody_loses_anything(old @habitat.ledger.clients, @habitat.ledger.clients)
  @habitat.dismiss_clean_clients()
  for resident in @residents { resident.think(edit @habitat) }
  for edit shoal in @shoals {
    invariant watchers.have_same_holds(@shoals, old @shoals)

    shoal.think(edit @habitat)
  }

  proof watchers.need_no_recount(old @habitat, old @shoals, @habitat, @shoals)
  prove every keeper: Cleaner { @has_had_no_turn(old self, keeper) }
}

fn World.forgive(edit self) {
  claim @has_taken_nothing(old self)

  for id in 0..@habitat.fish.size {
    for keeper in Cleaner.all { @habitat.ledger.forgive(id, keeper) }
  }
}

fn World.start_columns(edit self) {
  claim identical(self, World { ..old self, records: @records })

  for keeper in Cleaner.all {
    now = @reading(keeper)
    @records[keeper.index()].start_column(now)
  }
}

// ## For the claims

// No fish has lost a parasite or any trust, no station has gone, and no cleaner has had its turn.
spec fn World.has_taken_nothing(self, earlier: World) -> Bool {
  ledger.nobody_loses_anything(earlier.habitat.ledger.clients, @habitat.ledger.clients)
    and @has_same_stations_and_quitters(earlier)
    and every keeper: Cleaner { @has_had_no_turn(earlier, keeper) }
}

spec fn World.has_same_stations_and_quitters(self, earlier: World) -> Bool {
  identical(@habitat.stations, earlier.habitat.stations) and @quitters == earlier.quitters
}
