// Each cleaner's turn in a step: it calls a client, works on it, and may lose customers by a bite.
part of world

fn World.tend_stations(edit self) {
  claim @has_only_served_clients(old self)
  claim every keeper: Cleaner { @has_had_one_turn(old self, keeper) }

  for turn, keeper in Cleaner.all {
    invariant @has_only_served_clients(old self) and @habitat.ledger.follows(old @habitat.ledger)
    invariant every other: Cleaner {
      if other.index() < turn {
        @has_had_one_turn(old self, other)
      } else {
        @has_had_no_turn(old self, other)
      }
    }

    @tend_station(keeper)
  }
}

fn World.tend_station(edit self, keeper: Cleaner) {
  claim @has_only_served_clients(old self) and @has_moved_only_its_next_client(old self, keeper)
  claim @has_had_one_turn(old self, keeper)
  claim every other: Cleaner { other == keeper or @has_had_no_turn(old self, other) }
  claim Wrasse.work.calls.size <= 1
  claim before Wrasse.work(one, water, id, freedom) {
    (old self).is_fair_start(keeper, one, water, id, freedom)
  }

  edit worker = @wrasses[keeper.index()]
  worker.pass_time(@habitat.steps, @habitat.stations.has(keeper))
  foot = @habitat.foot(keeper) else {
    worker.swim_off(@habitat.lagoon)
    return
  }

  @habitat.ledger.call_next(keeper)
  worker.swim(@habitat, foot)
  proof watchers.need_no_recount(old @habitat, old @shoals, @habitat, @shoals)
  prove @habitat.has_queues_in_sight()

  id = worker.client_on_stage(@habitat) else return
  freedom = @freedom(id)
  outcome = @wrasses[keeper.index()].work(edit @habitat, id, freedom)
  proof watchers.need_no_recount(old @habitat, old @shoals, @habitat, @shoals)
  service = outcome else return
  @echoes.push(Echo { service })
  @notes.record(service)
  if service.mouthful == :slime { @react_to_bite(keeper) }
}

fn World.react_to_bite(edit self, biter: Cleaner) {
  claim @habitat.has_same_layout(old @habitat) and identical(@habitat.ledger, old @habitat.ledger)
  claim @habitat.steps == old @habitat.steps
  claim every keeper: Cleaner {
    (was, now) = (old @wrasse(keeper), @wrasse(keeper))
    now.effort == was.effort
      and now.belly == was.belly
      and if keeper == biter { now.wariness >= was.wariness } else { now.wariness == was.wariness }
  }

  customers = @habitat.customers(biter)
  for resident in @residents { resident.react_to_bite(edit @habitat, biter) }
  for edit shoal in @shoals {
    invariant watchers.have_same_holds(@shoals, old @shoals)

    if shoal.react_to_bite(edit @habitat, biter) is some(walkout) { @news = walkout }
  }

  @wrasses[biter.index()].lose_customers(customers - @habitat.customers(biter))
  proof watchers.need_no_recount(old @habitat, old @shoals, @habitat, @shoals)
}

// ## For the claims

// No time has passed and no station has gone. Only a client has lost a parasite, and only the
// witnesses of a bite think less of a cleaner.
spec fn World.has_only_served_clients(self, earlier: World) -> Bool {
  @habitat.steps == earlier.habitat.steps
    and @has_same_stations_and_quitters(earlier)
    and @habitat.ledger.only_clients_are_cleaned(earlier.habitat.ledger)
    and @habitat.ledger.only_witnesses_object(earlier.habitat.ledger)
}

// Every fish has its old place, unless it has gone from this cleaner's queue to its stage.
spec fn World.has_moved_only_its_next_client(self, earlier: World, keeper: Cleaner) -> Bool {
  every id, fish in earlier.habitat.ledger.clients {
    place = @habitat.ledger.clients[id].place
    place == fish.place or (fish.place == :waiting(keeper) and place == :served(keeper))
  }
}

// A cleaner is no bolder than the clock has made it, and at most one step nearer its next mouthful.
// Its belly has changed by the clock and by its own mouthful, and by nothing else.
spec fn World.has_had_one_turn(self, earlier: World, keeper: Cleaner) -> Bool {
  left = wrasse.clocked(earlier.belly(keeper), @habitat.steps, earlier.habitat.stations.has(keeper))
  @wrasse(keeper).is_one_turn_after(earlier.wrasse(keeper), @habitat.steps)
    and @belly(keeper)
      == min(left + @habitat.ledger.food_since(earlier.habitat.ledger, keeper), 100)
}

// A cleaner's temper and belly are as they were, and it has had no meal or bite.
spec fn World.has_had_no_turn(self, earlier: World, keeper: Cleaner) -> Bool {
  @wrasse(keeper).has_same_temper(earlier.wrasse(keeper))
    and @belly(keeper) == earlier.belly(keeper)
    and @habitat.ledger.has_eaten_nothing_since(earlier.habitat.ledger, keeper)
}

// A cleaner starts work in just the mood that the clock left it in, on its own client, with that
// client's freedom, and with the reef's luck.
spec fn World.is_fair_start(
  self,
  keeper: Cleaner,
  worker: Wrasse,
  water: Habitat,
  id: ClientId,
  freedom: Freedom,
) -> Bool {
  worker.keeper == keeper
    and worker.wariness == wrasse.calmed(@wrasse(keeper).wariness, @habitat.steps)
    and water.ledger.clients.get(id)?.place == :served(keeper)
    and freedom == @freedom(id)
    and water.luck == @habitat.luck
}
