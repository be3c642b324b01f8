// Each cleaner's turn in a step: it calls a client, works on it, and may lose customers by a bite.
part of world

fn World.tend_stations(edit self) {
  claim @habitat.ledger.only_witnesses_object(old @habitat.ledger)
  claim @habitat.ledger.only_clients_are_cleaned(old @habitat.ledger)
  claim @habitat.steps == old @habitat.steps and @has_same_stations(old self)
  claim every keeper: Cleaner {
    @wrasses[keeper.index()].is_one_turn_after(old @wrasses[keeper.index()], @habitat.steps)
      and @has_lived_one_step(old self, keeper, @habitat.steps)
  }

  for turn, keeper in Cleaner.all {
    invariant every other: Cleaner {
      (was, now) = (old @wrasses[other.index()], @wrasses[other.index()])
      if other.index() < turn {
        now.is_one_turn_after(was, @habitat.steps)
          and @has_lived_one_step(old self, other, @habitat.steps)
      } else {
        now.has_same_temper(was) and @has_same_living(old self, other)
      }
    }

    invariant @habitat.ledger.follows(old @habitat.ledger)
    invariant @habitat.ledger.only_witnesses_object(old @habitat.ledger)
    invariant @habitat.ledger.only_clients_are_cleaned(old @habitat.ledger)

    @tend_station(keeper)
  }
}

fn World.tend_station(edit self, keeper: Cleaner) {
  claim @habitat.ledger.only_witnesses_object(old @habitat.ledger)
  claim @habitat.ledger.only_clients_are_cleaned(old @habitat.ledger)
  claim every id, fish in old @habitat.ledger.clients {
    place = @habitat.ledger.clients[id].place
    place == fish.place or (fish.place == :waiting(keeper) and place == :served(keeper))
  }

  // Nothing that happens at its station makes a cleaner bolder, or touches another cleaner.
  claim @habitat.steps == old @habitat.steps
  claim every other: Cleaner {
    (was, now) = (old @wrasses[other.index()], @wrasses[other.index()])
    if other == keeper {
      now.is_one_turn_after(was, @habitat.steps)
    } else {
      now.has_same_temper(was)
    }
  }

  // Only this cleaner's belly changes, and only by the clock and its own mouthful.
  claim @has_same_stations(old self)
  claim @has_lived_one_step(old self, keeper, @habitat.steps)
  claim every other: Cleaner { other == keeper or @has_same_living(old self, other) }

  // The cleaner works once at most, with its own client's freedom, and with the reef's luck.
  claim Wrasse.work.calls.size <= 1
  claim before Wrasse.work(worker, water, id, freedom) {
    worker.keeper == keeper
      and worker.wariness
        == wrasse.calmed(old @wrasses[keeper.index()].wariness, old @habitat.steps)
      and water.ledger.clients.get(id)?.place == :served(keeper)
      and freedom == (old self).freedom(id)
      and water.luck == old @habitat.luck
  }

  @wrasses[keeper.index()].pass_time(@habitat.steps, @habitat.stations.has(keeper))
  foot = @habitat.foot(keeper) else {
    @wrasses[keeper.index()].swim_off(@habitat.lagoon)
    return
  }

  @habitat.ledger.call_next(keeper)
  @wrasses[keeper.index()].swim(@habitat, foot)
  proof watchers.stay_in_order(old @habitat, old @shoals, @habitat, @shoals)
  prove @habitat.has_queues_in_sight()

  id = @wrasses[keeper.index()].client_on_stage(@habitat) else return
  freedom = @freedom(id)
  outcome = @wrasses[keeper.index()].work(edit @habitat, id, freedom)
  proof watchers.stay_in_order(old @habitat, old @shoals, @habitat, @shoals)
  service = outcome else return
  @echoes.push(Echo { service })
  @notes.record(service)
  if service.mouthful == :slime { @react_to_bite(keeper) }
}

fn World.react_to_bite(edit self, biter: Cleaner) {
  claim @habitat.has_same_layout(old @habitat) and identical(@habitat.ledger, old @habitat.ledger)
  claim @habitat.steps == old @habitat.steps
  claim every keeper: Cleaner {
    (was, now) = (old @wrasses[keeper.index()], @wrasses[keeper.index()])
    now.effort == was.effort
      and now.belly == was.belly
      and if keeper == biter { now.wariness >= was.wariness } else { now.wariness == was.wariness }
  }

  customers = @habitat.customers(biter)
  for resident in @residents { resident.react_to_bite(edit @habitat, biter) }
  for edit shoal in @shoals {
    invariant watchers.have_same_holds(@shoals, old @shoals)

    if shoal.react_to_bite(edit @habitat, biter) is some(walkout) { @news = walkout }
  }

  @wrasses[biter.index()].lose_customers(customers - @habitat.customers(biter))
  proof watchers.stay_in_order(old @habitat, old @shoals, @habitat, @shoals)
}

// ## For the claims

spec fn World.has_lived_one_step(self, earlier: World, keeper: Cleaner, steps: Int) -> Bool {
  left = wrasse.clocked(earlier.belly(keeper), steps, earlier.habitat.stations.has(keeper))
  @belly(keeper) == min(left + @habitat.ledger.food_since(earlier.habitat.ledger, keeper), 100)
}

spec fn World.has_same_living(self, earlier: World, keeper: Cleaner) -> Bool {
  @belly(keeper) == earlier.belly(keeper)
    and @habitat.ledger.has_same_diet(earlier.habitat.ledger, keeper)
}

spec fn World.has_same_stations(self, earlier: World) -> Bool {
  identical(@habitat.stations, earlier.habitat.stations) and @quitters == earlier.quitters
}
