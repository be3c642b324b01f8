// How a cleaner with an empty belly and nobody to serve gives up its station.
part of world

fn World.close_starved_stations(edit self) {
  claim every keeper: Cleaner {
    @has_quit_just_if(old self, keeper, (old self).is_starved(keeper))
  }

  // Giving up changes no parasite, meal or opinion, and costs no fish its place.
  claim @has_only_moved_watchers(old self)

  for turn, keeper in Cleaner.all {
    invariant @has_only_moved_watchers(old self)
    invariant every other: Cleaner {
      @has_quit_just_if(old self, other, other.index() < turn and (old self).is_starved(other))
    }

    if @belly(keeper) == 0 and @habitat.ledger.is_deserted(keeper) { @give_up(keeper) }
  }
}

fn World.give_up(edit self, keeper: Cleaner) {
  proved require @habitat.ledger.is_deserted(keeper)
  claim @has_only_moved_watchers(old self)
  claim every other: Cleaner {
    @has_quit_just_if(old self, other, other == keeper and old @habitat.stations.has(keeper))
  }

  station = @habitat.stations.of(keeper) else return
  @wrasses[keeper.index()].abandoned = station.spot
  @close_station(keeper)
  prove @habitat.steps == old @habitat.steps
  prove @habitat.ledger.has_same_queues(old @habitat.ledger)
  @quitters.push(keeper)
}

// ## For the claims

// It has a station, but no food in its belly, no client and no queue.
spec fn World.is_starved(self, keeper: Cleaner) -> Bool {
  @habitat.stations.has(keeper) and @belly(keeper) == 0 and every fish in @habitat.ledger.clients {
    fish.place != :served(keeper) and fish.place != :waiting(keeper)
  }
}

// No time has passed, and the only change to the ledger is for those who watched a cleaner that had
// no client.
spec fn World.has_only_moved_watchers(self, earlier: World) -> Bool {
  (was, now) = (earlier.habitat.ledger, @habitat.ledger)
  @habitat.steps == earlier.habitat.steps
    and now.has_same_queues(was)
    and every id, fish in was.clients {
      if fish.place is :watching(keeper) and was.clients.any(one => one.place == :served(keeper)) {
        now.clients[id].place == fish.place
      }
    }
}

// A cleaner has lost its station and is in the news if it `quits`, and not if it doesn't. Either
// way, its temper and its belly are as they were.
spec fn World.has_quit_just_if(self, earlier: World, keeper: Cleaner, quits: Bool) -> Bool {
  (was, now) = (earlier.wrasse(keeper), @wrasse(keeper))
  now.has_same_temper(was)
    and now.belly == was.belly
    and @habitat.stations.has(keeper) == (earlier.habitat.stations.has(keeper) and not quits)
    and @quitters.count(one => one == keeper)
      == earlier.quitters.count(one => one == keeper) + (if quits { 1 } else { 0 })
}
