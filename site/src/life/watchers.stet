// Keeps the Ledger's watchers in line with where the viewer is holding a shoal.
import ./habitat { Habitat }
import ./queue
import ./shoal { Shoal }

// A fish only watches a cleaner while its own shoal's plankton is held at that station.
pub spec fn are_all_held(habitat: Habitat, shoals: [Shoal]) -> Bool {
  every id, fish in habitat.ledger.clients {
    if fish.place is :watching(keeper) {
      any shoal in shoals {
        shoal.members.has(id)
          and shoal.plan is :herded(bait)
          and habitat.is_at_station(bait, keeper)
      }
    }
  }
}

// No fish that's held at a station, and is within sight of it, has been left out.
pub spec fn are_all_admitted(habitat: Habitat, shoals: [Shoal]) -> Bool {
  every shoal in shoals {
    if shoal.held_at(habitat) is some(keeper) {
      every id in shoal.members {
        if id < habitat.fish.size and habitat.is_near(id, keeper, 34) {
          habitat.ledger.clients.get(id)?.place != :away
        }
      }
    }
  }
}

pub spec fn are_in_order(habitat: Habitat, shoals: [Shoal]) -> Bool {
  opaque
  are_all_held(habitat, shoals) and are_all_admitted(habitat, shoals)
}

pub spec fn have_same_holds(shoals: [Shoal], earlier: [Shoal]) -> Bool {
  shoals.size == earlier.size and every index, shoal in shoals { shoal.is_held_as(earlier[index]) }
}

// The watchers need no recount if nothing has moved but a fish from a queue to a stage.
pub proof fn stay_in_order(was: Habitat, earlier: [Shoal], now: Habitat, shoals: [Shoal]) {
  require are_in_order(was, earlier)
  require now.has_same_layout(was) and have_same_holds(shoals, earlier)
  require now.ledger.clients.size == was.ledger.clients.size
  require every id, fish in was.ledger.clients {
    place = now.ledger.clients[id].place
    place == fish.place or (fish.place is :waiting(_) and place is :served(_))
  }

  claim are_in_order(now, shoals)
}

// A shoal that's held at a station starts to watch, each fish as soon as it's near enough to see.
pub fn admit(edit habitat: Habitat, shoals: [Shoal]) {
  proved require habitat.has_queues_in_sight() and are_all_held(habitat, shoals)
  claim habitat.has_queues_in_sight()
  claim are_in_order(habitat, shoals)
  claim identical(habitat, Habitat { ..old habitat, ledger: habitat.ledger })
  claim habitat.ledger.has_same_queues(old habitat.ledger)
  claim every id, fish in old habitat.ledger.clients {
    fish.place == :away or habitat.ledger.clients[id] == fish
  }

  for shoal in shoals {
    keeper = shoal.held_at(habitat) else continue
    for id in shoal.members {
      if habitat.is_near(id, keeper, queue.sight) { habitat.ledger.watch(id, keeper) }
    }
  }
}

// A gesture can change who is watching whom. That can't be left to the next step, since the reef
// may be paused.
pub fn recount(edit habitat: Habitat, shoals: [Shoal]) {
  proved require habitat.has_queues_in_sight()
  claim habitat.has_queues_in_sight()
  claim are_in_order(habitat, shoals)
  claim identical(habitat, Habitat { ..old habitat, ledger: habitat.ledger })
  claim habitat.ledger.has_same_queues(old habitat.ledger)

  for id in 0..habitat.fish.size {
    if habitat.ledger.clients[id].place is :watching(_) { habitat.ledger.leave(id) }
  }

  admit(edit habitat, shoals)
}
