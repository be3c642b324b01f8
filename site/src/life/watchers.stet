// Who watches a cleaner, and when.
//
// A watcher is a fish that's in no queue and on no stage, whose shoal the viewer is holding at a
// station, and that's within sight of that station. A cleaner's audience, or its spectators, are
// its watchers and its queue together.
//
// Only this file starts or ends a fish's watching. The World claims that its watchers
// `are_up_to_date`, so whatever moves a fish, a station or the plankton has to end in a recount.
// That goes for the viewer's actions as well as the step, since the reef may be paused.
import ../rules/cleaner { Cleaner }
import ./habitat { Habitat }
import ./queue
import ./shoal { Shoal }

// Works out afresh who is watching whom.
pub fn recount(edit habitat: Habitat, shoals: [Shoal]) {
  proved require habitat.has_queues_in_sight()
  claim are_up_to_date(habitat, shoals) and nothing_else_has_changed(habitat, old habitat)

  for id in 0..habitat.fish.size {
    if habitat.ledger.clients[id].place is :watching(_) { habitat.ledger.leave(id) }
  }

  admit(edit habitat, shoals)
}

// A queuing shoal gives up its places as soon as it's led to a station, so that it can watch.
pub fn recount_after_luring(edit habitat: Habitat, shoals: [Shoal], lured: Shoal) {
  proved require habitat.has_queues_in_sight()

  if lured.held_at(habitat) is not none {
    for id in lured.members { habitat.ledger.leave(id) }
  }

  recount(edit habitat, shoals)
}

// A closed station's watchers go to its neighbor, if their plankton is there too. A full recount
// would give the same answer. But this leaves the other cleaners' watchers untouched, so it can be
// proved that a cleaner which gives up takes nothing from their audiences.
pub fn recount_after_closing(edit habitat: Habitat, shoals: [Shoal], closed: Cleaner) {
  proved require habitat.has_queues_in_sight()
  proved require are_all_held_in_sight(habitat, shoals, ignoring: closed)
  claim are_up_to_date(habitat, shoals) and nothing_else_has_changed(habitat, old habitat)
  claim every id, fish in old habitat.ledger.clients {
    fish.place == :away or fish.place == :watching(closed) or habitat.ledger.clients[id] == fish
  }

  for id in 0..habitat.fish.size {
    if habitat.ledger.clients[id].place == :watching(closed) { habitat.ledger.leave(id) }
  }

  admit(edit habitat, shoals)
}

// Each fish of a held shoal starts to watch, if it's near enough to see and has no other place.
fn admit(edit habitat: Habitat, shoals: [Shoal]) {
  proved require habitat.has_queues_in_sight()
    and are_all_held_in_sight(habitat, shoals, ignoring: none)
  claim are_up_to_date(habitat, shoals) and nothing_else_has_changed(habitat, old habitat)
  claim every id, fish in old habitat.ledger.clients {
    fish.place == :away or habitat.ledger.clients[id] == fish
  }

  for shoal in shoals {
    keeper = shoal.held_at(habitat) else continue
    for id in shoal.members {
      if habitat.is_near(id, keeper, queue.sight) { habitat.ledger.watch(id, keeper) }
    }
  }
}

// ## For the claims

// Every watcher is held and in sight, and no fish that's held and in sight has been left out.
pub spec fn are_up_to_date(habitat: Habitat, shoals: [Shoal]) -> Bool {
  opaque
  are_all_held_in_sight(habitat, shoals, ignoring: none) and are_all_admitted(habitat, shoals)
}

// A fish only watches a cleaner within sight, while its own shoal's plankton is held there.
spec fn are_all_held_in_sight(habitat: Habitat, shoals: [Shoal], ignoring: Cleaner?) -> Bool {
  every id, fish in habitat.ledger.clients {
    if fish.place is :watching(keeper) and ignoring != keeper {
      habitat.is_in_sight(id, keeper) and any shoal in shoals {
        shoal.members.has(id)
          and shoal.plan is :herded(bait)
          and habitat.is_at_station(bait, keeper)
      }
    }
  }
}

spec fn are_all_admitted(habitat: Habitat, shoals: [Shoal]) -> Bool {
  every shoal in shoals {
    if shoal.held_at(habitat) is some(keeper) {
      every id in shoal.members {
        if id < habitat.fish.size and habitat.is_near(id, keeper, 34) {
          habitat.ledger.clients.get(id)?.place != :away
        }
      }
    }
  }
}

// Nothing but the watchers has changed, and the queues are still in sight.
spec fn nothing_else_has_changed(habitat: Habitat, earlier: Habitat) -> Bool {
  identical(habitat, Habitat { ..earlier, ledger: habitat.ledger })
    and habitat.ledger.has_same_queues(earlier.ledger)
    and habitat.has_queues_in_sight()
}

pub spec fn have_same_holds(shoals: [Shoal], earlier: [Shoal]) -> Bool {
  shoals.size == earlier.size and every index, shoal in shoals { shoal.is_held_as(earlier[index]) }
}

// The watchers need no recount if nothing has moved but a fish from a queue to a stage.
pub proof fn need_no_recount(was: Habitat, earlier: [Shoal], now: Habitat, shoals: [Shoal]) {
  require are_up_to_date(was, earlier)
  require now.has_same_layout(was) and have_same_holds(shoals, earlier)
  require now.ledger.clients.size == was.ledger.clients.size
  require every id, fish in was.ledger.clients {
    place = now.ledger.clients[id].place
    place == fish.place or (fish.place is :waiting(_) and place is :served(_))
  }

  claim are_up_to_date(now, shoals)
}
