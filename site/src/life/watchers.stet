// Keeps the Ledger's watchers in line with where the viewer is holding a shoal.
import ./habitat { Habitat }
import ./queue
import ./shoal { Shoal }

// A shoal that's held at a station starts to watch, each fish as soon as it's near enough to see.
pub fn admit(edit habitat: Habitat, shoals: [Shoal]) {
  for shoal in shoals {
    keeper = shoal.held_at(habitat) else continue
    for id in shoal.members {
      if habitat.is_near(id, keeper, queue.sight) { habitat.ledger.watch(id, keeper) }
    }
  }
}

// A gesture can change who is watching whom. That can't be left to the next step, since the reef
// may be paused.
pub fn recount(edit habitat: Habitat, shoals: [Shoal]) {
  for id in 0..habitat.fish.size {
    if habitat.ledger.clients[id].place is :watching(_) { habitat.ledger.leave(id) }
  }

  admit(edit habitat, shoals)
}
