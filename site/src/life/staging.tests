// Helpers for the tests that need fish to have seen something.
import ../rules/cleaner { Cleaner }
import ../rules/client { Mouthful }
import ../rules/ledger { ClientId }
import ../rules/temptation { Temptation }
import ./habitat { Habitat }

// The first fish of the party goes on a cleaner's stage, and the rest join its queue.
pub fn gather(edit habitat: Habitat, keeper: Cleaner, party: [ClientId]) {
  for id in party {
    habitat.fish[id].errand = keeper
    habitat.ledger.join(id, keeper)
  }

  habitat.ledger.call_next(keeper)
}

pub fn serve(edit habitat: Habitat, keeper: Cleaner, mouthful: Mouthful, times: Int = 1) {
  id = habitat.ledger.served_by(keeper) else panic("nobody is on the stage")
  urge = Temptation {
    greed: if mouthful == :slime { 100 } else { 0 },
    wariness: 0,
    freedom: :captive,
  }

  for _ in 0..times {
    habitat.ledger.infest(id)
    expect habitat.ledger.nibble(keeper, urge, 0) == mouthful
  }
}

pub fn disperse(edit habitat: Habitat) {
  for id in 0..habitat.fish.size {
    habitat.fish[id].errand = none
    habitat.ledger.leave(id)
  }
}
