// Helpers that set a scene for a test, or tell it what has just happened.
import ../rules/cleaner { Cleaner }
import ../rules/client { Mouthful }
import ../rules/ledger { ClientId }
import ../rules/temptation { Temptation }
import ./habitat { Habitat }
import ./world { World }
import ./wrasse { Service }

// The first fish of the party goes on a cleaner's stage, and the rest join its queue.
pub fn gather(edit habitat: Habitat, keeper: Cleaner, party: [ClientId]) {
  for id in party {
    habitat.fish[id].errand = keeper
    habitat.ledger.join(id, keeper)
  }

  habitat.ledger.call_next(keeper)
}

// The client is given a parasite first, unless the mouthful is a bite and it has one already.
pub fn serve(edit habitat: Habitat, keeper: Cleaner, mouthful: Mouthful, times: Int = 1) {
  id = habitat.ledger.served_by(keeper) else panic("nobody is on the stage")
  urge = Temptation {
    greed: if mouthful == :slime { 100 } else { 0 },
    wariness: 0,
    freedom: :captive,
  }

  for _ in 0..times {
    if mouthful == :parasite or habitat.parasites(id) == 0 { habitat.ledger.infest(id) }
    expect habitat.ledger.nibble(keeper, urge, 0) == mouthful
  }
}

pub fn disperse(edit habitat: Habitat) {
  for id in 0..habitat.fish.size {
    habitat.fish[id].errand = none
    habitat.ledger.leave(id)
  }
}

// The mouthfuls that were taken in the latest step.
pub fn just_served(world: World) -> List<Service> {
  world.echoes.filter(echo => echo.age == 0).map(echo => echo.service)
}

// A window's shape for a generated width, from narrower than a phone to wider than any desk.
pub fn aspect_of(width: u8) -> F32 { 0.3 + F32(width) / 80 }
