// How a resident decides when to be cleaned, and by whom.
import shading { Vec2, sin, vec2 }
import ../rules/cleaner { Cleaner }
import ../rules/ledger { ClientId }
import ../rules/temptation { Freedom }
import ./habitat { Habitat }
import ./home { Home }
import ./lagoon { Lagoon, thoughts_a_second }

pub data Resident { id: ClientId, home: Home }

pub fn Resident.freedom(self, habitat: Habitat) -> Freedom {
  if habitat.stations.within_reach(@home).size > 1 { :choosy } else { :captive }
}

// Between errands, it loops lazily over its own coral.
pub fn Resident.haunt(self, lagoon: Lagoon, time: F32) -> Vec2 {
  phase = F32(@id) * 2.4
  lagoon.place(@home.spot)
    + vec2(sin(time * 0.33 + phase) * 10, sin(time * 0.21 + phase * 1.7) * 4.5 - 7)
}

pub fn Resident.think(self, edit habitat: Habitat) {
  if habitat.fish[@id].errand is some(keeper) {
    is_in_reach = habitat.stations.within_reach(@home).any(station => station.keeper == keeper)
    if not is_in_reach { habitat.fish[@id].errand = none }
    return
  }

  keeper = @favorite(habitat, except: none) else return
  if habitat.parasites(@id) >= unbearable_itch(habitat.opinion(@id, keeper)) {
    habitat.fish[@id].errand = keeper
  }
}

// The less a fish trusts its cleaner, the more parasites it puts up with before it goes.
fn unbearable_itch(opinion: Int) -> Int { 3 + (100 - opinion) / 33 }

// The cleaner in reach that it trusts most, allowing for the wait.
fn Resident.favorite(self, habitat: Habitat, except: Cleaner?) -> Cleaner? {
  habitat.stations.within_reach(@home)
    .map(station => station.keeper)
    .filter(keeper => except != keeper)
    .max_by(keeper => habitat.opinion(@id, keeper) - habitat.cost_of_waiting(keeper))
}

// If it has anywhere else to go, it leaves a cleaner that bit it, or that it now trusts less than
// the other. If it hasn't, it has to stay.
pub fn Resident.react_to_bite(self, edit habitat: Habitat, biter: Cleaner) {
  if not habitat.is_at(@id, biter) { return }
  rival = @favorite(habitat, except: biter) else return
  if habitat.ledger.served_by(biter) == @id
      or habitat.opinion(@id, rival) > habitat.opinion(@id, biter) {
    habitat.fish[@id].errand = rival
  }
}
