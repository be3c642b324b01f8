// How a cleaner's belly fills and empties.
import ./client { Mouthful }

pub const full = 100

// A belly starts here, and foraging takes it no further.
pub const content = 50

// A cleaner is hungry below this.
pub const enough = 25

// The clock that empties a belly, or lets a cleaner forage, ticks this often.
pub const seconds_a_tick = 2

pub type Belly = Int where 0 <= it <= full

pub fn is_hungry(belly: Belly) -> Bool { belly < enough }

table nourishment(mouthful: Mouthful) -> Int {
  :parasite => 1
  :slime    => 2
}

pub fn after_mouthful(belly: Belly, mouthful: Mouthful) -> Belly {
  min(belly + nourishment(mouthful), full)
}

pub fn after_tick(belly: Belly, has_station: Bool) -> Belly {
  if has_station { return max(belly - 1, 0) }
  if belly < content { belly + 1 } else { belly }
}
