// What one fish knows and thinks of one cleaner.
import ./temptation { Percent }

// A fish's opinion of a cleaner that it knows nothing about.
pub const neutral = 50

const cost_of_bite_felt = 40
const cost_of_bite_seen = 18

// How a fish comes to know of a mouthful.
pub type Witness = felt | seen

pub type Memory {
  pub readonly opinion: Percent = neutral,
  pub readonly bites_felt: Int = 0,
  pub readonly bites_seen: Int = 0,
}
  claim @bites_felt >= 0 and @bites_seen >= 0
  // No fish holds a grudge without a cause.
  claim if @opinion < neutral { @bites_felt + @bites_seen > 0 }

pub fn Memory.new() -> Memory {
  claim result.opinion == neutral and result.bites_felt == 0 and result.bites_seen == 0

  Memory {}
}

pub fn Memory.after_bite(self, witness: Witness) -> Memory {
  claim result.opinion < @opinion or result.opinion == 0

  match witness {
    :felt => Memory {
      ..self,
      opinion: max(@opinion - cost_of_bite_felt, 0),
      bites_felt: @bites_felt + 1,
    }
    :seen => Memory {
      ..self,
      opinion: max(@opinion - cost_of_bite_seen, 0),
      bites_seen: @bites_seen + 1,
    }
  }
}

// Trust is won much more slowly than it's lost.
pub fn Memory.after_meal(self, witness: Witness) -> Memory {
  claim result.opinion > @opinion or result.opinion == 100

  gain = if witness == :felt { 3 } else { 1 }
  Memory { ..self, opinion: min(@opinion + gain, 100) }
}

// A grudge fades with time. A good opinion doesn't, since only a bite may lower it.
pub fn Memory.softened(self) -> Memory {
  claim result.opinion >= @opinion

  if @opinion < neutral { Memory { ..self, opinion: @opinion + 1 } } else { self }
}
