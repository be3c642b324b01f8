// How a cleaner decides whether it can get away with a bite.

pub type Percent = Int where 0 <= it <= 100

// What a client can do about bad service. `license` is how much of its greed a cleaner dares to
// show to such a client.
pub table Freedom | license: Percent {
  captive         | 100
  choosy          | 50
  traveling       | 35
}

// All that weighs with a cleaner, apart from its audience. `wariness` comes from having lately
// lost customers.
pub data Temptation { greed: Percent, wariness: Percent, freedom: Freedom }

// The chance of a bite with no audience. The wariest cleaner is half as bold as usual.
fn Temptation.in_private(self) -> Percent {
  dared: Percent = @greed * @freedom.license / 100
  dared * (200 - @wariness) / 200
}

// The chance that the next mouthful is slime, and not a parasite.
pub fn Temptation.bite_chance(self, spectators: Size) -> Percent {
  claim result <= @greed

  @in_private() * 3 / (3 + 2 * spectators)
}

pub proof fn spectators_never_tempt(temptation: Temptation, fewer: Size, more: Size) {
  require fewer <= more
  claim temptation.bite_chance(more) <= temptation.bite_chance(fewer)
}

// A cleaner that ignored its audience would keep the rule above, but not this one.
pub proof fn two_spectators_halve_the_risk(temptation: Temptation) {
  claim 2 * temptation.bite_chance(2) <= temptation.bite_chance(0)
}

pub proof fn choice_never_hurts(greed: Percent, wariness: Percent, spectators: Size) {
  spec captive = Temptation { greed, wariness, freedom: :captive }
  spec choosy = Temptation { greed, wariness, freedom: :choosy }
  spec traveling = Temptation { greed, wariness, freedom: :traveling }
  claim choosy.bite_chance(spectators) <= captive.bite_chance(spectators)
  claim traveling.bite_chance(spectators) <= choosy.bite_chance(spectators)
}
