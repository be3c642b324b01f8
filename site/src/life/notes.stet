// A naturalist's notebook: how often the cleaners have really bitten of late, and in what company.
import ../rules/temptation { Freedom, Percent }
import ./wrasse { Service }

// This is about three minutes' worth, so the figures follow what the viewer changes.
const mouthfuls_kept = 600

pub type Audience = nobody | few | crowd

table audience_of(spectators: Size) -> Audience {
  0     => :nobody
  1..=3 => :few
  else  => :crowd
}

pub type Notes { recent: List<Service> = [] }

pub fn Notes.new() -> Notes { Notes {} }

pub fn Notes.record(edit self, service: Service) {
  if @recent.size == mouthfuls_kept { _ = @recent.remove(0) }
  @recent.push(service)
}

pub fn Notes.bite_rate_before(self, audience: Audience) -> Percent? {
  bite_rate(@recent.filter(service => audience_of(service.spectators) == audience))
}

pub fn Notes.bite_rate_for(self, freedom: Freedom) -> Percent? {
  bite_rate(@recent.filter(service => service.freedom == freedom))
}

// It's rounded to the nearest percent, and is none if there's nothing to go by.
fn bite_rate(services: [Service]) -> Percent? {
  // There's a figure just when no one mouthful is worth more than five points of it.
  claim (result is not none) == (services.size * 5 >= 100)

  if services.is_empty() { return none }
  bites = services.count(service => service.mouthful == :slime)
  (bites * 100 + services.size / 2) / services.size
}
