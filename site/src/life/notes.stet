// A naturalist's notebook: how often the cleaners have really bitten of late, and in what company.
import ../rules/temptation { Freedom, Percent }
import ./wrasse { Service }

// This is about three minutes' worth, so the figures follow what the viewer changes.
const mouthfuls_kept = 600

// A figure from fewer mouthfuls than this would be mostly luck.
const enough_mouthfuls = 20

pub type Rate = unseen | too_few | bites(Percent)

pub type Audience = nobody | few | crowd

table audience_of(spectators: Size) -> Audience {
  0     => :nobody
  1..=3 => :few
  else  => :crowd
}

pub type Notes { recent: List<Service> = [] }

pub fn Notes.new() -> Notes { Notes {} }

pub fn Notes.record(edit self, service: Service) {
  if @recent.size == mouthfuls_kept { _ = @recent.remove(0) }
  @recent.push(service)
}

pub fn Notes.bite_rate_before(self, audience: Audience) -> Rate {
  bite_rate(@recent.filter(service => audience_of(service.spectators) == audience))
}

pub fn Notes.bite_rate_for(self, freedom: Freedom) -> Rate {
  bite_rate(@recent.filter(service => service.freedom == freedom))
}

// It's rounded to the nearest percent.
fn bite_rate(services: [Service]) -> Rate {
  // There's a figure just when no one mouthful is worth more than five points of it.
  claim (result is :bites(_)) == (services.size * 5 >= 100)
  claim (result == :unseen) == services.is_empty()

  if services.is_empty() { return :unseen }
  if services.size < enough_mouthfuls { return :too_few }
  bites = services.count(service => service.mouthful == :slime)
  :bites((bites * 100 + services.size / 2) / services.size)
}
