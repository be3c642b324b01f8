import shading { Vec2 }
import ../rules/client { Mouthful }

fn service(mouthful: Mouthful, freedom: Freedom, spectators: Size) -> Service {
  Service { keeper: :nip, mouthful, freedom, spectators, at: Vec2.zero() }
}

test "bites are counted by their audience, and by their client's freedom" {
  var notes = Notes()
  notes.record(service(:slime, :captive, 0))
  notes.record(service(:slime, :captive, 1))
  notes.record(service(:parasite, :captive, 3))
  notes.record(service(:parasite, :traveling, 4))
  expect Audience.all.map(audience => notes.bite_rate_before(audience))
    == [some(100), some(50), some(0)]
  expect Freedom.all.map(freedom => notes.bite_rate_for(freedom)) == [some(67), none, some(0)]
}

test "the oldest mouthful is forgotten after 600 more" {
  var notes = Notes()
  notes.record(service(:slime, :captive, 0))
  for _ in 0..599 { notes.record(service(:parasite, :choosy, 0)) }
  expect notes.bite_rate_for(:captive) == 100
  notes.record(service(:parasite, :choosy, 0))
  expect notes.bite_rate_for(:captive) is none
}
