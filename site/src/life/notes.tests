import shading { Vec2 }
import ../rules/client { Mouthful }

fn service(mouthful: Mouthful, freedom: Freedom, spectators: Size) -> Service {
  Service { keeper: :nip, mouthful, freedom, spectators, at: Vec2.zero() }
}

test "bites are counted by their audience, and by their client's freedom" {
  var notes = Notes()
  for _ in 0..20 {
    notes.record(service(:slime, :captive, 0))
    notes.record(service(:slime, :captive, 1))
    notes.record(service(:parasite, :captive, 3))
    notes.record(service(:parasite, :traveling, 4))
  }

  expect Audience.all.map(audience => notes.bite_rate_before(audience))
    == [:bites(100), :bites(50), :bites(0)]
  expect Freedom.all.map(freedom => notes.bite_rate_for(freedom))
    == [:bites(67), :unseen, :bites(0)]
}

test "3 bites among 19 mouthfuls are too few to go by, and among 20 they're 15%" {
  var notes = Notes()

  // It's the row's own mouthfuls that count, and not the notebook's.
  for _ in 0..100 { notes.record(service(:parasite, :traveling, 4)) }
  for nth in 1..=20 {
    notes.record(service(if nth <= 3 { :slime } else { :parasite }, :captive, 0))
    expected: Rate = if nth < 20 { :too_few } else { :bites(15) }
    expect notes.bite_rate_before(:nobody) == expected and notes.bite_rate_for(:captive) == expected
  }
}

test "the oldest mouthful is forgotten after 600 more" {
  var notes = Notes()
  notes.record(service(:slime, :captive, 0))
  for _ in 0..599 { notes.record(service(:parasite, :choosy, 0)) }
  expect notes.bite_rate_for(:captive) == :too_few
  notes.record(service(:parasite, :choosy, 0))
  expect notes.bite_rate_for(:captive) == :unseen
}
